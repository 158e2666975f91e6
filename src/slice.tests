import ./pose { Part, Plane }
import ./solids { Regular, Solid }

fn outline(slice: Slice) -> Text {
  match slice {
    :nothing => "nothing"
    :point(_) => "point"
    :segment(_, _) => "segment"
    :polygon(shell) => "{shell.corners.size}-gon"
    :solid(shell) => "{shell.corners.size} - {shell.edges.size} + {shell.faces.size}"
  }
}

test "the tesseract's well-known slices" {
  (part, position, expected) = each(
    (Part.corner, -1.1, "nothing"),
    (Part.corner, -1.0, "point"),
    (Part.corner, -0.5, "4 - 6 + 4"),
    (Part.corner, -0.25, "12 - 18 + 8"),
    (Part.corner, 0.0, "6 - 12 + 8"),
    (Part.corner, 1.0, "point"),
    (Part.edge, -F64(0.75).sqrt(), "segment"),
    (Part.edge, 0.0, "12 - 18 + 8"),
    (Part.face, F64(0.5).sqrt(), "4-gon"),
    (Part.cell, -0.5, "8 - 12 + 6"),
    (Part.cell, 0.5, "8 - 12 + 6"),
  )
  tesseract = Solid.regular(:tesseract).build()
  expect outline(cut(tesseract, Pose().aimed(tesseract, part).moved_to(position))) == expected
}

// Finds the slice's corners with no use of faces or cells.
fn plain_corners(solid: Polytope, pose: Pose) -> List<Vec3> {
  placed = solid.corners.map(corner => pose.place(corner))
  var corners = placed.filter(corner => corner.w.abs() < 1e-12).map(corner => corner.xyz())
  for (from, to) in solid.edges {
    (a, b) = (placed[from], placed[to])
    if min(a.w, b.w) < -1e-12 and max(a.w, b.w) > 1e-12 {
      corners.push((a.scale(b.w) - b.scale(a.w)).scale(1 / (b.w - a.w)).xyz())
    }
  }

  corners
}

fn expect_true_slice(solid: Polytope, pose: Pose) {
  expected = plain_corners(solid, pose)
  match cut(solid, pose) {
    :nothing => expect expected.size == 0
    :point(_) => expect expected.size == 1
    :segment(_, _) => expect expected.size == 2
    :polygon(shell) | :solid(shell) => {
      expect shell.corners.size == expected.size
      expect expected.all(want => shell.corners.any(got => (got - want).length() < 1e-9))
      for face in shell.faces { expect_in_parent_cell(solid, pose, shell, face) }
    }
  }
}

// The face lies in its cell's wall, and turns counterclockwise at every corner.
fn expect_in_parent_cell(solid: Polytope, pose: Pose, shell: Shell, face: Facet) {
  cell = solid.cells[face.cell]
  normal = pose.rotate(cell.normal)
  ring = face.corners.map(corner => shell.corners[corner])
  for at, corner in ring {
    expect (corner.dot(normal.xyz()) - pose.position * normal.w).is_near(cell.distance, 1e-9)
    (next, later) = (ring[(at + 1) % ring.size], ring[(at + 2) % ring.size])
    expect (next - corner).cross(later - next).dot(normal.xyz()) > 0
  }
}

test "a slice is right at every height where corners lie in our space" {
  solid = (solids.parse(
    each("5-cell", "tesseract", "16-cell", "24-cell", "120-cell", "600-cell", "3x5", "6x8", "4+7")
  ) else panic("the name is known")).build()
  for part in Part.all {
    pose = Pose().aimed(solid, part)
    heights = solid.corners.map(corner => pose.place(corner).w).sorted_by(w => w)
    for level in heights.chunks_by(w => (w * 1e6).round()) {
      expect_true_slice(solid, pose.moved_to(-level[0]))
    }
  }
}

type Few = Int where 3 <= it <= 9
type Small = five_cell | twenty_four_cell | duoprism(Few, Few) | duopyramid(Few, Few)

fn Small.build(self) -> Polytope {
  solid: Solid = match self {
    :five_cell => :regular(:five_cell)
    :twenty_four_cell => :regular(:twenty_four_cell)
    :duoprism(p, q) => :duoprism(p, q)
    :duopyramid(p, q) => :duopyramid(p, q)
  }

  solid.build()
}

type FewTurns = List<(Plane, i8)> where it.size <= 4

test "a slice is right after any turns" (small: Small, turns: FewTurns, position: i8) {
  var pose = Pose().moved_to(F64(position) / 120)
  for (plane, steps) in turns { pose = pose.turned(plane, F64(steps) * 7.5) }
  expect_true_slice(small.build(), pose)
}

type Digits = Int where 3 <= it <= 14

test "a slice closes when corners are only a hair away" (
  small: Small,
  part: Part,
  turns: FewTurns,
  digits: Digits,
  corner: u8,
) {
  solid = small.build()
  var pose = Pose().aimed(solid, part)
  for (plane, steps) in turns {
    pose = pose.turned(plane, F64(steps) * F64(10).powi(-digits))
  }

  height = pose.place(solid.corners[Int(corner) % solid.corners.size]).w
  :solid(shell) = cut(solid, pose.moved_to(-height)) else return
  expect shell.corners.size - shell.edges.size + shell.faces.size == 2
  for index in 0..shell.corners.size {
    expect shell.faces.count(face => face.corners.has(index)) >= 3
  }
}

fn parent_cells(solid: Polytope, pose: Pose) -> List<Int> {
  :solid(shell) = cut(solid, pose) else panic("the slice is solid")
  shell.faces.map(face => face.cell).sorted()
}

test "a face that lies between two cells belongs to the one on the +w side" {
  solid = Solid.regular(:sixteen_cell).build()
  parents = parent_cells(solid, Pose())
  expect parents.size == 8 and parents.all(cell => solid.cells[cell].normal.w > 0)
}

test "a cell that lies in our space shows the cells that are about to be cut" {
  solid = Solid.regular(:tesseract).build()
  expect parent_cells(solid, Pose().moved_to(each(-0.5, 0.5))) == parent_cells(solid, Pose())
}
