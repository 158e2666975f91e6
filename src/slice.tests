import ./pose { Part }
import ./samples { FewHairs, FewTurns, Hair, Small, after_hairs, after_turns, solid_named }
import ./solids { Solid }
import ./space

fn outline(slice: Slice) -> Text {
  match slice {
    :nothing => "nothing"
    :point(_) => "point"
    :segment(_, _) => "segment"
    :polygon(shell) => "{shell.corners.size}-gon"
    :solid(shell) => "{shell.corners.size} - {shell.edges.size} + {shell.faces.size}"
  }
}

test "the tesseract's well-known slices" {
  (part, position, expected) = each(
    (Part.corner, -1.1, "nothing"),
    (Part.corner, -1.0, "point"),
    (Part.corner, -0.5, "4 - 6 + 4"),
    (Part.corner, -0.25, "12 - 18 + 8"),
    (Part.corner, 0.0, "6 - 12 + 8"),
    (Part.corner, 1.0, "point"),
    (Part.edge, -F64(0.75).sqrt(), "segment"),
    (Part.edge, 0.0, "12 - 18 + 8"),
    (Part.face, F64(0.5).sqrt(), "4-gon"),
    (Part.cell, -0.5, "8 - 12 + 6"),
    (Part.cell, 0.5, "8 - 12 + 6"),
  )
  tesseract = Solid.regular(:tesseract).build()
  expect outline(cut(tesseract, Pose().aimed(tesseract, part).moved_to(position))) == expected
}

// A corner of the real slice, on the solid's edge from `from` to `to`. They're equal for a corner
// of the solid itself.
data Mark { from: Int, to: Int, point: Vec3 }

// The real slice, which is found with no stitching. Its edges and faces hold indexes of `marks`.
data PlainSlice { marks: List<Mark>, edges: Set<Edge>, face_of_cell: Map<Int, Set<Int>> }

fn plain_slice(solid: Polytope, pose: Pose, level: F64) -> PlainSlice {
  placed = solid.corners.map(corner => pose.place(corner) - space.vec4(0, 0, 0, level))
  var marks = List<Mark>()
  for index, corner in placed {
    if corner.w.abs() <= 1e-12 {
      marks.push(Mark { from: index, to: index, point: corner.xyz() })
    }
  }

  for (from, to) in solid.edges {
    (a, b) = (placed[from], placed[to])
    if min(a.w, b.w) < -1e-12 and max(a.w, b.w) > 1e-12 {
      marks.push(Mark {
        from,
        to,
        point: (a.scale(b.w) - b.scale(a.w)).scale(1 / (b.w - a.w)).xyz(),
      })
    }
  }

  var marks_from = List.filled(placed.size, List<Int>())
  for index, mark in marks { marks_from[mark.from].push(index) }

  // An edge of the slice is a whole edge of the solid, or the cut across a face.
  var edges = Set<Edge>()
  for part in solid.edges.map(((from, to)) => List.filled(1, from) + [to])
      + solid.faces.map(face => face.corners) {
    if marks_in(part, marks, marks_from) is [from, to] { edges.add((from, to)) }
  }

  // Only a cell that reaches the +w side gives a face, unless there's no such cell.
  side: F64 = if placed.any(corner => corner.w > 1e-12) { 1 } else { -1 }
  var face_of_cell = Map<Int, Set<Int>>()
  for index, cell in solid.cells {
    face = marks_in(cell.corners, marks, marks_from)
    if face.size >= 3 and cell.corners.any(corner => placed[corner].w * side > 1e-12) {
      face_of_cell[index] = Set.of(face)
    }
  }

  PlainSlice { marks, edges, face_of_cell }
}

// Returns the marks that are on the edge, face or cell with these corners, in rising order.
fn marks_in(part: [Int], marks: [Mark], marks_from: [List<Int>]) -> List<Int> {
  corners = Set.of(part)
  part.flat_map(corner => marks_from[corner].filter(index => corners.has(marks[index].to))).sorted()
}

// Pairs each point with the mark that it's at, one to one.
fn match_marks(points: [Vec3], marks: [Mark]) -> List<Int> {
  expect points.size == marks.size
  var matches = List<Int>()
  for point in points {
    nearest = marks.find_min_by(mark => (mark.point - point).length_squared())
      else panic("there's a mark for each point")
    expect (marks[nearest].point - point).length() < 1e-14
    matches.push(nearest)
  }

  expect Set.of(matches).size == marks.size
  matches
}

// The slice has the real one's corners, edges and faces, and each face has the right cell.
fn expect_same_slice(slice: Slice, plain: PlainSlice) {
  match slice {
    :nothing => expect plain.marks.is_empty()
    :point(point) => _ = match_marks([point], plain.marks)
    :segment(from, to) => _ = match_marks([from, to], plain.marks)
    :polygon(shell) | :solid(shell) => {
      mark_of = match_marks(shell.corners, plain.marks)
      expect Set.of(shell.edges.map(((from, to)) => polytope.edge(mark_of[from], mark_of[to])))
        == plain.edges
      expect shell.faces.size == plain.face_of_cell.size
      expect Map.of(
        shell.faces,
        face => (face.cell, Set.of(face.corners.map(corner => mark_of[corner]))),
      ) == plain.face_of_cell
      expect (slice is :polygon(_))
        == plain.face_of_cell.all((_, face) => face.size == plain.marks.size)
    }
  }
}

fn expect_true_slice(solid: Polytope, pose: Pose) {
  slice = cut(solid, pose)
  expect_same_slice(slice, plain_slice(solid, pose, 0))
  if slice is :polygon(shell) | :solid(shell) {
    for face in shell.faces { expect_in_parent_cell(solid, pose, shell, face) }
  }
}

// The face lies in its cell's wall, and turns counterclockwise at every corner.
fn expect_in_parent_cell(solid: Polytope, pose: Pose, shell: Shell, face: Facet) {
  cell = solid.cells[face.cell]
  normal = pose.rotate(cell.normal)
  ring = face.corners.map(corner => shell.corners[corner])
  for at, corner in ring {
    expect (corner.dot(normal.xyz()) - pose.position * normal.w).is_near(cell.distance, 1e-9)
    (next, later) = (ring[(at + 1) % ring.size], ring[(at + 2) % ring.size])
    expect (next - corner).cross(later - next).dot(normal.xyz()) > 0
  }
}

test "a slice is right at every height where corners lie in our space" {
  solid = solid_named(
    each("5-cell", "tesseract", "16-cell", "24-cell", "120-cell", "600-cell", "3x5", "6x8", "4+7")
  )
  for part in Part.all {
    pose = Pose().aimed(solid, part)
    heights = solid.corners.map(corner => pose.place(corner).w).sorted_by(w => w)
    for level in heights.chunks_by(w => (w * 1e6).round()) {
      expect_true_slice(solid, pose.moved_to(-level[0]))
    }
  }
}

test "a slice is right after any turns" (small: Small, turns: FewTurns, position: i8) {
  pose = after_turns(Pose().moved_to(F64(position) / 120), turns, step_degrees: 7.5)
  expect_true_slice(small.build(), pose)
}

// Returns the w that the slice should be cut at. That's 0, unless NOTES.md lets the cut move. Then
// any level that's near enough and clears every corner will do too, so the code is asked for its
// own.
fn allowed_level(solid: Polytope, pose: Pose) -> F64 {
  heights = solid.corners.map(corner => pose.place(corner).w)
  may_move = heights.any(w => w.abs() <= 1e-12)
    and heights.count(w => w.abs() <= 3e-12) > 1
    and heights.any(w => 1e-12 < w.abs() < 2.1e-8)
  if not may_move { return 0 }

  level = choose_level(heights)
  expect level == 0 or (level.abs() <= 1e-7 and heights.all(w => (w - level).abs() > 1e-12))
  level
}

// Moves the solid until one of its corners is at w = `miss`, and compares the slice there.
fn expect_true_slice_near(solid: Polytope, turned: Pose, corner: Int, miss: F64) {
  pose = turned.moved_to(miss - turned.rotate(solid.corners[corner]).w)
  slice = cut(solid, pose)
  expect_same_slice(slice, plain_slice(solid, pose, allowed_level(solid, pose)))

  :solid(shell) = slice else return
  expect shell.corners.size - shell.edges.size + shell.faces.size == 2
  for index in 0..shell.corners.size {
    expect shell.faces.count(face => face.corners.has(index)) >= 3
  }

  // A sliver has no angles to measure, but no face may run clockwise by more than rounding error.
  for face in shell.faces {
    outward = pose.rotate(solid.cells[face.cell].normal).xyz()
    turns = polytope.sides(face.corners)
      .map(((from, to)) => shell.corners[from].cross(shell.corners[to]).dot(outward))
    expect turns.sum() > -1e-14 * outward.length()
  }
}

test "a slice is right when corners are only a hair away" (
  small: Small,
  part: Part,
  turns: FewHairs,
  corner: u8,
  miss: Hair,
) {
  solid = small.build()
  pose = after_hairs(Pose().aimed(solid, part), turns)
  for gap in [0, miss.size()] {
    expect_true_slice_near(solid, pose, Int(corner) % solid.corners.size, gap)
  }
}

test "a large solid's slice is right when it's tilted by a hair" {
  set_time_limit(120s)
  solid =
    solid_named(each("tesseract", "120-cell", "600-cell", "3x1000", "1000x3", "3+1000", "1000+3"))
  part = each(Part.all)
  for digits in [4, 6, 8, 10, 11] {
    tilt = F64(10).powi(-digits)
    pose = Pose().aimed(solid, part).turned(:xw, 3 * tilt).turned(:yw, 7 * tilt).turned(:zw, tilt)
    for corner in [0, solid.corners.size / 2] { expect_true_slice_near(solid, pose, corner, 0) }
  }
}

// Returns the positions at, around and between the corners' arrivals, in rising order.
fn positions_near_arrivals(solid: Polytope, pose: Pose) -> List<F64> {
  arrivals = solid.corners.map(corner => -pose.rotate(corner).w).sorted_by(w => w)
  var positions = List<F64>()
  for at, arrival in arrivals {
    for steps in -3..=3 { positions.push(arrival + F64(steps) * 0.45e-12) }
    if at > 0 { positions.push((arrivals[at - 1] + arrival) / 2) }
  }

  positions.sorted_by(w => w)
}

// The solid is convex, so on a journey toward +w each of its parts goes through just once.
fn expect_no_going_back(solid: Polytope, turned: Pose) {
  var sides = List.filled(solid.corners.size, -1), in_slice = Set<Int>(), have_left = Set<Int>()
  for position in positions_near_arrivals(solid, turned) {
    pose = turned.moved_to(position)
    level = allowed_level(solid, pose)
    for index, corner in solid.corners {
      height = pose.place(corner).w - level
      side = if height < -1e-12 { -1 } else if height > 1e-12 { 1 } else { 0 }
      expect side >= sides[index]
      sides[index] = side
    }

    var cells = Set<Int>()
    if cut(solid, pose) is :solid(shell) | :polygon(shell) {
      cells.extend(shell.faces.map(face => face.cell))
    }

    expect not cells.has_any(have_left)
    have_left.add_all(in_slice.difference(cells))
    in_slice = cells
  }
}

test "no corner or cell goes through our space twice on one journey" (
  small: Small,
  part: Part,
  turns: FewHairs,
) {
  solid = small.build()
  pose = after_hairs(Pose().aimed(solid, part), turns)
  expect_no_going_back(solid, pose)
}

// Rounding error is about 1e-16, so corners that are 1e-10 apart are easy to tell apart. Corners
// that tie by symmetry don't count as apart.
fn expect_every_plain_instant(solid: Polytope, turned: Pose, corner: Int) {
  pose = turned.moved_to(-turned.rotate(solid.corners[corner]).w)
  misses = solid.corners.map(other => pose.place(other).w.abs())
  is_alone = misses.count(miss => miss < 3e-12) == 1
  if is_alone or misses.all(miss => miss < 4e-16 or miss > 1e-10) {
    expect_same_slice(cut(solid, pose), plain_slice(solid, pose, 0))
  }
}

test "an instant has its own shape wherever rounding error can't blur it" (
  small: Small,
  part: Part,
  turns: FewHairs,
) {
  solid = small.build()
  pose = after_hairs(Pose().aimed(solid, part), turns)
  for corner in 0..solid.corners.size { expect_every_plain_instant(solid, pose, corner) }
}

test "a round solid's instants have their own shapes when a face is nearly level" {
  solid = each(Solid.duoprism(3, 1000), Solid.duopyramid(1000, 3)).build()
  pose = Pose().turned(:xy, 7).turned(:xw, each(89.0, 1.0, 89.999, 0.001))
  by_height = List
    .filled_by(solid.corners.size, index => index)
    .sorted_by(index => pose.rotate(solid.corners[index]).w)
  for corner in by_height.first_items(4) { expect_every_plain_instant(solid, pose, corner) }
}

fn parent_cells(solid: Polytope, pose: Pose) -> List<Int> {
  :solid(shell) = cut(solid, pose) else panic("the slice is solid")
  shell.faces.map(face => face.cell).sorted()
}

test "a face that lies between two cells belongs to the one on the +w side" {
  solid = Solid.regular(:sixteen_cell).build()
  parents = parent_cells(solid, Pose())
  expect parents.size == 8 and parents.all(cell => solid.cells[cell].normal.w > 0)
}

test "a cell that lies in our space shows the cells that are about to be cut" {
  solid = Solid.regular(:tesseract).build()
  expect parent_cells(solid, Pose().moved_to(each(-0.5, 0.5))) == parent_cells(solid, Pose())
}
