// Works out which edges and faces the camera sees, for tests. There are two ways, which check each
// other wherever both can be used.
import ./optics { Scene }
import ./polytope { Edge, Polytope }
import ./pose { Pose }
import ./sketch { toward_camera }
import ./slice { Slice }
import ./space { Vec3 }

// A face that the camera sees, and the cell that it's seen to be part of.
pub data SeenFace { cell: Int, corners: List<Vec3> }

// Whether each edge of the solid is covered in its shadow, and each edge of the slice in the slice.
pub data Sight { shadow_covers: List<Bool>, slice_covers: List<Bool>, faces: List<SeenFace> }

// A slice's corners, and the edges between them.
pub fn wireframe(cut: Slice) -> (List<Vec3>, List<Edge>) {
  match cut {
    :nothing => ([], [])
    :point(point) => ([point], [])
    :segment(from, to) => ([from, to], [(0, 1)])
    :polygon(shell) | :solid(shell) => (shell.corners, shell.edges)
  }
}

// Casts rays at the middle of each edge and face. This can't make out parts that are a hair wide.
pub fn by_rays(solid: Polytope, pose: Pose, cut: Slice) -> Sight {
  scene = Scene(solid, pose)
  shadow = solid.corners.map(corner => scene.shadow_of(pose.place(corner)))
  (corners, edges) = wireframe(cut)
  Sight {
    shadow_covers: solid.edges.map(
      ((from, to)) => scene.shadow_covers(shadow[from].mix(shadow[to], 0.5))
    ),
    slice_covers: edges.map(
      ((from, to)) => scene.slice_covers(corners[from].mix(corners[to], 0.5))
    ),
    faces: seen_faces(scene, cut),
  }
}

fn seen_faces(scene: Scene, cut: Slice) -> List<SeenFace> {
  rings = match cut {
    :solid(shell) => shell.faces.map(face => face.corners.map(corner => shell.corners[corner]))
    :polygon(shell) => [shell.faces[0].corners.map(corner => shell.corners[corner])]
    :nothing | :point(_) | :segment(_, _) => []
  }

  rings.filter_map(corners => {
    middle = corners[0].mix(corners[1], 0.5).mix(corners[2], 0.5)
    if scene.slice_covers(middle) { return none }
    SeenFace { cell: scene.cell_seen_at(middle), corners }
  })
}

// Takes only the walls that each edge or face lies in, and asks whether a ray sets out inside them
// all. This measures no distance, so it needs no tolerance. It trusts the slice for each face's
// cell, which slice.tests checks.
pub fn by_walls(solid: Polytope, pose: Pose, cut: Slice) -> Sight {
  scene = Scene(solid, pose)
  var cells_at = List.filled(solid.corners.size, List<Int>())
  for index, cell in solid.cells {
    for corner in cell.corners { cells_at[corner].push(index) }
  }

  shadow_covers = solid.edges.map(((from, to)) => {
    cells = cells_at[from].filter(cell => cells_at[to].has(cell))
    scene.shadow_covers_in(cells, pose.place(solid.corners[from]))
  })

  :polygon(shell) | :solid(shell) = cut
    else return Sight { shadow_covers, slice_covers: wireframe(cut).1.map(_ => false), faces: [] }

  var cells_along = Map<Edge, List<Int>>(), faces = List<SeenFace>()
  for face in shell.faces {
    for (from, to) in polytope.sides(face.corners) {
      cells_along.get_or_insert(polytope.edge(from, to), []).push(face.cell)
    }

    corners = face.corners.map(corner => shell.corners[corner])
    is_seen = not scene.slice_covers_in([face.cell])
    expect_winding(corners, pose.rotate(solid.cells[face.cell].normal).xyz().length(), is_seen)
    if is_seen { faces.push(SeenFace { cell: face.cell, corners }) }
  }

  slice_covers = shell.edges.map(
    edge => scene.slice_covers_in(cells_along.get(edge) else panic("an edge has faces"))
  )
  Sight { shadow_covers, slice_covers, faces }
}

// A face that's seen runs counterclockwise on the page, and any other clockwise, unless it's as
// thin as rounding error there. That error grows as the cell's wall comes level, with no
// `steepness`.
fn expect_winding(ring: [Vec3], steepness: F64, is_seen: Bool) {
  var area: F64 = 0, perimeter: F64 = 0
  for at in 0..ring.size {
    (from, to) = (ring[at] - ring[0], ring[(at + 1) % ring.size] - ring[0])
    area += from.cross(to).dot(toward_camera) / 2
    perimeter += (to - from).length()
  }

  if area.abs() > perimeter * 1e-14 / steepness { expect (area > 0) == is_seen }
}
