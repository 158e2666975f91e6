// A convex four-dimensional solid, and how its cells, faces and edges follow from its corners.
import ./space { Vec4 }

// A corner this close to a cell's wall is in that cell. On the roundest solid that can be built,
// the nearest corner that isn't in the cell is ten thousand times as far.
const wall_tolerance: F64 = 1e-9

// One of the three-dimensional solids that bound a polytope. It lies in the wall that's `distance`
// from the center, along the outward unit vector `normal`.
pub data Cell { normal: Vec4, distance: F64, corners: List<Int> }

// The polygon where two cells meet. Seen from outside `cell`, its corners run in the same direction
// as those of every other face. Seen from outside `neighbor`, they run the other way.
pub data Face { cell: Int, neighbor: Int, corners: List<Int> }

// The two corners of an edge, with the lower index first.
pub type Edge = (Int, Int)

pub type Polytope {
  pub readonly corners: List<Vec4>,
  pub readonly edges: List<Edge>,
  pub readonly faces: List<Face>,
  pub readonly cells: List<Cell>,
}

pub fn edge(a: Int, b: Int) -> Edge { (min(a, b), max(a, b)) }

// Returns each corner of a polygon with the one that follows it.
pub fn sides(ring: [Int]) -> List<(Int, Int)> {
  // The check that a slice is closed depends on this leaving out no side.
  claim result.size == ring.size
  claim every at in 1..ring.size { result[at - 1] == (ring[at - 1], ring[at]) }
  claim if ring.size > 0 { result[ring.size - 1] == (ring[ring.size - 1], ring[0]) }

  List.filled_by(ring.size, at => (ring[at], ring[(at + 1) % ring.size]))
}

// Builds the solid with these corners, which has one wall facing in each of the directions. The
// corners are moved to distance 1 from the center.
pub fn Polytope.new(points: [Vec4], wall_directions: [Vec4]) -> Polytope {
  corners = points.map(point => space.unit(point))
  cells = wall_directions.map(direction => cell_facing(corners, space.unit(direction)))
  faces = find_faces(corners, cells)

  var edges = Set<Edge>()
  for face in faces {
    for (from, to) in sides(face.corners) { edges.add(edge(from, to)) }
  }

  Polytope { corners, edges: edges.keys(), faces, cells }
}

fn cell_facing(corners: [Vec4], normal: Vec4) -> Cell {
  var distance: F64 = 0
  for corner in corners { distance = max(distance, corner.dot(normal)) }

  var members = List<Int>()
  for index, corner in corners {
    if corner.dot(normal) > distance - wall_tolerance { members.push(index) }
  }

  Cell { normal, distance, corners: members }
}

// Two cells that share three corners or more meet in a face.
fn find_faces(corners: [Vec4], cells: [Cell]) -> List<Face> {
  var faces = List<Face>()
  var earlier_cells_at = List.filled(corners.size, List<Int>())
  for index, cell in cells {
    var shared_with = Map<Int, List<Int>>()
    for corner in cell.corners {
      for neighbor in earlier_cells_at[corner] {
        shared_with.get_or_insert(neighbor, []).push(corner)
      }

      earlier_cells_at[corner].push(index)
    }

    for neighbor, members in shared_with {
      if members.size < 3 { continue }
      ring = in_ring_order(corners, members, cell.normal, cells[neighbor].normal)
      faces.push(Face { cell: index, neighbor, corners: ring })
    }
  }

  faces
}

// Sorts a face's corners by their angle about its center. The two walls fix the direction.
fn in_ring_order(corners: [Vec4], members: [Int], wall: Vec4, other_wall: Vec4) -> List<Int> {
  center = space.center(corners, members)
  across = space.unit(corners[members[0]] - center)
  up = space.unit(space.cross(wall, other_wall, across))
  members.sorted_by(member => {
    spoke = corners[member] - center
    spoke.dot(up).atan2(spoke.dot(across))
  })
}

pub fn Polytope.summary(self) -> Text {
  "{@corners.size} corners, {@edges.size} edges, {@faces.size} faces, {@cells.size} cells"
}
