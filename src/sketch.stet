// Flattens the shadow and the slice onto the page, and finds which edges are hidden. One camera
// sees both. They're convex, so an edge is in view exactly if it borders a face that's turned to
// it.
import vectors
import ./polytope { Edge, Polytope }
import ./pose { Pose }
import ./shell { Shell }
import ./slice { Slice }
import ./space { Vec3, Vec4 }

// The light is on the w axis, this far from the solid's center, and travels with it.
const light_distance: F64 = 2.2

// The camera is off every axis and diagonal, so that a symmetric solid's edges seldom overlap.
pub const toward_camera: Vec3 = unit(vectors.vec3<F64>(0.47, 0.33, 1))
pub const page_right: Vec3 = unit(vectors.vec3<F64>(0, 1, 0).cross(toward_camera))
pub const page_up: Vec3 = toward_camera.cross(page_right)

fn unit(v: Vec3) -> Vec3 { v.scale(1 / v.length()) }

// A place on the page. The solid's radius is 1, and y points up.
pub type Spot = vectors.Vec2<F64>

pub data Line { from: Spot, to: Spot, is_hidden: Bool }
pub data Patch { cell: Int, outline: List<Spot>, is_hidden: Bool }
pub data Sketch { dots: List<Spot> = [], lines: List<Line> = [], patches: List<Patch> = [] }

fn flatten(point: Vec3) -> Spot { vectors.vec2(point.dot(page_right), point.dot(page_up)) }

// How much larger than life the shadow is, of what's at `w` from the solid's center.
pub fn magnification(w: F64) -> F64 { light_distance / (light_distance - w) }

fn cast(point: Vec4) -> Vec3 { point.xyz().scale(magnification(point.w)) }

// The shadow is a solid in three dimensions, so the edges inside it are hidden as well as those
// behind it. Its surface is made of the faces that have a lit cell on one side only.
pub fn of_shadow(solid: Polytope, pose: Pose) -> Sketch {
  var in_view = Set<Edge>()
  for face in solid.faces {
    (near, far) = (lighting(solid, pose, face.cell), lighting(solid, pose, face.neighbor))
    if (near.glare > 0) == (far.glare > 0) { continue }

    // This blend of the two walls passes through the light, so it casts the face's plane.
    outward = near.normal.scale(far.glare.abs()) + far.normal.scale(near.glare.abs())
    if outward.dot(toward_camera) > 0 { add_sides(edit in_view, face.corners) }
  }

  dots = solid.corners.map(corner => flatten(cast(pose.rotate(corner))))
  Sketch { dots, lines: lines_of(dots, solid.edges, in_view) }
}

// `glare` is how far the light is outside a cell's wall, and is negative if the cell is unlit.
data Lighting { normal: Vec3, glare: F64 }

fn lighting(solid: Polytope, pose: Pose, cell: Int) -> Lighting {
  normal = pose.rotate(solid.cells[cell].normal)
  Lighting { normal: normal.xyz(), glare: normal.w * light_distance - solid.cells[cell].distance }
}

pub fn of_slice(solid: Polytope, pose: Pose, slice: Slice) -> Sketch {
  match slice {
    :nothing => Sketch {}
    :point(point) => Sketch { dots: [flatten(point)] }
    :segment(from, to) => Sketch {
      dots: [flatten(from), flatten(to)],
      lines: [Line { from: flatten(from), to: flatten(to), is_hidden: false }],
    }
    :polygon(shell) | :solid(shell) => of_shell(solid, pose, shell)
  }
}

fn of_shell(solid: Polytope, pose: Pose, shell: Shell) -> Sketch {
  dots = shell.corners.map(corner => flatten(corner))
  var in_view = Set<Edge>(), patches = List<Patch>()
  for face in shell.faces {
    // The cell's wall says which way a face looks, even if the face is too small to measure.
    is_hidden = pose.rotate(solid.cells[face.cell].normal).xyz().dot(toward_camera) < 0
    if not is_hidden { add_sides(edit in_view, face.corners) }
    patches.push(Patch {
      cell: face.cell,
      outline: face.corners.map(corner => dots[corner]),
      is_hidden,
    })
  }

  Sketch { dots, lines: lines_of(dots, shell.edges, in_view), patches }
}

fn add_sides(edit edges: Set<Edge>, ring: [Int]) {
  for (from, to) in polytope.sides(ring) { edges.add(polytope.edge(from, to)) }
}

fn lines_of(dots: [Spot], edges: [Edge], in_view: Set<Edge>) -> List<Line> {
  edges.map(edge => Line { from: dots[edge.0], to: dots[edge.1], is_hidden: not in_view.has(edge) })
}
