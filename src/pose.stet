// Where a solid is, and which way it's turned.
import ./polytope { Polytope }
import ./space { Vec4, vec4 }

// A turn in the plane xw carries the x axis toward the w axis, and leaves y and z alone.
pub table Plane | from: Int | toward: Int {
  xy            | 0         | 1
  xz            | 0         | 2
  xw            | 0         | 3
  yz            | 1         | 2
  yw            | 1         | 3
  zw            | 2         | 3
}

pub type Part = corner | edge | face | cell

pub type Pose {
  // The rows of the rotation's matrix.
  rows: [Vec4; 4] = [vec4(1, 0, 0, 0), vec4(0, 1, 0, 0), vec4(0, 0, 1, 0), vec4(0, 0, 0, 1)],
  // The w of the solid's center.
  pub readonly position: F64 = 0,
}

pub fn Pose.new() -> Pose { Pose {} }

// Turns a point or a direction about the solid's center.
pub fn Pose.rotate(self, v: Vec4) -> Vec4 {
  vec4(@rows[0].dot(v), @rows[1].dot(v), @rows[2].dot(v), @rows[3].dot(v))
}

pub fn Pose.place(self, point: Vec4) -> Vec4 { @rotate(point) + vec4(0, 0, 0, @position) }

pub fn Pose.moved_to(self, position: F64) -> Pose { Pose { ..self, position } }

pub fn Pose.turned(self, plane: Plane, degrees: F64) -> Pose {
  // Whole turns are dropped first, so that many of them lose no precision.
  angle = degrees.floor_mod(360).to_radians()
  (from, toward) = (@rows[plane.from], @rows[plane.toward])
  var rows = @rows
  rows[plane.from] = from.scale(angle.cos()) - toward.scale(angle.sin())
  rows[plane.toward] = from.scale(angle.sin()) + toward.scale(angle.cos())
  Pose { ..self, rows }
}

// Returns the direction from the solid's center that meets one of its parts at right angles.
fn direction_of(solid: Polytope, part: Part) -> Vec4 {
  match part {
    :corner => solid.corners[0]
    :edge => solid.corners[solid.edges[0].0] + solid.corners[solid.edges[0].1]
    :face => {
      // This blend of the two walls' normals points at the nearest place where they meet.
      (a, b) = (solid.cells[solid.faces[0].cell], solid.cells[solid.faces[0].neighbor])
      cosine = a.normal.dot(b.normal)
      a.normal.scale(a.distance - cosine * b.distance)
        + b.normal.scale(b.distance - cosine * a.distance)
    }
    :cell => solid.cells[0].normal
  }
}

// Forgets earlier turns, and points one of the solid's parts along +w, so that all of that part
// arrives in our space at once.
pub fn Pose.aimed(self, solid: Polytope, part: Part) -> Pose {
  outward = space.unit(direction_of(solid, part))
  var pose = Pose { position: @position }
  for plane in [Plane.zw, Plane.yw, Plane.xw] {
    now = pose.rotate(outward)
    sideways = now.component(plane.from)

    // The angle of what's only rounding error would be arbitrary.
    if sideways.hypot(now.w) > 1e-12 {
      pose = pose.turned(plane, sideways.atan2(now.w).to_degrees())
    }
  }

  pose
}
