// The solids that a user can pick or build. Each is given by its corners and the directions that
// its walls face, and those directions are the corners of its dual.
import ./polytope { Polytope }
import ./space { Vec4, vec4 }

pub table Regular  | title: Str {
  five_cell        | "5-cell"
  tesseract        | "tesseract"
  sixteen_cell     | "16-cell"
  twenty_four_cell | "24-cell"
}

pub type Solid = regular(Regular)

pub fn parse(name: Str) -> Solid? {
  :regular(try Regular.all.first_where(regular => regular.title == name))
}

pub fn Solid.title(self) -> Text {
  match self {
    :regular(regular) => regular.title
  }
}

pub fn Solid.build(self) -> Polytope {
  match self {
    :regular(:five_cell) => Polytope(simplex(), simplex().map(corner => corner.scale(-1)))
    :regular(:tesseract) => Polytope(grid_points(4), grid_points(1))
    :regular(:sixteen_cell) => Polytope(grid_points(1), grid_points(4))
    :regular(:twenty_four_cell) => Polytope(grid_points(2), grid_points(1) + grid_points(4))
  }
}

// A tetrahedron, and a fifth corner above it.
fn simplex() -> List<Vec4> {
  w = -1 / F64(5).sqrt()
  [
    vec4(0, 0, 0, -4 * w),
    vec4(1, 1, 1, w),
    vec4(1, -1, -1, w),
    vec4(-1, 1, -1, w),
    vec4(-1, -1, 1, w),
  ]
}

// The points that have `nonzero` coordinates of 1 or -1, with the rest 0.
fn grid_points(nonzero: Int) -> List<Vec4> {
  steps: [F64; 3] = [1, 0, -1]
  grid =
    List.filled_by(81, n => vec4(steps[n % 3], steps[n / 3 % 3], steps[n / 9 % 3], steps[n / 27]))
  grid.filter(point => point.length_squared() == F64(nonzero))
}
