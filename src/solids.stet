// The solids that a user can pick or build. Each is given by its corners and the directions that
// its walls face, and those directions are the corners of its dual.
import math { tau }
import ./polytope { Polytope }
import ./space { Vec4, vec4 }

// A polygon with more sides is so round that its corners come too near the tolerances that building
// and slicing use.
pub const max_sides = 1000

const golden_ratio: F64 = (1 + F64(5).sqrt()) / 2

pub type Sides = Int where 3 <= it <= max_sides

pub table Regular     | title: Str  | edge_count: Size {
  five_cell           | "5-cell"    | 10
  tesseract           | "tesseract" | 32
  sixteen_cell        | "16-cell"   | 24
  twenty_four_cell    | "24-cell"   | 96
  hundred_twenty_cell | "120-cell"  | 1200
  six_hundred_cell    | "600-cell"  | 720
}

// One polygon lies in the xy plane and the other in the zw plane. A duoprism sweeps one over the
// other, and a duopyramid joins each corner of one to each corner of the other.
pub type Solid = regular(Regular) | duoprism(Sides, Sides) | duopyramid(Sides, Sides)

// Reads a regular solid's name, or two polygons as in "3x5" for a duoprism or "3+5" for a
// duopyramid.
pub fn parse(name: Str) -> Solid? {
  if Regular.all.first_where(regular => regular.title == name) is some(regular) {
    return :regular(regular)
  }

  if name.cut('x') is (first, some(second)) {
    return :duoprism(try parse_sides(first), try parse_sides(second))
  }

  (first, second) = name.cut('+')
  :duopyramid(try parse_sides(first), try parse_sides(try second))
}

fn parse_sides(digits: Str) -> Sides? { Sides.of(try digits.parse_digits(10)) }

pub fn Solid.title(self) -> Text {
  match self {
    :regular(regular) => regular.title
    :duoprism(first, second) => "{first}x{second} duoprism"
    :duopyramid(first, second) => "{first}+{second} duopyramid"
  }
}

// How many edges the solid will have once it's built.
pub fn Solid.edge_count(self) -> Size {
  match self {
    :regular(regular) => regular.edge_count
    :duoprism(first, second) => 2 * first * second
    :duopyramid(first, second) => first * second + first + second
  }
}

pub fn Solid.build(self) -> Polytope {
  match self {
    :regular(:five_cell) => Polytope(simplex(), simplex().map(corner => corner.scale(-1)))
    :regular(:tesseract) => Polytope(grid_points(4), grid_points(1))
    :regular(:sixteen_cell) => Polytope(grid_points(1), grid_points(4))
    :regular(:twenty_four_cell) => Polytope(grid_points(2), grid_points(1) + grid_points(4))
    :regular(:hundred_twenty_cell) => Polytope(tetrahedron_centers(icosians()), icosians())
    :regular(:six_hundred_cell) => Polytope(icosians(), tetrahedron_centers(icosians()))
    :duoprism(first, second) => Polytope(
      paired(polygon(first, 0.5), polygon(second, 0.5)),
      side_by_side(polygon(first, 0), polygon(second, 0)),
    )
    :duopyramid(first, second) => Polytope(
      side_by_side(polygon(first, 0), polygon(second, 0)),
      paired(dual_polygon(first), dual_polygon(second)),
    )
  }
}

// A tetrahedron, and a fifth corner above it.
fn simplex() -> List<Vec4> {
  w = -1 / F64(5).sqrt()
  [
    vec4(0, 0, 0, -4 * w),
    vec4(1, 1, 1, w),
    vec4(1, -1, -1, w),
    vec4(-1, 1, -1, w),
    vec4(-1, -1, 1, w),
  ]
}

// The points that have `nonzero` coordinates of 1 or -1, with the rest 0.
fn grid_points(nonzero: Int) -> List<Vec4> {
  steps: [F64; 3] = [1, 0, -1]
  grid =
    List.filled_by(81, n => vec4(steps[n % 3], steps[n / 3 % 3], steps[n / 9 % 3], steps[n / 27]))
  grid.filter(point => point.length_squared() == F64(nonzero))
}

// The 120 corners of the 600-cell, at distance 1 from the center.
fn icosians() -> List<Vec4> {
  var corners = grid_points(1) + grid_points(4)
  for signs in grid_points(4).filter(point => point.w > 0) {
    (a, b, c) = (signs.x * golden_ratio, signs.y, signs.z / golden_ratio)

    // These are the twelve even permutations of (a, b, c, 0).
    for (p, q, r) in [(a, b, c), (b, c, a), (c, a, b)] {
      corners.extend([vec4(p, q, r, 0), vec4(q, p, 0, r), vec4(r, 0, p, q), vec4(0, r, q, p)])
    }
  }

  corners.map(corner => space.unit(corner))
}

// Finds each four of the 600-cell's corners that are all neighbors, and returns their centers.
fn tetrahedron_centers(corners: [Vec4]) -> List<Vec4> {
  var groups = List.filled_by(corners.size, first => List.filled(1, first))
  for _ in 1..4 {
    var larger = List<List<Int>>()
    for group in groups {
      for next in group[group.size - 1] + 1..corners.size {
        is_neighbor =
          group.all(member => corners[member].dot(corners[next]).is_near(golden_ratio / 2, 1e-9))
        if is_neighbor { larger.push(group + [next]) }
      }
    }

    groups = larger
  }

  groups.map(group => space.center(corners, group))
}

type Polygon = List<(F64, F64)>

// The first corner is `start` sides round from the first axis. Duoprisms and duopyramids begin half
// a side apart, so that 4x4 stands as the tesseract does, and 4+4 as the 16-cell.
fn polygon(sides: Sides, start: F64) -> Polygon {
  List.filled_by(sides, index => {
    angle = tau * (F64(index) + start) / F64(sides)
    (angle.cos(), angle.sin())
  })
}

// Has a corner beyond the middle of each side of `polygon(sides, 0)`, at one over that side's
// distance.
fn dual_polygon(sides: Sides) -> Polygon {
  apothem = (tau / F64(2 * sides)).cos()
  polygon(sides, 0.5).map(((x, y)) => (x / apothem, y / apothem))
}

fn paired(first: Polygon, second: Polygon) -> List<Vec4> {
  first.flat_map(((x, y)) => second.map(((z, w)) => vec4(x, y, z, w)))
}

fn side_by_side(first: Polygon, second: Polygon) -> List<Vec4> {
  first.map(((x, y)) => vec4(x, y, 0, 0)) + second.map(((z, w)) => vec4(0, 0, z, w))
}
