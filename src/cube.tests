import vectors { vec3 }
import ./pose { Part, Plane, Pose }
import ./samples { solid_named }
import ./shell { Facet }
import ./solids { Solid }
import ./space { Vec3 }

// The three bits of a corner's index are its x, y and z.
fn unit_corners() -> List<Vec3> {
  List.filled_by(8, at => vec3(F64(at % 2), F64(at / 2 % 2), F64(at / 4)))
}

fn box(corners: [Vec3]) -> Slice {
  rings = [[0, 2, 3, 1], [4, 5, 7, 6], [0, 1, 5, 4], [2, 6, 7, 3], [0, 4, 6, 2], [1, 3, 7, 5]]
  faces = List.filled_by(6, cell => Facet { cell, corners: rings[cell] })
  :solid(Shell.close(corners, faces) else panic("a box is closed"))
}

test "an edge may be one part in a million longer than another, at any size" {
  size = each(1e-12, 1.0, 1e6)
  (stretch, expected) = each(
    (0.0, true),
    (0.999e-6, true),
    (-0.999e-6, true),
    (1.001e-6, false),
    (-1.001e-6, false),
    (1.0, false),
  )
  corners = unit_corners().map(at => vec3(at.x, at.y * (1 + stretch), at.z).scale(size))
  expect is_cube(box(corners)) == expected
}

test "it's the longest and the shortest that count, and not their distance from the middle" {
  corners = unit_corners().map(at => vec3(at.x, at.y * (1 + 0.6e-6), at.z * (1 - 0.6e-6)))
  expect not is_cube(box(corners))
}

// A face that leans by a small angle has one diagonal longer than the other, by that same part.
test "a slanted box with equal edges is a cube only if its diagonals are equal too" {
  (angle, expected) = each((0.999e-6, true), (1.001e-6, false), (0.5, false))
  lean = angle * each(-1.0, 1.0)
  axis = each(0..3)
  corners = unit_corners().map(at => {
    (x, y, z) = (at.component(axis), at.component((axis + 1) % 3), at.component((axis + 2) % 3))
    vec3(x + y * lean.sin(), y * lean.cos(), z)
  })

  expect is_cube(box(corners)) == expected
}

test "any one corner that's out of place spoils a cube" {
  var corners = unit_corners()
  moved = each(0..8)
  corners[moved] = corners[moved] + each(vec3(3e-6, 0, 0), vec3(0, 3e-6, 0), vec3(0, 0, 3e-6))
  expect not is_cube(box(corners))
}

fn aimed_slice(name: Str, part: Part, position: F64) -> Slice {
  solid = solid_named(name)
  slice.cut(solid, Pose().aimed(solid, part).moved_to(position))
}

test "other slices aren't cubes, however regular" {
  (name, part, position) = each(
    ("tesseract", Part.corner, 2.0),
    ("tesseract", Part.corner, 1.0),
    ("tesseract", Part.corner, 0.7),
    ("tesseract", Part.corner, 0.0),
    ("tesseract", Part.face, F64(0.5).sqrt()),
    ("tesseract", Part.face, 0.0),
    ("24-cell", Part.corner, 0.0),
    ("3+3", Part.corner, 0.9),
  )
  expect not is_cube(aimed_slice(name, part, position))
}

type InSpace = Plane where it is :xy | :xz | :yz

test "a cube is one whichever way it faces" (turns: List<(InSpace, i16)>) {
  (name, part, position) = each(("tesseract", Part.cell, 0.3), ("24-cell", Part.corner, -0.8))
  solid = solid_named(name)
  var pose = Pose().aimed(solid, part).moved_to(position)
  for (plane, tenths) in turns { pose = pose.turned(plane, F64(tenths) / 10) }
  expect is_cube(slice.cut(solid, pose))
}

// Tilting stretches one edge by 1 / cos, which passes 1.000001 at 0.08103 degrees.
test "a tesseract that's tilted by a hair still gives a cube" {
  (degrees, expected) = each((0.081, true), (0.0811, false))
  pose = Pose().turned(each(Plane.xw, Plane.yw, Plane.zw), degrees)
  expect is_cube(slice.cut(Solid.regular(:tesseract).build(), pose)) == expected
}

test "the 24-cell's cube is one however small it is" {
  depth = each(0.5, 1e-3, 1e-6, 1e-9, 1e-10, 1e-11, 3e-12, 1.1e-12)
  solid = Solid.regular(:twenty_four_cell).build()
  pose = Pose().aimed(solid, :corner).turned(:xy, each(0, 17)).turned(:yz, each(0, 29))
  expect is_cube(slice.cut(solid, pose.moved_to((1 - depth) * each(-1.0, 1.0))))
}
