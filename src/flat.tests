import ./samples { shape }

test "a face keeps its shape and its handedness when it's laid flat" {
  corners: List<(F64, F64, F64)> = [(1, 1, 1), (1, 4, 5), (3, 4, 5), (7, 1, 1)]
  laid = Shape.of_face(corners.map(((x, y, z)) => vectors.vec3(x, y, z)))
  for at, expected in shape([(0, 0), (5, 0), (5, 2), (0, 6)]).corners {
    expect (laid.corners[at] - expected).length() < 1e-12
  }

  expect laid.area().is_near(20, 1e-12)
}

test "a shape that's laid on another's side only touches it" {
  (fixed, loose) = (shape([(0, 0), (3, 4), (-2, 5)]), shape([(9, 9), (9, 4), (11, 4), (12, 8)]))
  laid = loose.laid_on(0, fixed.side(0).reversed())
  expect (laid.corners[0] - fixed.corners[1]).length() < 1e-12 and laid.corners[1].length() < 1e-12
  expect laid.area().is_near(loose.area(), 1e-12) and not laid.overlaps(fixed)
  expect laid.moved(point(1, 0), point(-0.001, 0)).overlaps(fixed)
}

test "a sliver with no width overlaps what it crosses" {
  square = shape([(0, 0), (2, 0), (2, 2), (0, 2)])
  expect shape([(-1, 1), (3, 1), (3, 1), (-1, 1)]).overlaps(square)
  expect not shape([(1, 4), (4, 1), (4, 1), (1, 4)]).overlaps(square)
}

test "a line overlaps a shape that it enters, and not one that it runs along" {
  side = Side { from: point(0, 0), to: point(4, 3) }
  expect side.line().overlaps(side.strip(1, 2, -0.001, 1))
  expect not side.line().overlaps(side.strip(1, 2, 0, 1))
  expect side.crosses(Side { from: point(0, 3), to: point(4, 0) })
  expect not side.crosses(Side { from: point(0, 3), to: point(1, 2) })
}

test "stops go outward from a side's middle, as far as the margin" {
  expect Side { from: point(0, 0), to: point(0, 8) }.stops(1.5, 1) == [4, 2.5, 5.5, 1, 7]
}

type Coordinate = Int where 0 <= it <= 3

fn triangle(corners: [(Coordinate, Coordinate); 3]) -> Shape {
  points = corners.map(((x, y)) => point(F64(x), F64(y)))
  Shape(if Shape(points).area() < 0 { points.reversed() } else { points })
}

fn Shape.holds(self, spot: Point) -> Bool {
  List
    .filled_by(@corners.size, at => @side(at))
    .all(side => (side.to - side.from).cross(spot - side.from) > 0)
}

test "triangles overlap if some point is inside both" (
  first: [(Coordinate, Coordinate); 3],
  second: [(Coordinate, Coordinate); 3],
) {
  (a, b) = (triangle(first), triangle(second))
  if a.area() == 0 or b.area() == 0 { return }
  grid = List.filled_by(192 * 192, at => point(F64(at % 192) / 64, F64(at / 192) / 64))
  expect a.overlaps(b) == grid.any(spot => a.holds(spot) and b.holds(spot))
}
