import ./polytope

fn summary(name: Str) -> Text? { parse(name)?.build().summary() }

expect summary("5-cell") == "5 corners, 10 edges, 10 faces, 5 cells"
expect summary("tesseract") == "16 corners, 32 edges, 24 faces, 8 cells"
expect summary("16-cell") == "8 corners, 24 edges, 32 faces, 16 cells"
expect summary("24-cell") == "24 corners, 96 edges, 96 faces, 24 cells"
expect parse("cube") is none

test "a regular solid's edges are all as long as the nearest corners are apart" {
  solid = Solid.regular(each(Regular.all)).build()
  nearest = solid.corners[1..]
      .map(corner => (corner - solid.corners[0]).length())
      .min_by(gap => gap)
    else panic("a solid has several corners")
  for (from, to) in solid.edges {
    expect (solid.corners[from] - solid.corners[to]).length().is_near(nearest, 1e-12)
  }
}

// Slicing relies on this to join each cell's cuts head to tail.
fn expect_faces_agree(solid: Polytope) {
  var walked = Set<(Int, Int, Int)>()
  for face in solid.faces {
    for (from, to) in polytope.sides(face.corners) {
      expect not walked.has((face.cell, from, to)) and not walked.has((face.neighbor, to, from))
      walked.add((face.cell, from, to))
      walked.add((face.neighbor, to, from))
    }
  }

  for (cell, from, to) in walked { expect walked.has((cell, to, from)) }
}

test "a cell's faces run along each of its edges once in each direction" {
  expect_faces_agree(Solid.regular(each(Regular.all)).build())
}
