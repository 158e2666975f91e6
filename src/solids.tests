import ./polytope

fn summary(name: Str) -> Text? { parse(name)?.build().summary() }

expect summary("5-cell") == "5 corners, 10 edges, 10 faces, 5 cells"
expect summary("tesseract") == "16 corners, 32 edges, 24 faces, 8 cells"
expect summary("16-cell") == "8 corners, 24 edges, 32 faces, 16 cells"
expect summary("24-cell") == "24 corners, 96 edges, 96 faces, 24 cells"
expect summary("120-cell") == "600 corners, 1200 edges, 720 faces, 120 cells"
expect summary("600-cell") == "120 corners, 720 edges, 1200 faces, 600 cells"
expect summary("4x4") == summary("tesseract")
expect summary("4+4") == summary("16-cell")

test "other names are refused" {
  expect parse(each("cube", "", "3", "2x3", "3+2", "3x", "+3", "3x1001", "3x4x5", "3++4", "-3x4"))
    is none
}

test "two polygons combine into the solid that the formulas predict" {
  (p, q) = each((3, 3), (3, 5), (8, 3), (6, 7), (3, 1000), (1000, 4))
  expect summary("{p}x{q}")
    == "{p * q} corners, {2 * p * q} edges, {p * q + p + q} faces, {p + q} cells"
  expect summary("{p}+{q}")
    == "{p + q} corners, {p * q + p + q} edges, {2 * p * q} faces, {p * q} cells"
}

test "a solid's edges are counted rightly before it's built" {
  solid = Solid.regular(each(Regular.all))
  expect solid.edge_count() == solid.build().edges.size
}

type Few = Int where 3 <= it <= 20

test "so are those of any two polygons" (p: Few, q: Few) {
  for solid in [Solid.duoprism(p, q), Solid.duopyramid(p, q)] {
    expect solid.edge_count() == solid.build().edges.size
  }
}

test "a regular solid's edges are all as long as the nearest corners are apart" {
  solid = Solid.regular(each(Regular.all)).build()
  nearest = solid.corners[1..]
      .map(corner => (corner - solid.corners[0]).length())
      .min_by(gap => gap)
    else panic("a solid has several corners")
  for (from, to) in solid.edges {
    expect (solid.corners[from] - solid.corners[to]).length().is_near(nearest, 1e-12)
  }
}

// Slicing relies on this to join each cell's cuts head to tail.
fn expect_faces_agree(solid: Polytope) {
  var walked = Set<(Int, Int, Int)>()
  for face in solid.faces {
    for (from, to) in polytope.sides(face.corners) {
      expect not walked.has((face.cell, from, to)) and not walked.has((face.neighbor, to, from))
      walked.add((face.cell, from, to))
      walked.add((face.neighbor, to, from))
    }
  }

  for (cell, from, to) in walked { expect walked.has((cell, to, from)) }
}

test "a cell's faces run along each of its edges once in each direction" {
  solids = Regular.all.map(regular => Solid.regular(regular)) + [:duoprism(3, 7), :duopyramid(5, 6)]
  for solid in solids { expect_faces_agree(solid.build()) }
}
