import vectors

fn closes(corner_count: Size, rings: [List<Int>]) -> Bool {
  corners: List<Vec3> = List.filled(corner_count, vectors.Vec3.zero<F64>())
  Shell.close(corners, rings.map(ring => Facet { cell: 0, corners: ring })) is not none
}

const tetrahedron: List<List<Int>> = [[0, 1, 2], [0, 3, 1], [1, 3, 2], [2, 3, 0]]

expect closes(4, tetrahedron)

test "a hole, a flipped face, a doubled face, a stray corner or a second piece is refused" {
  expect not closes(4, tetrahedron[..3])
  expect not closes(4, [[0, 1, 2], [0, 3, 1], [1, 3, 2], [0, 3, 2]])
  expect not closes(4, tetrahedron + tetrahedron[..1])
  expect not closes(5, tetrahedron)
  expect not closes(8, tetrahedron + tetrahedron.map(ring => ring.map(corner => corner + 4)))
}

// Each of these has its sides paired up, and totals two.
test "a face needs three different corners" {
  expect not closes(2, [[0, 1]])
  expect not closes(0, [[], []])
  expect not closes(3, [[0, 1, 2, 1]])

  // A face of the tetrahedron runs out to a fifth corner and back.
  expect not closes(5, [[0, 4, 0, 1, 2], [0, 3, 1], [1, 3, 2], [2, 3, 0]])
}

test "the faces have to use the slice's corners, and no others" {
  stray = each(-1, 4, Int.max_value())
  expect not closes(4, tetrahedron.map(ring => ring.map(corner => if corner == 3 {
    stray
  } else {
    corner
  })))
}
