import vectors

fn facets(rings: [List<Int>]) -> List<Facet> { rings.map(ring => Facet { cell: 0, corners: ring }) }

fn closes(corner_count: Size, rings: [List<Int>]) -> Bool {
  corners: List<Vec3> = List.filled(corner_count, vectors.Vec3.zero<F64>())
  Shell.close(corners, facets(rings)) is not none
}

const tetrahedron: List<List<Int>> = [[0, 1, 2], [0, 3, 1], [1, 3, 2], [2, 3, 0]]

expect closes(4, tetrahedron)

test "a hole, a flipped face, a doubled face, a stray corner or a second piece is refused" {
  expect not closes(4, tetrahedron[..3])
  expect not closes(4, [[0, 1, 2], [0, 3, 1], [1, 3, 2], [0, 3, 2]])
  expect not closes(4, tetrahedron + tetrahedron[..1])
  expect not closes(5, tetrahedron)
  expect not closes(8, tetrahedron + tetrahedron.map(ring => ring.map(corner => corner + 4)))
}

// Each of these has its sides paired up, and totals two.
test "a face needs three different corners" {
  expect not closes(2, [[0, 1]])
  expect not closes(0, [[], []])
  expect not closes(3, [[0, 1, 2, 1]])

  // A face of the tetrahedron runs out to a fifth corner and back.
  expect not closes(5, [[0, 4, 0, 1, 2], [0, 3, 1], [1, 3, 2], [2, 3, 0]])
}

test "the faces have to use the slice's corners, and no others" {
  stray = each(-1, 4, Int.max_value())
  expect not closes(4, tetrahedron.map(ring => ring.map(corner => if corner == 3 {
    stray
  } else {
    corner
  })))
}

// A ring-shaped surface on the nine corners from `first` on, which totals zero.
fn torus(first: Int) -> List<List<Int>> {
  List.filled_by(
    9,
    at => [(0, 0), (0, 1), (1, 1), (1, 0)].map(
      ((down, along)) => first + (at / 3 + down) % 3 * 3 + (at + along) % 3
    ),
  )
}

test "two pieces are refused even if they total two" {
  beside_a_ring = tetrahedron + torus(4)
  expect sides_pair_up(all_sides(facets(beside_a_ring)))
  expect not closes(13, beside_a_ring)
  expect not closes(13, beside_a_ring.reversed())
}

// Has its poles at corners 0 and 1, and its equator on the three corners from `first` on.
fn bipyramid(first: Int) -> List<List<Int>> {
  polytope.sides([first, first + 1, first + 2])
    .flat_map(((from, to)) => [[0, from, to], [1, to, from]])
}

test "two solids that only touch at corners are refused, though they total two" {
  expect closes(5, bipyramid(2))
  expect not closes(8, bipyramid(2) + bipyramid(5))
}
