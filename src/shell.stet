// The closed surface of a slice. A Shell can only be made here, from faces that pass the check.
import ./polytope { Edge }
import ./space { Vec3 }

// The part of a cell that's in our space. Its corners run counterclockwise, seen from outside.
pub data Facet { cell: Int, corners: List<Int> }

pub type Shell {
  pub readonly corners: List<Vec3>,
  pub readonly edges: List<Edge>,
  pub readonly faces: List<Facet>,
}
  claim @corners.size - @edges.size + @faces.size == 2
  claim is_watertight(all_sides(@faces))
  claim @edges == all_sides(@faces).filter(side => side.0 < side.1)
  claim every face in @faces { is_polygon(face) }
  claim use_exactly(@faces, @corners.size)
  claim is_one_piece(@faces)

// Each side of a face is met by exactly one other, which runs the opposite way.
spec fn is_watertight(sides: [(Int, Int)]) -> Bool {
  every side in sides {
    side.0 != side.1 and sides.count_of(side) == 1 and sides.count_of((side.1, side.0)) == 1
  }
}

// A face has three corners or more, and passes through none of them twice.
spec fn is_polygon(face: Facet) -> Bool {
  face.corners.size >= 3 and face.corners.all_distinct(corner => corner)
}

// The faces name no corner that isn't there, and leave none out.
spec fn use_exactly(faces: [Facet], corner_count: Int) -> Bool {
  (every face in faces {
    every corner in face.corners { 0 <= corner < corner_count }
  })
    and every corner in 0..corner_count {
      any face in faces { face.corners.has(corner) }
    }
}

// However the faces are split into two groups, some edge joins a face of one to a face of the
// other. Pieces that only touch at corners don't count as one.
spec fn is_one_piece(faces: [Facet]) -> Bool {
  every groups: List<Bool> {
    if cuts_no_edge(faces, groups) {
      every group in groups { group == groups[0] }
    }
  }
}

// `groups` says which of two groups each face is in.
spec fn cuts_no_edge(faces: [Facet], groups: [Bool]) -> Bool {
  groups.size == faces.size and every a in 0..faces.size {
    every b in 0..faces.size {
      if share_an_edge(faces[a], faces[b]) { groups[a] == groups[b] }
    }
  }
}

spec fn share_an_edge(a: Facet, b: Facet) -> Bool {
  any from in a.corners {
    any to in a.corners { has_side(a, from, to) and has_side(b, to, from) }
  }
}

spec fn has_side(face: Facet, from: Int, to: Int) -> Bool {
  any at, corner in face.corners {
    corner == from and face.corners[(at + 1) % face.corners.size] == to
  }
}

fn all_sides(faces: [Facet]) -> List<(Int, Int)> {
  // A Shell's claims are about these sides, so none may be left out, added or merged.
  claim result.size == faces.sum(face => face.corners.size)
  claim every side: (Int, Int) {
    result.has(side) == any face in faces { has_side(face, side.0, side.1) }
  }

  faces.flat_map(face => polytope.sides(face.corners))
}

fn sides_pair_up(sides: [(Int, Int)]) -> Bool {
  claim result == is_watertight(sides)

  var seen = Set<(Int, Int)>()
  seen.reserve(sides.size)
  for at, side in sides {
    invariant every other: (Int, Int) {
      sides[..at].count_of(other) == if seen.has(other) { 1 } else { 0 }
    }

    if seen.has(side) { return false }
    seen.add(side)
  }

  sides.all(side => side.0 != side.1 and seen.has((side.1, side.0)))
}

fn has_three_different_corners(face: Facet) -> Bool {
  claim result == is_polygon(face)

  face.corners.size >= 3 and Set.of(face.corners).size == face.corners.size
}

fn corners_match(faces: [Facet], corner_count: Size) -> Bool {
  claim result == use_exactly(faces, corner_count)

  var is_used = List.filled(corner_count, false)
  for index, face in faces {
    invariant every corner in 0..corner_count {
      is_used[corner] == any done in faces[..index] { done.corners.has(corner) }
    }

    if not face.corners.all(corner => 0 <= corner < corner_count) { return false }
    for corner in face.corners { is_used[corner] = true }
  }

  not is_used.has(false)
}

// Returns the index of the face that each side belongs to.
fn side_owners(faces: [Facet]) -> Map<(Int, Int), Int> {
  claim every side, owner in result {
    0 <= owner < faces.size and has_side(faces[owner], side.0, side.1)
  }

  var owners = Map<(Int, Int), Int>()
  owners.reserve(faces.sum(face => face.corners.size))
  for index, face in faces {
    for side in polytope.sides(face.corners) { owners[side] = index }
  }

  owners
}

// Spreads across edges from the first face, and returns true if that reaches them all.
fn faces_join_up(faces: [Facet]) -> Bool {
  claim if result { is_one_piece(faces) }

  if faces.is_empty() { return false }
  owners = side_owners(faces)
  var is_reached = List.filled(faces.size, false), waiting: List<Int> = [0]
  is_reached[0] = true
  while waiting.pop() is some(face) {
    invariant every next in waiting { 0 <= next < faces.size and is_reached[next] }
    invariant every groups: List<Bool> {
      if cuts_no_edge(faces, groups) {
        every at in 0..faces.size {
          if is_reached[at] { groups[at] == groups[0] }
        }
      }
    }

    for (from, to) in polytope.sides(faces[face].corners) {
      neighbor = owners.get((to, from)) else return false
      prove has_side(faces[face], from, to)
      prove share_an_edge(faces[face], faces[neighbor])
      if is_reached[neighbor] { continue }
      is_reached[neighbor] = true
      waiting.push(neighbor)
    }
  }

  not is_reached.has(false)
}

// Returns none unless the faces close up in one piece, with corners minus edges plus faces equal to
// two.
pub fn Shell.close(take corners: List<Vec3>, take faces: List<Facet>) -> Shell? {
  claim if result is some(shell) {
    identical(shell.corners, old corners) and shell.faces == old faces
  }

  sides = all_sides(faces)
  edges = sides.filter(side => side.0 < side.1)
  if not sides_pair_up(sides) or corners.size - edges.size + faces.size != 2 { return none }
  if not faces.all(face => has_three_different_corners(face)) { return none }
  if not corners_match(faces, corners.size) or not faces_join_up(faces) { return none }
  Shell { corners, edges, faces }
}
