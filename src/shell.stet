// The closed surface of a slice. A Shell can only be made here, from faces that pass the check.
import ./polytope { Edge }
import ./space { Vec3 }

// The part of a cell that's in our space. Its corners run counterclockwise, seen from outside.
pub data Facet { cell: Int, corners: List<Int> }

pub type Shell {
  pub readonly corners: List<Vec3>,
  pub readonly edges: List<Edge>,
  pub readonly faces: List<Facet>,
}
  claim @corners.size - @edges.size + @faces.size == 2
  claim is_watertight(all_sides(@faces))
  claim @edges == all_sides(@faces).filter(side => side.0 < side.1)
  claim every face in @faces { is_polygon(face) }
  claim use_exactly(@faces, @corners.size)

// Each side of a face is met by exactly one other, which runs the opposite way.
spec fn is_watertight(sides: [(Int, Int)]) -> Bool {
  every side in sides {
    side.0 != side.1 and sides.count_of(side) == 1 and sides.count_of((side.1, side.0)) == 1
  }
}

// A face has three corners or more, and passes through none of them twice.
spec fn is_polygon(face: Facet) -> Bool {
  face.corners.size >= 3 and face.corners.all_distinct(corner => corner)
}

// The faces name no corner that isn't there, and leave none out.
spec fn use_exactly(faces: [Facet], corner_count: Int) -> Bool {
  (every face in faces {
    every corner in face.corners { 0 <= corner < corner_count }
  })
    and every corner in 0..corner_count {
      any face in faces { face.corners.has(corner) }
    }
}

fn all_sides(faces: [Facet]) -> List<(Int, Int)> {
  faces.flat_map(face => polytope.sides(face.corners))
}

fn sides_pair_up(sides: [(Int, Int)]) -> Bool {
  claim result == is_watertight(sides)

  var seen = Set<(Int, Int)>()
  for at, side in sides {
    invariant every other: (Int, Int) {
      sides[..at].count_of(other) == if seen.has(other) { 1 } else { 0 }
    }

    if seen.has(side) { return false }
    seen.add(side)
  }

  sides.all(side => side.0 != side.1 and seen.has((side.1, side.0)))
}

fn has_three_different_corners(face: Facet) -> Bool {
  claim result == is_polygon(face)

  face.corners.size >= 3 and Set.of(face.corners).size == face.corners.size
}

fn corners_match(faces: [Facet], corner_count: Size) -> Bool {
  claim result == use_exactly(faces, corner_count)

  var is_used = List.filled(corner_count, false)
  for index, face in faces {
    invariant every corner in 0..corner_count {
      is_used[corner] == any done in faces[..index] { done.corners.has(corner) }
    }

    if not face.corners.all(corner => 0 <= corner < corner_count) { return false }
    for corner in face.corners { is_used[corner] = true }
  }

  not is_used.has(false)
}

// Returns none unless the faces close up, with corners minus edges plus faces equal to two.
pub fn Shell.close(take corners: List<Vec3>, take faces: List<Facet>) -> Shell? {
  sides = all_sides(faces)
  edges = sides.filter(side => side.0 < side.1)
  if not sides_pair_up(sides) or corners.size - edges.size + faces.size != 2 { return none }
  if not faces.all(face => has_three_different_corners(face)) { return none }
  if not corners_match(faces, corners.size) { return none }
  Shell { corners, edges, faces }
}
