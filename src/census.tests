import ./captions
import ./pose { Part, Pose }
import ./samples { solid_named }
import ./solids

// Returns the caption that the counts alone give, which never says cube.
pub fn by_counts(census: Census) -> Caption { Caption { census, is_cube: false } }

fn caption_at(name: Str, part: Part, position: F64) -> Caption {
  solid = solid_named(name)
  by_counts(of(slice.cut(solid, Pose().aimed(solid, part).moved_to(position))))
}

expect caption_at("tesseract", :corner, -2).line() == "nothing"
expect caption_at("tesseract", :corner, -1).line() == "point: 1 corner, 0 edges, 0 faces"

expect caption_at("16-cell", :face, F64(1.0 / 3).sqrt()).line()
  == "flat triangle: 3 corners, 3 edges, 1 face"

expect caption_at("tesseract", :corner, 0.2).line()
  == "truncated tetrahedron: 12 corners, 18 edges, 8 faces (4 triangles, 4 hexagons)"

test "well-known slices get their usual names" {
  (solid, part, position, expected) = each(
    ("tesseract", Part.corner, 0.0, "octahedron"),
    ("tesseract", Part.edge, 0.0, "hexagonal prism"),
    ("tesseract", Part.edge, 0.7, "triangular prism"),
    ("tesseract", Part.cell, 0.0, "cuboid"),
    ("16-cell", Part.cell, 0.0, "cuboctahedron"),
    ("16-cell", Part.edge, F64(0.5).sqrt(), "line segment"),
    ("24-cell", Part.corner, 0.0, "rhombic dodecahedron"),
    ("24-cell", Part.corner, 0.2, "chamfered cube"),
    ("24-cell", Part.cell, 0.3, "truncated octahedron"),
    ("120-cell", Part.cell, 0.9, "pentagonal dodecahedron"),
    ("120-cell", Part.cell, 0.75, "truncated dodecahedron"),
    ("600-cell", Part.corner, 0.9, "icosahedron"),
    ("600-cell", Part.corner, 0.0, "80-faced solid"),
    ("3x30", Part.cell, 0.0, "30-gonal prism"),
  )
  expect caption_at(solid, part, position).name() == expected
}

expect by_counts(Census { corners: 5, edges: 8, face_sides: [3, 3, 3, 3, 4] }).name()
  == "quadrilateral pyramid"

expect by_counts(Census { corners: 8, edges: 12, face_sides: [3, 3, 4, 4, 5, 5] }).name()
  == "irregular hexahedron"

test "famous counts get their names" {
  (face_types, expected) = each(
    ("6 triangles", "triangular bipyramid"),
    ("8 triangles, 6 octagons", "truncated cube"),
    ("20 triangles, 12 pentagons", "icosidodecahedron"),
    ("12 pentagons, 20 hexagons", "truncated icosahedron"),
    ("7 triangles, 1 heptagon", "heptagonal pyramid"),
    ("8 triangles, 1 heptagon, 1 enneagon", "irregular decahedron"),
    ("6 triangles, 1 quadrilateral", "irregular heptahedron"),
    ("6 quadrilaterals, 2 pentagons", "irregular octahedron"),
    ("8 quadrilaterals", "irregular octahedron"),
    ("10 triangles", "irregular decahedron"),
    ("20 quadrilaterals", "irregular icosahedron"),
    ("22 triangles", "22-faced solid"),
  )
  expect by_counts(with_faces(captions.read_face_types(face_types))).name() == expected
}

// A name of one word that ends in "hedron" promises a well-known solid, so it has to have its
// faces.
fn expect_honest_name(census: Census) {
  name = by_counts(census).name()
  if name.contains(" ") or not name.ends_with("hedron") { return }
  expect (name[..], census.face_list()[..]) is ("tetrahedron", "4 triangles")
    | ("octahedron", "8 triangles")
    | ("icosahedron", "20 triangles")
    | ("cuboctahedron", "8 triangles, 6 quadrilaterals")
    | ("icosidodecahedron", "20 triangles, 12 pentagons")
}

test "no faces of one or two types get a well-known solid's name unless they're its faces" {
  (first, second) = (each(3..=6), each(3..=10))
  for total in 4..=32 {
    for count in 0..=total {
      expect_honest_name(with_faces(List.filled(count, first) + List.filled(total - count, second)))
    }
  }
}

fn with_faces(face_sides: [Int]) -> Census {
  edges = face_sides.sum() / 2
  Census { corners: max(4, edges + 2 - face_sides.size), edges, face_sides: face_sides.sorted() }
}

type Sides = Int where 3 <= it <= 6
type Faces = List<Sides> where it.size >= 4

test "different counts never share a caption" (a: Faces, b: Faces) {
  censuses = [a, b].map(faces => {
    face_sides: List<Int> = faces.map(sides => sides)
    edges = face_sides.sum() / 2
    Census { corners: max(4, edges + 2 - faces.size), edges, face_sides: face_sides.sorted() }
  })

  expect (censuses[0] == censuses[1])
    == (by_counts(censuses[0]).line() == by_counts(censuses[1]).line())
}

// A slanted cut of a prism on the largest polygon has two sides more than it.
const most_sides = solids.max_sides + 2

// If the counts can be read back from a caption, no other counts can have that caption.
test "a caption gives back its counts, for every kind of face" {
  for sides in 3..=most_sides {
    flat = Census { corners: sides, edges: sides, face_sides: [sides] }
    prism = with_faces(List.filled(sides, 4) + [sides, sides])
    pyramid = with_faces(List.filled(sides, 3) + [sides])
    for census in [flat, prism, pyramid] {
      expect captions.read_counts(by_counts(census).line()) == census
    }
  }
}

type AnySides = Int where 3 <= it <= most_sides
type Count = Int where 1 <= it <= 1500
type FaceTypes = List<(Count, AnySides)> where 2 <= it.size <= 12

test "a caption gives back its counts, for any mix of faces" (face_types: FaceTypes) {
  census = with_faces(face_types.flat_map(((count, sides)) => List.filled(count, Int(sides))))
  expect captions.read_counts(by_counts(census).line()) == census
}
