// Reads a caption's counts back from its words, for tests. It has its own list of polygons' names.
import ./census { Census }

const polygon_names = """
  triangle quadrilateral pentagon hexagon heptagon octagon enneagon decagon hendecagon dodecagon
  tridecagon tetradecagon pentadecagon hexadecagon heptadecagon octadecagon enneadecagon icosagon
  """

fn sides_of(polygon: Str) -> Int {
  if polygon_names.words().list().find(polygon) is some(at) { return at + 3 }
  polygon.strip_suffix("-gon")?.to_int() else panic("{polygon} isn't a polygon")
}

// Reads a list such as "1 triangle, 1,200 hexagons", and returns each noun with its count.
fn read_list(list: Str) -> List<(Str, Int)> {
  list.split_text(", ").map(item => {
    (digits, some(noun)) = item.cut(' ') else panic("{item} has no noun")
    count = digits.replace(",", "").to_int() else panic("{item} has no count")
    expect noun.ends_with("s") == (count != 1)
    (noun.trim_suffix("s"), count)
  })
}

// Returns each face's number of sides.
pub fn read_face_types(list: Str) -> List<Int> {
  read_list(list).flat_map(((noun, count)) => List.filled(count, sides_of(noun)))
}

// Reads a whole caption, as it's printed.
pub fn read_counts(caption: Str) -> Census {
  if caption == "nothing" { return Census { corners: 0, edges: 0 } }
  (name, some(counts)) = caption.cut_text(": ") else panic("{caption} has no counts")
  (totals, face_types) = counts.trim_suffix(")").cut_text(" (")
  [("corner", corners), ("edge", edges), ("face", faces)] =
    read_list(totals) else panic("{totals} aren't the totals")

  face_sides: List<Int> = if face_types is some(list) {
    read_face_types(list)
  } else if name.strip_prefix("flat ") is some(polygon) {
    [sides_of(polygon)]
  } else {
    []
  }

  expect face_sides.size == faces
  Census { corners, edges, face_sides }
}
