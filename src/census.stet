// Counts a slice's parts, and names its shape. The name comes from the counts alone, so that the
// caption can't change while a slice only grows, shrinks or leans. Counts can't tell a cube from
// other cuboids, so only a Caption, which says which it is, has a name.
import ./cube
import ./shell { Shell }
import ./slice { Slice }

// `face_sides` has each face's number of sides, in rising order.
pub data Census { corners: Int, edges: Int, face_sides: List<Int> = [] }

pub fn of(slice: Slice) -> Census {
  match slice {
    :nothing => Census { corners: 0, edges: 0 }
    :point(_) => Census { corners: 1, edges: 0 }
    :segment(_, _) => Census { corners: 2, edges: 1 }
    :polygon(shell) => Census {
      corners: shell.corners.size,
      edges: shell.edges.size,
      face_sides: [shell.corners.size],
    }
    :solid(shell) => of_solid(shell)
  }
}

fn of_solid(shell: Shell) -> Census {
  claim result.corners == shell.corners.size and result.edges == shell.edges.size
  claim result.corners - result.edges + result.face_sides.size == 2
  claim every sides: Int {
    result.face_sides.count_of(sides) == shell.faces.count(face => face.corners.size == sides)
  }

  face_sides: List<Int> = shell.faces.map(face => face.corners.size)
  Census { corners: shell.corners.size, edges: shell.edges.size, face_sides: face_sides.sorted() }
}

// Two solid slices with as many corners, edges and faces of each type have the same caption,
// unless just one of them is called a cube.
pub proof fn caption_follows_the_counts(a: Shell, b: Shell, is_cube: Bool) {
  require a.corners.size == b.corners.size and a.edges.size == b.edges.size
  require every sides: Int {
    a.faces.count(face => face.corners.size == sides)
      == b.faces.count(face => face.corners.size == sides)
  }

  claim of(:solid(a)) == of(:solid(b))
  claim Caption { census: of(:solid(a)), is_cube }.line()
    == Caption { census: of(:solid(b)), is_cube }.line()
}

pub fn Census.is_solid(self) -> Bool { @face_sides.size > 1 }

// Returns how many faces there are of each type, and their number of sides.
fn Census.face_types(self) -> List<(Int, Int)> {
  @face_sides.chunks_by(sides => sides).map(run => (Int(run.size), run[0]))
}

pub fn Census.face_list(self) -> Text {
  labels = @face_types().map(((count, sides)) => {
    noun = polygon_name(sides)
    count.with_noun(noun, "{noun}s")
  })

  labels.join(", ")
}

pub fn Census.totals(self) -> Text {
  corners = @corners.with_noun("corner", "corners")
  edges = @edges.with_noun("edge", "edges")
  "{corners}, {edges}, {@face_sides.size.with_noun("face", "faces")}"
}

// What's said of a slice. `is_cube` says whether it's called a cube, and not just a cuboid.
pub data Caption { census: Census, is_cube: Bool }

// Returns the caption of a slice by itself. In a film, the frames around a cube can make it a
// cuboid.
pub fn Caption.of(cut: Slice) -> Caption { Caption { census: of(cut), is_cube: cube.is_cube(cut) } }

// Returns the name with the counts, as they're printed.
pub fn Caption.line(self) -> Text {
  if @census.corners == 0 { return @name() }
  faces = if @census.is_solid() { " ({@census.face_list()})" } else { "" }
  "{@name()}: {@census.totals()}{faces}"
}

pub fn Caption.name(self) -> Text {
  match @census.face_sides {
    [] => ["nothing", "point", "line segment"][@census.corners]
    [sides] => "flat {polygon_name(sides)}"
    else => solid_name(@census.face_types(), @is_cube)
  }
}

fn solid_name(face_types: [(Int, Int)], is_cube: Bool) -> Text {
  match face_types {
    [(4, 3)] => "tetrahedron"
    [(6, 3)] => "triangular bipyramid"
    [(8, 3)] => "octahedron"
    [(20, 3)] => "icosahedron"
    [(6, 4)] => if is_cube { "cube" } else { "cuboid" }
    [(12, 4)] => "rhombic dodecahedron"
    [(12, 5)] => "pentagonal dodecahedron"
    [(2, 3), (3, 4)] => "triangular prism"
    [(4, 3), (4, 6)] => "truncated tetrahedron"
    [(8, 3), (6, 4)] => "cuboctahedron"
    [(8, 3), (6, 8)] => "truncated cube"
    [(6, 4), (8, 6)] => "truncated octahedron"
    [(6, 4), (12, 6)] => "chamfered cube"
    [(20, 3), (12, 5)] => "icosidodecahedron"
    [(20, 3), (12, 10)] => "truncated dodecahedron"
    [(12, 5), (20, 6)] => "truncated icosahedron"
    [(walls, 4), (2, sides)] if walls == sides => "{polygon_adjective(sides)} prism"
    [(walls, 3), (1, sides)] if walls == sides => "{polygon_adjective(sides)} pyramid"
    else => polyhedron_name(face_types.sum(face_type => face_type.0))
  }
}

table greek_prefix(count: Int) -> Str? {
  5    => "penta"
  6    => "hexa"
  7    => "hepta"
  8    => "octa"
  9    => "ennea"
  10   => "deca"
  11   => "hendeca"
  12   => "dodeca"
  13   => "trideca"
  14   => "tetradeca"
  15   => "pentadeca"
  16   => "hexadeca"
  17   => "heptadeca"
  18   => "octadeca"
  19   => "enneadeca"
  20   => "icosa"
  else => none
}

fn polyhedron_name(faces: Int) -> Text {
  prefix = greek_prefix(faces) else return "{faces}-faced solid"
  "irregular {prefix}hedron"
}

fn polygon_name(sides: Int) -> Text {
  match sides {
    3 => "triangle"
    4 => "quadrilateral"
    else => if greek_prefix(sides) is some(prefix) { "{prefix}gon" } else { "{sides}-gon" }
  }
}

fn polygon_adjective(sides: Int) -> Text {
  if sides == 4 { polygon_name(sides) } else { "{polygon_name(sides)}al" }
}
