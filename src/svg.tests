// Reads back the SVG that a frame is drawn in, for tests.

// `attributes` includes those that the element gets from the groups around it.
pub data Element { name: Text, attributes: Map<Text, Text>, text: Text }

// A place on the page, in hundredths of a pixel.
pub type Point = (Int, Int)

// Returns the elements in the order they're painted.
pub fn elements(svg: Str) -> List<Element> {
  var found = List<Element>(), open = List<Element>()
  for piece in svg.split('<').list()[1..] {
    (tag, some(text)) = piece.cut('>') else panic("a tag isn't closed")
    if tag.strip_prefix("/") is some(name) {
      expect open.pop()?.name == name
      continue
    }

    (name, rest) = tag.trim_suffix("/").cut(' ')
    var attributes = open.last()?.attributes else Map()
    for pair in (rest else "").replace("'", "\"").split('"').list().chunks(2) {
      if pair is [key, value] { attributes[key.trim().trim_suffix("=")] = value }
    }

    element = Element { name, attributes, text }
    found.push(element)
    if not tag.ends_with("/") { open.push(element) }
  }

  expect open.is_empty()
  found
}

// Returns the elements of one kind that are in the group with this id.
pub fn in_group(elements: [Element], id: Str, name: Str) -> List<Element> {
  elements.filter(element => element.name == name and element.get("id") == id)
}

pub fn Element.get(self, key: Str) -> Text? { @attributes.get(key) }

pub fn Element.number(self, key: Str) -> F64 { number(@get(key) else panic("there's no {key}")) }

// Returns the points of each stroke that a path draws without lifting the pen. A dash pattern
// starts afresh in each.
pub fn Element.runs(self) -> List<List<Point>> {
  moves = @get("d") else panic("a path has lines")
  moves.split('M').list()[1..].map(run => run.split('L').map(point => read_point(point)))
}

// Returns the two ends of each of a path's lines.
pub fn Element.lines(self) -> List<(Point, Point)> {
  @runs().flat_map(run => {
    expect run.size >= 2
    List.filled_by(run.size - 1, at => (run[at], run[at + 1]))
  })
}

pub fn pixels_between(a: Point, b: Point) -> F64 { F64(a.0 - b.0).hypot(F64(a.1 - b.1)) / 100 }

pub fn Element.outline(self) -> List<Point> {
  (@get("points") else panic("a polygon has points")).words().map(word => read_point(word))
}

// Returns the average of a polygon's corners, in pixels.
pub fn Element.middle(self) -> (F64, F64) {
  corners = @outline()
  (x, y) = (corners.sum(corner => corner.0), corners.sum(corner => corner.1))
  (F64(x) / F64(100 * corners.size), F64(y) / F64(100 * corners.size))
}

pub fn Element.center(self) -> Point { point(@number("cx"), @number("cy")) }

pub fn Element.ends(self) -> List<Point> {
  [point(@number("x1"), @number("y1")), point(@number("x2"), @number("y2"))]
}

pub fn point(x: F64, y: F64) -> Point { (hundredths(x), hundredths(y)) }

fn hundredths(pixels: F64) -> Int {
  (pixels * 100).round().to_int() else panic("it's on the page")
}

fn read_point(text: Str) -> Point {
  (x, some(y)) = text.cut(',') else panic("a point has two numbers")
  point(number(x), number(y))
}

fn number(text: Str) -> F64 { text.to_float() else panic("{text} isn't a number") }
