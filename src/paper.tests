// Reads back the sheets of a page of nets, for tests. This shares no geometry with the program.
import vectors
import ./svg { Element }

// A place on a sheet in millimeters, with y pointing down.
pub type Spot = vectors.Vec2<F64>
pub type Line = (Spot, Spot)

// Places are printed to four decimals, so those that should be the same are this close.
pub const blur: F64 = 3e-4

pub data Patch { element: Element, corners: List<Spot> }

// `box` is around the digits and any dot, and its first side is their baseline. A pointer's lines
// run from the number, and a backing is painted just before it.
pub data Number {
  text: Text,
  box: Patch,
  has_dot: Bool,
  pointer: List<Line> = [],
  backing: Patch? = none,
}

pub data Sheet {
  root: Element,
  words: Text,
  ruler: List<Line>,
  faces: List<Patch>,
  tabs: List<Patch>,
  numbers: List<Number>,
  thin: List<Line>,
  heavy: List<Line>,
}

pub fn sheets(page: Str) -> List<Sheet> {
  page.split_text("<svg ").list()[1..].map(rest => {
    elements = svg.elements("<svg {rest.cut_text("</svg>").0}</svg>")
    for element in elements {
      expect (element.get("stroke-dasharray") is not none) == (element.get("class") == "pointer")
    }

    (ruler, paths) =
      (of_class(elements, "ruler"), elements.filter(e => e.get("data-piece") is not none))
    strokes = paths.filter(element => element.name == "path")
    Sheet {
      root: elements[0],
      words: elements.filter(element => element.name == "text").map(text => text.text).join("|"),
      ruler: lines(ruler),
      faces: patches(elements, "face"),
      tabs: patches(elements, "tab"),
      numbers: numbers(elements),
      thin: lines(strokes.filter(path => path.number("stroke-width") < 0.2)),
      heavy: lines(strokes.filter(path => path.number("stroke-width") > 0.4)),
    }
  })
}

fn of_class(elements: [Element], class: Str) -> List<Element> {
  elements.filter(element => element.get("class") == class)
}

fn patches(elements: [Element], class: Str) -> List<Patch> {
  of_class(elements, class).map(element => {
    points = element.get("points") else panic("a polygon has points")
    Patch { element, corners: points.words().map(word => spot(word)) }
  })
}

const blue = "#0033cc"

// The blue numbers have the pointers, in the same order.
fn numbers(elements: [Element]) -> List<Number> {
  var found = List<Number>(), pointers = Deque<List<Line>>(), backing: Patch? = none
  for at, element in elements {
    class = element.get("class")
    if class == "pointer" { pointers.push_back(pointer(element, elements[at + 1])) }
    if class == "backing" { backing = patches([element], "backing")[0] }
    if class != "number" or element.name != "text" { continue }

    var next = Number { ..number(element, elements.get(at + 1)), backing: backing.take() }
    if element.get("fill") == blue { next.pointer = pointers.pop_front() else panic("it has one") }
    found.push(next)
  }

  expect pointers.is_empty()
  found
}

// A pointer is a row of dots with an arrowhead, so it's neither a cut nor a fold, even in gray.
fn pointer(shaft: Element, head: Element) -> List<Line> {
  [leader, last] = lines([shaft]) else panic("a pointer has one elbow")
  [arrow] = patches([head], "arrow") else panic("a pointer has a head")
  expect shaft.get("stroke") == blue and shaft.get("stroke-dasharray") == "0.01 0.45"
  expect head.get("fill") == blue and arrow.area() > 0.2
  expect leader.1 == last.0 and arrow.corners[0] == last.1
  expect distance(arrow.corners[1].mix(arrow.corners[2], 0.5), last) < blur
  [leader, last]
}

fn number(element: Element, next: read Element?) -> Number {
  turn = element.get("transform") else panic("a number is turned")
  [degrees, x, y] = turn.trim_prefix("rotate(")
      .trim_suffix(")")
      .words()
      .filter_map(n => n.to_float())
    else panic("it's turned about a point")
  expect x == element.number("x") and y == element.number("y")
  expect element.get("text-anchor") == "middle"

  size = element.number("font-size")
  (foot, along) =
    (vectors.vec2(x, y), vectors.vec2(degrees.to_radians().cos(), degrees.to_radians().sin()))
  right = along.scale(F64(element.text.size) * 0.556 * size / 2)
  up = vectors.vec2(along.y, -along.x).scale(0.716 * size)
  var end = foot + right, has_dot = false
  if next is some(dot) and dot.name == "circle" {
    // It sits on the baseline, just after the digits, and is large enough to print.
    (center, radius) = (vectors.vec2(dot.number("cx"), dot.number("cy")), dot.number("r"))
    past = (center - end).dot(along)
    expect radius > 0.1 and radius < past < 2 * radius
    expect left_of((foot, end), center).is_near(radius, 0.005)
    (end, has_dot) = (end + along.scale(past + radius), true)
  }

  corners: List<Spot> = [foot - right, end, end + up, foot - right + up]
  Number { text: element.text, box: Patch { element, corners }, has_dot }
}

// Returns true if the number is upright on the line, just above it and between its ends.
pub fn Number.stands_on(self, line: Line) -> Bool {
  (start, end) = @box.sides()[0]
  along = line.1 - line.0
  [start, end].all(spot => left_of(line, spot).is_near(0.45, 0.005))
    and (end - start).dot(along) > 0
    and [start, end].all(spot => 0 < (spot - line.0).dot(along) < along.length_squared())
}

fn lines(paths: [Element]) -> List<Line> {
  paths.flat_map(path => {
    moves = path.get("d") else panic("a path has lines")
    moves.split('M').list()[1..].map(line => {
      (from, some(to)) = line.cut('L') else panic("a line has two ends")
      (spot(from), spot(to))
    })
  })
}

fn spot(text: Str) -> Spot {
  [x, y] =
    text.split(',').filter_map(number => number.to_float()) else panic("{text} isn't a place")
  vectors.vec2(x, y)
}

pub fn Patch.sides(self) -> List<Line> {
  List.filled_by(@corners.size, at => (@corners[at], @corners[(at + 1) % @corners.size]))
}

// This is positive if the corners run counterclockwise, to someone who's looking at the sheet.
pub fn Patch.area(self) -> F64 { @sides().map(((from, to)) => to.cross(from)).sum() / 2 }

pub fn length(line: Line) -> F64 { (line.1 - line.0).length() }

pub fn is_reverse(a: Line, b: Line) -> Bool {
  (a.0 - b.1).length() < blur and (a.1 - b.0).length() < blur
}

// Returns how many of the lines are drawn here, in either direction.
pub fn times_drawn(lines: [Line], line: Line) -> Int {
  lines.count(drawn => is_reverse(drawn, line) or is_reverse((drawn.1, drawn.0), line))
}

// Returns how far a spot is to the left of a line, to someone who's looking at the sheet.
pub fn left_of(line: Line, spot: Spot) -> F64 {
  (spot - line.0).cross(line.1 - line.0) / length(line)
}

// Returns true if some of `line` is inside the patch, by more than the blur.
fn Patch.is_entered_by(self, line: Line) -> Bool {
  var enters: F64 = 0, leaves: F64 = 1
  for side in @sides() {
    if length(side) == 0 { continue }
    (from, to) = (left_of(side, line.0) - 3 * blur, left_of(side, line.1) - 3 * blur)
    if from <= 0 and to <= 0 { return false }
    if from < 0 { enters = max(enters, from / (from - to)) }
    if to < 0 { leaves = min(leaves, from / (from - to)) }
  }

  enters < leaves
}

pub fn Patch.holds(self, spot: Spot) -> Bool {
  @area() > 0 and @sides().all(side => length(side) < 0.01 or left_of(side, spot) > -blur)
}

pub fn Patch.middle(self) -> Spot { @corners[0].mix(@corners[2], 0.5) }

pub fn distance(spot: Spot, line: Line) -> F64 {
  along = line.1 - line.0
  part = if length(line) == 0 { 0 } else { (spot - line.0).dot(along) / along.length_squared() }
  (spot - line.0.mix(line.1, part.clamp(0, 1))).length()
}

// Returns true if some of `line` is in the patch, or less than `reach` from it.
pub fn Patch.is_within(self, reach: F64, line: Line) -> Bool {
  var low = @corners[0], high = @corners[0]
  for corner in @corners { (low, high) = (low.min(corner), high.max(corner)) }
  apart = (low - line.0.max(line.1)).max(line.0.min(line.1) - high)
  if apart.x > reach or apart.y > reach { return false }

  @is_entered_by(line) or @sides().any(side => {
    [distance(side.0, line), distance(line.0, side), distance(line.1, side)].any(gap => gap < reach)
  })
}

// No side or diagonal of one patch may pass through another.
pub fn expect_apart(all: [Patch]) {
  boxes = all.map(patch => {
    var low = patch.corners[0], high = patch.corners[0]
    for corner in patch.corners { (low, high) = (low.min(corner), high.max(corner)) }
    (low, high)
  })

  for a, patch in all {
    middle = patch.corners[1].mix(patch.corners[2], 0.5)
    probes = patch.sides() + [(patch.corners[0], middle)]
    for b, other in all {
      shared = boxes[a].1.min(boxes[b].1) - boxes[a].0.max(boxes[b].0)
      if a == b or shared.x < 0 or shared.y < 0 or other.area() < blur { continue }
      expect not probes.any(probe => other.is_entered_by(probe))
    }
  }
}
