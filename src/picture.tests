import ./captions
import ./census { Census }
import ./optics { Scene }
import ./polytope { Edge }
import ./pose { Part, Plane }
import ./samples { FewHairs, FewTurns, Hair, after_hairs, after_turns, solid_named, two_polygons }
import ./sight { SeenFace, Sight, wireframe }
import ./solids { Solid }
import ./space { Vec3 }
import ./svg { Element, Point }

fn drawn(solid: Polytope, pose: Pose) -> Text {
  cut = slice.cut(solid, pose)
  draw(solid, Frame { title: "a solid", number: 1, pose, slice: cut, caption: Caption.of(cut) })
}

// Returns the number of dashed strokes in a panel, and of plain ones.
fn stroke_counts(page: [Element], id: Str) -> (Int, Int) {
  paths = svg.in_group(page, id, "path")
  dashed = paths.filter(path => path.get("stroke-dasharray") is not none)
  plain = paths.filter(path => path.get("stroke-dasharray") is none)
  (dashed.sum(path => path.runs().size), plain.sum(path => path.runs().size))
}

test "hidden edges are dashed, and the faces are counted" {
  page = svg.elements(drawn(Solid.regular(:tesseract).build(), Pose()))
  expect stroke_counts(page, "shadow") == (23, 9)
  expect stroke_counts(page, "slice") == (3, 9)
  expect svg.in_group(page, "caption", "text").map(text => text.text)
    == ["cube", "6 quadrilaterals", "8 corners − 12 edges + 6 faces = 2"]
}

test "the hidden rim of a round slice has gaps in it" {
  page = svg.elements(drawn(Solid.duoprism(300, 3).build(), Pose()))
  var inked = 0, blank = 0
  for path in svg.in_group(page, "slice", "path") {
    if path.get("stroke-dasharray") != "5 5" { continue }
    for run in path.runs() {
      var along: F64 = 0
      for at in 1..run.size {
        // The rim's edges are the short ones. This looks at the middle of each.
        length = svg.pixels_between(run[at - 1], run[at])
        if length < 5 {
          if (along + length / 2).floor_mod(10) < 5 { inked += 1 } else { blank += 1 }
        }

        along += length
      }
    }
  }

  expect blank > 50 and inked > 50
}

test "a solid that's far away draws no slice" {
  svg = drawn(Solid.regular(:five_cell).build(), Pose().moved_to(each(-2.2, 2.2, 1e308)))
  expect svg.contains(">nothing<") and not svg.contains("<polygon")
  expect not svg.contains("NaN") and not svg.contains("inf")
}

// Casts a ray at the page from the camera, and returns the cell whose wall it enters the solid by.
fn cell_seen_at(solid: Polytope, pose: Pose, spot: Spot) -> Int? {
  origin = sketch.page_right.scale(spot.x) + sketch.page_up.scale(spot.y)
  solid.cells.find_min_by(cell => {
    normal = pose.rotate(cell.normal)
    slope = normal.xyz().dot(sketch.toward_camera)
    room = cell.distance + pose.position * normal.w - normal.xyz().dot(origin)
    if slope > 0 { room / slope } else { F64.infinity() }
  })
}

// Returns the place in the slice's sketch that's drawn at the middle of a polygon.
fn spot_under(polygon: Element) -> Spot {
  (x, y) = polygon.middle()
  Spot { x: x - slice_panel.x, y: slice_panel.y - y }.scale(1 / slice_panel.scale)
}

test "in every frame, a face is painted in the color of the cell that's seen there" {
  solid = each(Solid.regular(:tesseract), Solid.regular(:twenty_four_cell), Solid.duopyramid(3, 5))
    .build()
  for step in 0..30 {
    angle = F64(step) * 7 + 3
    pose =
      Pose().turned(:xw, angle).turned(:yw, 2 * angle).turned(:zw, 20).moved_to(F64(step - 15) / 50)
    polygons = svg.in_group(svg.elements(drawn(solid, pose)), "slice", "polygon")
    expect polygons.size > 0
    for polygon in polygons {
      cell = cell_seen_at(solid, pose, spot_under(polygon)) else panic("a solid has cells")
      expect polygon.get("fill") == "{palette.of_cell(cell)}"
    }
  }
}

// A line's two ends in rising order, and whether it's dashed.
type Stroke = (Point, Point, Bool)

fn stroke(from: Point, to: Point, is_dashed: Bool) -> Stroke {
  (min(from, to), max(from, to), is_dashed)
}

// A stroke that's shorter than a dash and its gap doesn't look dashed. So no two of those may meet,
// or they could add up to a plain line.
fn expect_dashes_show(path: Element) {
  pattern = path.get("stroke-dasharray") else return
  period = pattern.words().map(word => word.to_float() else panic("it's a length")).sum()
  var ends = Set<Point>()
  for run in path.runs() {
    lengths = List.filled_by(run.size - 1, at => svg.pixels_between(run[at], run[at + 1]))
    if lengths.sum() > period - 0.05 { continue }
    expect not ends.has(run[0]) and not ends.has(run[run.size - 1])
    ends.extend([run[0], run[run.size - 1]])
  }
}

const red = "#c8442f"

fn is_red(element: Element) -> Bool { element.get("fill") == red or element.get("stroke") == red }

// The panel has each edge once, dashed if it's covered, and a dot on each corner unless
// they're too many.
fn expect_wires(page: [Element], id: Str, places: [Point], edges: [Edge], is_covered: [Bool]) {
  paths = svg.in_group(page, id, "path")
  expect paths.all(path => path.get("stroke") == "#1f2637" and path.number("stroke-width") > 0.4)
  strokes = paths.flat_map(
    path => path.lines()
      .map(((from, to)) => stroke(from, to, path.get("stroke-dasharray") is not none))
  )
  expected = List.filled_by(
    edges.size,
    at => stroke(places[edges[at].0], places[edges[at].1], is_covered[at]),
  )
  expect strokes.sorted() == expected.sorted()
  for path in paths { expect_dashes_show(path) }

  dots = svg.in_group(page, id, "circle").filter(dot => not is_red(dot)).map(dot => dot.center())
  expect dots.sorted() == if places.size <= 64 { places.sorted() } else { [] }
}

// A polygon's color and sides, which don't depend on where its outline starts or which way it runs.
fn painted(color: Text?, outline: [Point]) -> (Text, List<Stroke>) {
  sides =
    List.filled_by(outline.size, at => stroke(outline[at], outline[(at + 1) % outline.size], false))
  (color else "no color", sides.sorted())
}

// The panel has each face once, in its cell's color, and none is painted over the edges.
fn expect_faces(
  page: [Element],
  id: Str,
  seen: [SeenFace],
  opacity: Text?,
  place: fn(Vec3) -> Point,
) {
  polygons = svg.in_group(page, id, "polygon")
  expected = seen.map(face => painted("{palette.of_cell(face.cell)}", face.corners.map(place)))
  expect polygons.map(polygon => painted(polygon.get("fill"), polygon.outline())).sorted()
    == expected.sorted()
  expect polygons.all(polygon => polygon.get("opacity") == opacity)

  names = page.filter(element => element.get("id") == id).map(element => element.name)
  first_path = names.find("path") else panic("a panel has edges")
  expect not names[first_path..].has("polygon")
}

// If the slice is a point or a segment, the shadow has one mark, on the solid's corners that are in
// our space. Otherwise it has none. `places` has each corner's place in the shadow.
fn expect_mark(page: [Element], solid: Polytope, pose: Pose, cut: Slice, places: [Point]) {
  shadow = page.filter(element => element.get("id") == "shadow")
  is_touch = cut is :point(_) | :segment(_, _)
  expect shadow.count(element => is_red(element)) == if is_touch { 1 } else { 0 }
  expect not page.any(element => element.get("id") == "slice" and is_red(element))
  at = shadow.find_where(element => is_red(element)) else return
  (below, mark, above) = (shadow[..at], shadow[at], shadow[at + 1..])

  touching = List
    .filled_by(places.size, corner => corner)
    .filter(corner => pose.place(solid.corners[corner]).w.abs() <= 1e-12)
  if touching is [corner] {
    // A corner's dot has a radius of up to 3.3 pixels.
    expect mark.name == "circle" and mark.center() == places[corner] and mark.number("r") > 6.6
    expect above.is_empty()
    return
  }

  [from, to] = touching else panic("a segment has two ends")
  expect solid.edges.has((from, to))
  ends = [places[from], places[to]].sorted()
  expect mark.name == "line" and mark.ends().sorted() == ends
  expect mark.number("stroke-width") >= 10 and 0.2 < mark.number("stroke-opacity") <= 0.5

  // The edge itself is drawn over its band, and so are the others unless they could bury it.
  lines_over = above.filter(element => element.name == "path").flat_map(path => path.lines())
  expect lines_over.any(((a, b)) => [a, b].sorted() == ends)
  is_crowded = solid.edges.size > 1200
  expect lines_over.size == if is_crowded { 1 } else { solid.edges.size }

  // A veil under the band fades the crowd there.
  veils = below.filter(element => element.name == "line").map(veil => veil.ends().sorted())
  expect veils == if is_crowded { [ends] } else { [] }
}

// Returns the bars under the drawing on one half of the page. The first is the track.
fn bars(page: [Element], is_left: Bool) -> List<Element> {
  page.filter(
    bar => bar.name == "rect"
      and bar.get("y") is not none
      and bar.number("y") > 570
      and (bar.number("x") < 600) == is_left
  )
}

// Whether a bar covers this stretch of a track, where 0 is the track's left end and 1 its right.
fn spans(bar: Element, track: Element, from: F64, to: F64) -> Bool {
  (start, length) = (track.number("x"), track.number("width"))
  bar.number("x").is_near(start + length * from, 0.006)
    and bar.number("width").is_near(length * (to - from), 0.006)
}

// The track runs from -2 to 2, and the bar covers every w that the solid reaches there.
fn expect_gauge(page: [Element], solid: Polytope, pose: Pose) {
  [track, bar, mark] = bars(page, is_left: true) else panic("a gauge has three parts")
  shares =
    solid.corners.map(corner => (pose.place(corner).w / 4 + 0.5).clamp(0, 1)).sorted_by(w => w)
  expect spans(bar, track, shares[0], shares[shares.size - 1])
  expect bar.get("fill") != track.get("fill") and is_red(mark)

  (left, length) = (track.number("x"), track.number("width"))
  expect mark.number("x") + mark.number("width") / 2 == left + length / 2
  for (label, x) in [("−w", left), ("our space", left + length / 2), ("+w", left + length)] {
    expect page.any(element => element.text == label and element.number("x") == x)
  }
}

// Each cell that gives a face, even a hidden one, fills its own slot with its color.
fn expect_strip(page: [Element], solid: Polytope, cut: Slice) {
  cells: List<Int> = if cut is :solid(shell) | :polygon(shell) {
    shell.faces.map(face => face.cell).sorted()
  } else {
    []
  }

  strip = bars(page, is_left: false)
  (track, filled) = (strip[0], strip[1..].sorted_by(swatch => swatch.number("x")))
  expect filled.map(swatch => swatch.get("fill") else "")
    == cells.map(cell => "{palette.of_cell(cell)}")

  slots = F64(solid.cells.size)
  for at, cell in cells {
    expect spans(filled[at], track, F64(cell) / slots, F64(cell + 1) / slots)
  }
}

// The title and the lines under the panels give the counts of the slice that's drawn.
fn expect_caption(page: [Element], cut: Slice) {
  (corners, edges) = wireframe(cut)
  face_sides: List<Int> = match cut {
    :solid(shell) => shell.faces.map(face => Int(face.corners.size)).sorted()
    :polygon(_) => [corners.size]
    :nothing | :point(_) | :segment(_, _) => []
  }

  [title] = page.filter(element => element.name == "title") else panic("a frame has one title")
  expect captions.read_counts(title.text)
    == Census { corners: corners.size, edges: edges.size, face_sides }

  texts = svg.in_group(page, "caption", "text")
  expect texts.all(text => text.number("font-size") >= 10)
  lines = texts.map(text => text.text)
  if cut is not :solid(_) {
    expect lines.join(": ") == title.text
    return
  }

  [name, face_types, sum] = lines else panic("a solid's caption has three lines")
  expect name == title.text.cut(':').0
  expect captions.read_face_types(face_types) == face_sides
  expect sum == "{corners.size} corners − {edges.size} edges + {face_sides.size} faces = 2"
}

fn expect_true_frame(solid: Polytope, pose: Pose) {
  cut = slice.cut(solid, pose)
  (by_rays, by_walls) = (sight.by_rays(solid, pose, cut), sight.by_walls(solid, pose, cut))
  expect_frame(solid, pose, cut, by_rays)
  expect by_walls.shadow_covers == by_rays.shadow_covers
  expect by_walls.slice_covers == by_rays.slice_covers
  expect by_walls.faces.map(face => face.cell) == by_rays.faces.map(face => face.cell)
}

// For a pose that's too fine for rays.
fn expect_true_fine_frame(solid: Polytope, pose: Pose) {
  cut = slice.cut(solid, pose)
  expect_frame(solid, pose, cut, sight.by_walls(solid, pose, cut))
}

fn expect_frame(solid: Polytope, pose: Pose, cut: Slice, seen: Sight) {
  (page, scene) = (svg.elements(drawn(solid, pose)), Scene(solid, pose))
  places = solid.corners.map(corner => optics.on_shadow_panel(scene.shadow_of(pose.place(corner))))
  expect_wires(page, "shadow", places, solid.edges, seen.shadow_covers)

  (corners, edges) = wireframe(cut)
  expect_wires(page, "slice", corners.map(optics.on_slice_panel), edges, seen.slice_covers)

  expect_faces(page, "slice", seen.faces, opacity: none, optics.on_slice_panel)
  expect_faces(
    page,
    "shadow",
    seen.faces,
    opacity: "0.6",
    point => optics.on_shadow_panel(scene.shadow_of(optics.at_w(point, 0))),
  )

  expect_mark(page, solid, pose, cut, places)
  expect_gauge(page, solid, pose)
  expect_strip(page, solid, cut)
  expect_caption(page, cut)
}

test "a frame is right at every height where corners lie in our space" {
  solid = solid_named(each("5-cell", "tesseract", "16-cell", "24-cell", "3x5", "6x8", "4+7"))
  pose = Pose().aimed(solid, each(Part.all))
  heights = solid.corners.map(corner => pose.place(corner).w).sorted_by(w => w)
  for level in heights.chunks_by(w => (w * 1e6).round()) {
    expect_true_frame(solid, pose.moved_to(-level[0]))
  }
}

test "a frame is right as the solid leaves the gauge" {
  position = each(1.0, 1.5, 2.2, 2.9, 3.1, 50.0) * each(-1.0, 1.0)
  expect_true_frame(solid_named("5-cell"), Pose().moved_to(position))
}

test "a large solid's frame is right" {
  solid = solid_named(
    each("120-cell", "600-cell", "24x31", "19+26", "3x300", "300+3", "1000x3", "3+1000")
  )
  lopsided = Pose().turned(:xw, 17).turned(:yw, 29).turned(:zw, 41).turned(:xy, 11)
  expect_true_frame(
    solid,
    each(Pose(), lopsided.moved_to(-0.3), lopsided.turned(:yw, 100).moved_to(0.55)),
  )
}

// Checks the frames in which the solid first touches our space, and last does.
fn expect_true_touches(solid: Polytope, pose: Pose) {
  heights = solid.corners.map(corner => pose.rotate(corner).w).sorted_by(w => w)
  for w in [heights[0], heights[heights.size - 1]] { expect_true_frame(solid, pose.moved_to(-w)) }
}

test "a crowded solid's first and last touches are marked" {
  solid = solid_named(each("120-cell", "600-cell", "24x31", "40+41", "3x1000", "1000+3"))
  pose = Pose().aimed(solid, each(Part.corner, Part.edge)).turned(:xy, 25).turned(:yz, 40)
  expect_true_touches(solid, pose)
}

type Sides = Int where 3 <= it <= 12

test "a frame is right after any turns and travel" (
  p: Sides,
  q: Sides,
  is_prism: Bool,
  turns: FewTurns,
  position: i8,
) {
  solid = two_polygons(p, q, is_prism)
  pose = after_turns(Pose().moved_to(F64(position) / 120), turns, step_degrees: 7.5)
  expect_true_frame(solid, pose)
}

test "the first and last touches are marked after any aim and turns" (
  p: Sides,
  q: Sides,
  is_prism: Bool,
  part: Part,
  turns: FewTurns,
) {
  solid = two_polygons(p, q, is_prism)
  pose = after_turns(Pose().aimed(solid, part), turns, step_degrees: 7.5)
  expect_true_touches(solid, pose)
}

test "a cell that's a hair from level still shows its face" {
  (solid, pose) = (solid_named("tesseract"), Pose().turned(:xw, 0.00001).moved_to(0.5))
  page = svg.elements(drawn(solid, pose))
  expect svg.in_group(page, "slice", "polygon").size == 3
  expect_true_fine_frame(solid, pose)
}

test "a frame is right when corners are only a hair away" (
  p: Sides,
  q: Sides,
  is_prism: Bool,
  part: Part,
  turns: FewHairs,
  corner: u8,
  miss: Hair,
) {
  solid = two_polygons(p, q, is_prism)
  pose = after_hairs(Pose().aimed(solid, part), turns)
  arrival = -pose.rotate(solid.corners[Int(corner) % solid.corners.size]).w
  for gap in [0, miss.size()] { expect_true_fine_frame(solid, pose.moved_to(arrival + gap)) }
}

// Tilts the solid by hairs of every size, in these proportions, and checks it at the corners that
// arrive first and last, and a hair inside them.
fn expect_true_when_tilted(solid: Polytope, part: Part, xw: F64, yw: F64, zw: F64) {
  for digits in [3, 5, 7, 9, 10, 11] {
    hair = F64(10).powi(-digits)
    pose =
      Pose().aimed(solid, part).turned(:xw, xw * hair).turned(:yw, yw * hair).turned(:zw, zw * hair)
    heights = solid.corners.map(corner => pose.rotate(corner).w).sorted_by(w => w)
    (low, high) = (heights[0], heights[heights.size - 1])
    for w in [low, low + hair / 100, high - hair / 100, high] {
      expect_true_fine_frame(solid, pose.moved_to(-w))
    }
  }
}

test "a frame is right when the solid is tilted by a hair, in any direction" {
  solid = solid_named(each("5-cell", "tesseract", "16-cell", "24-cell"))
  (xw, yw, zw) = (each(-3.0, 0.0, 3.0), each(0.0, 7.0), each(0.0, -1.0))
  expect_true_when_tilted(solid, each(Part.all), xw, yw, zw)
}

test "a large solid's frame is right when it's tilted by a hair" {
  set_time_limit(120s)
  solid = solid_named(each("120-cell", "600-cell", "3x300", "300+3"))
  expect_true_when_tilted(solid, each(Part.all), xw: 3, yw: 7, zw: 1)
}

// Returns an angle between these two at which `look` changes, to within rounding error.
fn find_change<T: Equal>(from: F64, to: F64, look: fn(F64) -> T) -> F64 {
  var low = from, high = to
  start = look(from)
  for _ in 0..50 {
    middle = (low + high) / 2
    if look(middle) == start { low = middle } else { high = middle }
  }

  low
}

// An edge comes into view as a face turns edge on to the camera, or a cell to the light.
test "a frame is right a hair before and after an edge comes into view" {
  solid = solid_named(each("5-cell", "tesseract", "3+4"))
  plane = each(Plane.xz, Plane.yw)
  lopsided = Pose().turned(:xw, 17).turned(:yw, 29).turned(:zw, 41).moved_to(0.1)
  var changes = 0
  for degrees in 0..360 by 10 {
    (from, to) = (F64(degrees), F64(degrees + 10))
    if edges_seen(solid, lopsided.turned(plane, from))
        == edges_seen(solid, lopsided.turned(plane, to)) {
      continue
    }

    changes += 1
    angle = find_change(from, to, at => edges_seen(solid, lopsided.turned(plane, at)))
    for hair in [1e-5, -1e-5, 1e-10, -1e-10] {
      expect_true_fine_frame(solid, lopsided.turned(plane, angle + hair))
    }
  }

  expect changes >= 8
}

fn edges_seen(solid: Polytope, pose: Pose) -> (List<Bool>, List<Bool>) {
  seen = sight.by_walls(solid, pose, slice.cut(solid, pose))
  (seen.shadow_covers, seen.slice_covers)
}
