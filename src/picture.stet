// Draws one frame as SVG: the shadow on the left, the slice on the right and the caption below.
import markup
import ./census { Caption }
import ./cube
import ./palette
import ./polytope { Polytope }
import ./pose { Pose }
import ./sketch { Line, Patch, Sketch, Spot }
import ./slice { Slice }
import ./strokes { Pixel }

pub data Frame { title: Text, number: Int, pose: Pose, slice: Slice, caption: Caption }

// Where a sketch goes on the page, with its scale in pixels for each radius of the solid.
data Panel { x: F64, y: F64, scale: F64 }

const shadow_panel = Panel { x: 305, y: 332, scale: 205 }
const slice_panel = Panel { x: 895, y: 332, scale: 228 }

const paper = "#fffdf9"

// The color of what's in our space, on the gauge and in the shadow.
const our_space_red = "#c8442f"

// Past this many corners, dots would only clutter a drawing.
const max_dots = 64

// Past this many edges, their ink could bury a band that was under them all.
const max_lines_over_band = 1200

// The length of a dash, and of the gap after it.
const dash: F64 = 5

pub fn draw(solid: Polytope, frame: Frame) -> Text {
  // No frame is drawn with another frame's slice or counts.
  proved require identical(frame.slice, slice.cut(solid, frame.pose))
  proved require frame.caption.census == census.of(frame.slice)

  // Nor is any called a cube unless it is one.
  proved require if frame.caption.is_cube { cube.is_cube(frame.slice) }

  cut = sketch.of_slice(solid, frame.pose, frame.slice)
  svg: Html = """
    <svg xmlns="http://www.w3.org/2000/svg" width="1200" height="760" viewBox="0 0 1200 760" font-family="Helvetica, Arial, sans-serif" fill="#1f2637" stroke-linejoin="round" stroke-linecap="round">
    <title>{frame.caption.line()}</title>
    <rect width="1200" height="760" fill="#f1ede4"/>
    <text x="24" y="39" font-size="22" font-weight="bold">{frame.title}</text>
    <text x="1176" y="39" font-size="15" text-anchor="end">{solid.summary()} · frame {frame.number}</text>
    {backdrop(shadow_panel, "SHADOW")}
    {backdrop(slice_panel, "SLICE")}
    <g id="shadow">{shadow(solid, frame.pose, cut)}</g>
    <g id="slice">{faces(slice_panel, cut.patches)}{wires(slice_panel, cut)}</g>
    {gauge(solid, frame.pose)}
    {swatches(solid, cut.patches)}
    <g id="caption" text-anchor="middle">{caption_lines(frame.caption)}</g>
    </svg>

    """
  svg.xml()
}

fn backdrop(panel: Panel, label: Str) -> Html {
  """
    <rect x="{panel.x - 281}" y="58" width="562" height="570" rx="14" fill="{paper}"/>
    <text x="{panel.x - 261}" y="86" font-size="13" letter-spacing="2" fill="#6b7183">{label}</text>
    """
}

// The slice is cast along with the solid, to show where in it the cut is. A point or a segment has
// no faces to cast, so its corner or edge is marked.
fn shadow(solid: Polytope, pose: Pose, cut: Sketch) -> Html {
  drawing = sketch.of_shadow(solid, pose)
  match cut.dots {
    [] => wires(shadow_panel, drawing)
    [_] => with_spot(drawing, slice.nearest_corner(solid, pose))
    [_, _] => with_band(drawing, slice.nearest_edge(solid, pose))
    else => {
      inset = Panel {
        ..shadow_panel,
        scale: shadow_panel.scale * sketch.magnification(-pose.position),
      }

      "<g opacity='0.6'>{faces(inset, cut.patches)}</g>{wires(shadow_panel, drawing)}"
    }
  }
}

// The spot goes on top, where no crowd of edges can bury it.
fn with_spot(drawing: Sketch, corner: Int) -> Html {
  (x, y) = shadow_panel.place(drawing.dots[corner])
  "{wires(shadow_panel, drawing)}<circle cx='{x}' cy='{y}' r='8' fill='{our_space_red}'/>"
}

fn with_band(take drawing: Sketch, edge: Int) -> Html {
  band = stripe(drawing.lines[edge], our_space_red, opacity: 0.4)
  if drawing.lines.size <= max_lines_over_band { return "{band}{wires(shadow_panel, drawing)}" }

  // The other edges go underneath, and are faded where the band crosses them.
  width = pen_width(drawing)
  own = drawing.lines.remove(edge)
  veil = stripe(own, paper, opacity: 0.8)
  "{paths(shadow_panel, drawing.lines, width)}{veil}{band}{paths(shadow_panel, [own], width)}"
}

fn stripe(line: Line, color: Str, opacity: F64) -> Html {
  ((x1, y1), (x2, y2)) = (shadow_panel.place(line.from), shadow_panel.place(line.to))
  "<line x1='{x1}' y1='{y1}' x2='{x2}' y2='{y2}' stroke='{color}' stroke-width='16' stroke-opacity='{opacity}'/>"
}

// Faces aren't shaded, so that each has exactly its cell's color.
fn faces(panel: Panel, patches: [Patch]) -> Html {
  var polygons = List<Html>()
  for patch in patches {
    if patch.is_hidden { continue }
    points = patch.outline.map(spot => panel.point(spot)).join(" ")
    polygons.push("<polygon points='{points}' fill='{palette.of_cell(patch.cell)}'/>\n")
  }

  Html.join(polygons)
}

// A crowded drawing gets a finer pen.
fn pen_width(drawing: Sketch) -> F64 {
  (12 / F64(max(drawing.lines.size, 30)).sqrt()).max_ignoring_nan(0.7)
}

fn wires(panel: Panel, drawing: Sketch) -> Html {
  width = pen_width(drawing)
  var dots = List<Html>()
  if drawing.dots.size <= max_dots {
    for dot in drawing.dots {
      (x, y) = panel.place(dot)
      dots.push("<circle cx='{x}' cy='{y}' r='{(width * 1.5).round_to(2)}'/>")
    }
  }

  "{paths(panel, drawing.lines, width)}\n{dots}"
}

fn paths(panel: Panel, lines: [Line], width: F64) -> Html {
  hidden = path(panel, lines.filter(line => line.is_hidden), join_below: 2 * dash)
  in_view = path(panel, lines.filter(line => not line.is_hidden), join_below: 0)
  """
    <path d="{hidden}" fill="none" stroke="#1f2637" stroke-width="{(width * 0.7).round_to(2)}" stroke-opacity="0.65" stroke-dasharray="{dash} {dash}"/>
    <path d="{in_view}" fill="none" stroke="#1f2637" stroke-width="{width.round_to(2)}"/>
    """
}

fn path(panel: Panel, lines: [Line], join_below: F64) -> Text {
  ends = lines.map(line => (panel.place(line.from), panel.place(line.to)))
  var commands = ""
  for stroke in strokes.join(ends, join_below) {
    for at, (x, y) in stroke { commands.add("{if at == 0 { "M" } else { "L" }}{x},{y}") }
  }

  commands
}

fn Panel.place(self, spot: Spot) -> Pixel {
  ((@x + spot.x * @scale).round_to(2), (@y - spot.y * @scale).round_to(2))
}

fn Panel.point(self, spot: Spot) -> Text {
  (x, y) = @place(spot)
  "{x},{y}"
}

// Shows the stretch of the w axis that the solid covers, with our space marked in the middle.
fn gauge(solid: Polytope, pose: Pose) -> Html {
  var low = F64.infinity(), high = -F64.infinity()
  for corner in solid.corners {
    w = pose.place(corner).w
    (low, high) = (min(low, w), max(high, w))
  }

  // The track runs from -2 to 2, and what's beyond is cut off.
  (left, right) = (305 + 130 * low.clamp(-2, 2), 305 + 130 * high.clamp(-2, 2))
  """
    <rect x="45" y="588" width="520" height="10" fill="#ece8df"/>
    <rect x="{left.round_to(2)}" y="588" width="{(right - left).round_to(2)}" height="10" fill="#8792ad"/>
    <rect x="304" y="582" width="2" height="22" fill="{our_space_red}"/>
    <g font-size="12" fill="#6b7183"><text x="45" y="617">−w</text><text x="305" y="617" text-anchor="middle">our space</text><text x="565" y="617" text-anchor="end">+w</text></g>
    """
}

// Gives each cell a fixed slot, which is filled while the cell has a face in the slice.
fn swatches(solid: Polytope, patches: [Patch]) -> Html {
  slot = 520 / F64(solid.cells.size)
  var filled = List<Html>()
  for patch in patches {
    x = (635 + slot * F64(patch.cell)).round_to(3)
    filled.push(
      "<rect x='{x}' y='585' width='{slot.round_to(3)}' height='16' fill='{palette.of_cell(patch.cell)}'/>"
    )
  }

  """
    <rect x="635" y="588" width="520" height="10" fill="#ece8df"/>{filled}
    <text x="895" y="617" font-size="12" fill="#6b7183" text-anchor="middle">the cells that give the slice its faces</text>
    """
}

fn caption_lines(caption: Caption) -> Html {
  census = caption.census
  name: Html = "<text x='600' y='674' font-size='34' font-weight='bold'>{caption.name()}</text>"
  if census.corners == 0 { return name }
  if not census.is_solid() {
    return "{name}<text x='600' y='706' font-size='19'>{census.totals()}</text>"
  }

  (corners, edges, faces) = (census.corners, census.edges, census.face_sides.size)
  face_types = census.face_list()
  size = min(19, 2200 / face_types.size)  // A long list shrinks to fit the page.
  """
    {name}
    <text x="600" y="706" font-size="{size}">{face_types}</text>
    <text x="600" y="736" font-size="17" fill="#565d70">{corners} corners − {edges} edges + {faces} faces = {corners - edges + faces}</text>
    """
}
