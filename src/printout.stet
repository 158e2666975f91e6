// Draws nets as SVG sheets, in a web page that prints them at true size.
import markup
import ./flat { Point, Shape, Side }
import ./label { Dot, Label, Pointer }
import ./layout { Cutout, Layout }
import ./measure { Radius }
import ./packing { Placement }
import ./palette
import ./shell { Shell }
import ./surface { Half }

// A frame's slice, and the name of its shape.
pub data Model { frame: Int, name: Text, shell: Shell }

// No paper size is set, since a sheet fits inside these margins on both A4 and US Letter.
const style: Html = embed "printout.html"

const pointer_color = "#0033cc"

pub fn page(title: Str, models: [Model], radius: Radius) -> Text {
  html: Html = """
    <!doctype html>
    <html lang="en">
    <meta charset="utf-8">
    <title>Nets of the {title}</title>
    {style}
    {models.flat_map(model => sheets(title, model, radius))}
    </html>

    """
  html.into_text()
}

fn sheets(title: Str, model: Model, radius: Radius) -> List<Html> {
  Layout { cutouts, sheets: packed } = Layout(model.shell, radius)
  (width, height) = (packing.sheet.x, packing.sheet.y)
  var drawn = List<Html>()
  for index, placements in packed {
    pieces = placements.map(at => piece(model.shell, cutouts[at.piece], at))
    has_pointers =
      placements.any(at => cutouts[at.piece].labels.any(label => label.pointer is not none))
    reminder: Html = if has_pointers {
      "<text class='reminder' x='189' y='8.2' font-size='2.6' text-anchor='end' fill='{pointer_color}'>First copy each blue number onto the back of its piece, where its dotted arrow points.</text>\n"
    } else {
      ""
    }

    drawn.push("""
      <svg xmlns="http://www.w3.org/2000/svg" width="{width}mm" height="{height}mm" viewBox="0 0 {width} {height}" font-family="Helvetica, Arial, sans-serif" stroke-linejoin="round" stroke-linecap="round">
      <text x="1" y="5" font-size="4" font-weight="bold">{title} · frame {model.frame} · {model.name}</text>
      <text x="189" y="5" font-size="3" text-anchor="end">sheet {index + 1} of {packed.size}</text>
      <path class="ruler" d="M1,11L51,11M1,8L1,11M11,9.5L11,11M21,9.5L21,11M31,9.5L31,11M41,9.5L41,11M51,8L51,11" fill="none" stroke="black" stroke-width="0.2"/>
      <text x="53" y="11" font-size="3">50 mm</text>
      <text x="189" y="11" font-size="2.6" text-anchor="end">Cut the heavy lines, and fold the thin ones with the print outside. Glue each tab behind its number.</text>
      {reminder}{pieces}</svg>

      """)
  }

  drawn
}

fn piece(shell: Shell, cutout: Cutout, placement: Placement) -> Html {
  var fills = List<Html>()
  for face, shape in cutout.piece.faces {
    cell = shell.faces[face].cell
    fills.push(
      "<polygon class='face' data-cell='{cell}' points='{points(placement, shape)}' fill='{palette.of_cell(cell)}'/>\n"
    )

    for side in 0..shape.corners.size {
      tab = cutout.piece.tabs.get(Half { face, side }) else continue
      fills.push("<polygon class='tab' points='{points(placement, tab)}' fill='#eeeeee'/>\n")
    }
  }

  // The pointers go under all of the numbers, whose backings hide any that pass behind them.
  arrows = cutout.labels.filter_map(label => arrow(placement, try label.pointer))
  """
    <g data-piece="{placement.piece + 1}">
    {fills}<path class="fold" d="{path(placement, cutout.outline.folds())}" fill="none" stroke="black" stroke-width="0.12"/>
    <path class="cut" d="{path(placement, cutout.outline.cuts())}" fill="none" stroke="black" stroke-width="0.45"/>
    {arrows}<g class="number" text-anchor="middle">{cutout.labels.map(label => number(placement, label))}</g>
    </g>

    """
}

fn number(placement: Placement, label: Label) -> Html {
  (x, y) = on_sheet(placement, label.foot)
  direction = label.direction.rotate(placement.turn)
  degrees = (-direction.y).atan2(direction.x).to_degrees().round_to(2)
  after: Html = label.dot.map(spot => dot(placement, spot)) else ""
  digits: Html = "<text x='{x}' y='{y}' font-size='{label.size}' transform='rotate({degrees} {x} {y})'>{label.number}</text>{after}\n"
  backing: Html = if label.needs_backing {
    "<polygon class='backing' points='{points(placement, label.box)}' fill='white'/>\n"
  } else {
    ""
  }

  if label.pointer is none { return "{backing}{digits}" }
  "{backing}<g fill='{pointer_color}'>{digits}</g>\n"
}

fn dot(placement: Placement, spot: Dot) -> Html {
  (x, y) = on_sheet(placement, spot.center)
  "<circle cx='{x}' cy='{y}' r='{spot.radius.round_to(4)}'/>"
}

// It's dotted and has a head, so even a gray printer can't make it look like a cut or a fold.
fn arrow(placement: Placement, pointer: Pointer) -> Html {
  back = Side { from: pointer.tip, to: pointer.elbow }
  head = Shape([pointer.tip, back.at(1, -0.3), back.at(1, 0.3)])
  """
    <path class="pointer" d="{path(placement, pointer.sides())}" fill="none" stroke="{pointer_color}" stroke-width="0.25" stroke-dasharray="0.01 0.45"/>
    <polygon class="arrow" points="{points(placement, head)}" fill="{pointer_color}"/>

    """
}

fn points(placement: Placement, shape: Shape) -> Text {
  shape.corners.map(corner => coordinates(placement, corner)).join(" ")
}

fn path(placement: Placement, sides: [Side]) -> Text {
  sides
    .map(side => "M{coordinates(placement, side.from)}L{coordinates(placement, side.to)}")
    .join("")
}

// SVG measures down from the top of the sheet.
fn on_sheet(placement: Placement, spot: Point) -> (F64, F64) {
  placed = placement.place(spot)
  (placed.x.round_to(4), (packing.sheet.y - placed.y).round_to(4))
}

fn coordinates(placement: Placement, spot: Point) -> Text {
  (x, y) = on_sheet(placement, spot)
  "{x},{y}"
}
