// What it takes for the numbers on a printed sheet to be read, and matched with their edges.
import vectors
import ./paper { Line, Number, Patch, Sheet, blur }

// A number is 0.45 mm from its own edge, and a heavy line covers half of that.
const clearance: F64 = 0.44

// Returns the heavy lines, and the edges that have a tab in place of one.
fn cut_edges(sheet: Sheet) -> List<Line> { sheet.heavy + sheet.tabs.map(tab => tab.sides()[0]) }

// No number is too small, or is touched by a cut or another number. If a fold or a pointer runs
// through it, that's hidden by a white backing, which hides nothing else.
pub fn expect_clear_numbers(sheet: Sheet) {
  edges = cut_edges(sheet)
  faint = sheet.thin + sheet.numbers.flat_map(number => number.pointer)
  paper.expect_apart(sheet.numbers.map(number => number.backing else number.box))
  for at, number in sheet.numbers {
    expect number.box.element.number("font-size") >= 0.8
    expect edges.filter(edge => number.box.is_within(clearance, edge)) == []
    for other in sheet.numbers[..at] {
      expect not other.box.sides().any(side => number.box.is_within(0.15, side))
    }

    if number.backing is some(backing) {
      expect backing.element.get("fill") == "white"
      expect number.box.corners.all(corner => backing.holds(corner))
      expect not edges.any(edge => backing.is_within(0.225, edge))
    } else {
      expect not faint.any(line => number.box.is_within(0.15, line))
    }
  }
}

// Returns true if the number is in the best kind of place that this edge of a face has for it. It
// has to be clear of cuts, so that all of it is on the same paper as its middle.
pub fn marks(sheet: Sheet, number: Number, face: Int, edge: Line) -> Bool {
  back = (edge.1, edge.0)
  if not number.stands_on(edge) and not number.stands_on(back) and not points_at(number, edge) {
    return false
  }

  (own, middle) = (sheet.faces[face], number.box.middle())
  piece = own.element.get("data-piece")
  if number.box.element.get("data-piece") != piece { return false }
  is_inside = number.box.corners.all(corner => own.holds(corner))
  if number.pointer.is_empty() and number.stands_on(edge) and is_inside { return true }
  if has_room(sheet, number, edge, [own]) { return false }

  faces = sheet.faces.filter(other => other.element.get("data-piece") == piece)
  tabs = sheet.tabs.filter(tab => paper.is_reverse(tab.sides()[0], edge))
  if number.pointer.is_empty() {
    return (if number.stands_on(edge) { faces } else { tabs }).any(patch => patch.holds(middle))
  }

  // If another cut is drawn on top of the edge, the faces beyond it may not be joined to this one.
  is_alone = paper.times_drawn(cut_edges(sheet), edge) == 1

  // On a tab, it would be taken for that tab's number.
  points_at(number, edge)
    and not sheet.tabs.any(tab => tab.holds(middle))
    and not sheet.thin.any(fold => number.box.is_within(clearance, fold))
    and not (is_alone and has_room(sheet, number, edge, faces))
    and not has_room(sheet, number, back, tabs)
}

// A pointer starts at its number, and comes straight in from outside to end well within the edge.
fn points_at(number: Number, edge: Line) -> Bool {
  [(tail, _), (elbow, tip)] = number.pointer else return false
  number.box.is_within(0.65, (tail, tail))
    and paper.distance(tip, edge) < blur
    and [edge.0, edge.1].all(end => paper.length((tip, end)) > 0.9)
    and paper.left_of(edge, elbow).is_near(-paper.length((elbow, tip)), 0.001)
}

// Returns true if the number, in 0.8 mm type, could stand on the edge and these patches with room
// to spare. It's tried every half millimeter.
fn has_room(sheet: Sheet, number: Number, edge: Line, patches: [Patch]) -> Bool {
  (length, width) = (paper.length(edge), F64(number.text.size) * 0.45 + 2)
  along = (edge.1 - edge.0).scale(1 / length)
  up = vectors.vec2(along.y, -along.x)
  others = sheet.numbers.filter(other => other != number).flat_map(other => other.box.sides())
  obstacles = (cut_edges(sheet) + others).filter(
    line => not paper.is_reverse(line, edge) and not paper.is_reverse((line.1, line.0), edge)
  )
  var start: F64 = 0
  while start + width < length {
    (left, right) = (edge.0 + along.scale(start), edge.0 + along.scale(start + width))
    corners: List<paper.Spot> = [left, right, right + up.scale(1.6), left + up.scale(1.6)]
    room = Patch { ..number.box, corners }
    if corners[2..].all(corner => patches.any(patch => patch.holds(corner)))
        and not obstacles.any(line => room.is_within(0.01, line)) {
      return true
    }

    start += 0.5
  }

  false
}
