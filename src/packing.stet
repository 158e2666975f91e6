// Arranges a net's pieces on sheets of paper.
import ./extent { Fit }
import ./flat { Point, Shape, point }
import ./unfold { Piece }

pub const sheet: Point = point(190, 250)

// The pieces go below the sheet's heading.
const area: Point = sheet - point(0, 14)

// What's kept clear on each side of a piece's faces, for its tabs, lines and numbers.
const margin: Point = point(6, 6)

// The most that a piece's faces can cover.
pub const room: Point = area - margin.scale(2)

pub data Placement { piece: Int, turn: Point, shift: Point }

// Returns where one of the piece's points is, from the sheet's lower left corner.
pub fn Placement.place(self, spot: Point) -> Point { spot.rotate(@turn) + @shift }

// Returns how a piece lies on its sheet, with up to `spare` more paper on each side than it needs.
pub fn fit_of(piece: Piece, spare: F64) -> Fit {
  tight = piece.extent.fit(room) else panic("a piece only grows while it fits")
  size = (tight.size + point(spare, spare).scale(2)).min(room)
  Fit { turn: tight.turn, low: tight.low - (size - tight.size).scale(0.5), size }
}

// Returns the paper that a piece has to itself, short of its very edge. This is where it is before
// the piece is placed, and its first side will be at the bottom.
pub fn plot(fit: Fit) -> Shape {
  border = margin - point(0.1, 0.1)
  (low, high) = (fit.low - border, fit.low + fit.size + border)
  upright = Shape([low, point(high.x, low.y), high, point(low.x, high.y)])
  upright.moved(point(fit.turn.x, -fit.turn.y), point(0, 0))
}

// A row of pieces that hang from `top`, and are `filled` wide so far.
data Row { sheet: Int, top: F64, height: F64, filled: F64 = 0 }

// Returns the pieces on each sheet. They're taken tallest first, so any earlier row is tall enough.
pub fn pack(pieces: [Fit]) -> List<List<Placement>> {
  fits = List.filled_by(pieces.size, piece => (piece, pieces[piece]))
  var sheets = List<List<Placement>>(), rows = List<Row>()
  for (piece, fit) in fits.sorted_by(((_, fit)) => -fit.size.y) {
    size = fit.size + margin.scale(2)
    at = rows.find_where(row => row.filled + size.x <= area.x) else rows.size
    if at == rows.size { rows.push(new_row(rows, sheets.size, size.y)) }

    edit row = rows[at]
    sheets.grow_to(row.sheet + 1, [])
    shift = point(row.filled, row.top - size.y) + margin - fit.low
    sheets[row.sheet].push(Placement { piece, turn: fit.turn, shift })
    row.filled += size.x
  }

  sheets
}

// The row goes on the first sheet that has room below its others, or else on a new one.
fn new_row(rows: [Row], sheet_count: Int, height: F64) -> Row {
  for index in 0..sheet_count {
    last = rows.last_where(row => row.sheet == index) else panic("a sheet has a row")
    top = last.top - last.height
    if height <= top { return Row { sheet: index, top, height } }
  }

  Row { sheet: sheet_count, top: area.y, height }
}
