// The places around a piece where a number could still go, upright on the sheet.
import ./flat { Point, Shape, Side }
import ./label { Label }

// A column and a row.
pub type Spot = (Int, Int)

// The spots are on a grid that rises from `base`. Each free one has the paper that it needs.
pub type Spots { base: Side, size: F64, pitch: F64, pub readonly free: Map<Spot, Shape> }

// Covers a plot with spots that are wide enough for any number up to `highest`.
pub fn Spots.new(plot: Shape, size: F64, highest: Int) -> Spots {
  var spots = Spots { base: plot.side(0), size, pitch: size * 2 / 3, free: Map() }
  widest = Int(10).pow("{highest}".size) - 1  // All nines, so it has a dot too.
  for spot in spots.around(plot, 0) {
    clearing = spots.label(widest, spot).clearing
    if plot.contains(clearing) { spots.free[spot] = clearing }
  }

  spots
}

pub fn Spots.label(self, number: Int, spot: Spot) -> Label {
  height = F64(spot.1) * @pitch
  row = Side { from: @base.at(0, height), to: @base.at(1, height) }
  Label(number, @size, row, F64(spot.0) * @pitch)
}

// Takes away the spots that a shape is in the way of.
pub fn Spots.block(edit self, shape: Shape) {
  for spot in @around(shape, 3 * @size) {
    if @free.get(spot) is some(clearing) and clearing.overlaps(shape) {
      _ = @free.swap_remove(spot)
    }
  }
}

// Returns the spots in an upright box that goes `reach` beyond the shape.
fn Spots.around(self, shape: Shape, reach: F64) -> List<Spot> {
  (left, right) = @span(shape, reach, @base.direction())
  (bottom, top) = @span(shape, reach, @base.direction().perpendicular())
  var spots = List<Spot>()
  for row in bottom..=top {
    for column in left..=right { spots.push((column, row)) }
  }

  spots
}

// Returns the first and the last line of the grid, going one way across that box.
fn Spots.span(self, shape: Shape, reach: F64, way: Point) -> (Int, Int) {
  origin = @base.from.dot(way)
  (first, last) = (-shape.reach(way.scale(-1)) - reach, shape.reach(way) + reach)
  (@line_at(first - origin), @line_at(last - origin))
}

fn Spots.line_at(self, distance: F64) -> Int {
  (distance / @pitch).round().to_int() else panic("it's on a sheet")
}
