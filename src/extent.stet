// How much paper a piece of a net takes, whichever way it's turned.
import ./flat { Point, Shape, point }

// One for each degree.
const directions: List<Point> = List.filled_by(360, degrees => {
  angle = F64(degrees).to_radians()
  point(angle.cos(), angle.sin())
})

// How far the piece goes in each of the directions.
pub type Extent { reaches: List<F64> }

pub fn Extent.new() -> Extent { Extent { reaches: List.filled(360, -F64.infinity()) } }

pub fn Extent.including(self, shape: Shape) -> Extent {
  Extent { reaches: List.filled_by(360, at => max(@reaches[at], shape.reach(directions[at]))) }
}

// After `turn`, the piece is in a box of this size, whose lower left corner is `low`.
pub data Fit { turn: Point, low: Point, size: Point }

// Returns the turn that puts the piece in the smallest box, of those that are no larger than
// `room`.
// A slanted piece is harder to rule and cut, so its box counts as a quarter larger.
pub fn Extent.fit(self, room: Point) -> Fit? {
  var best: Fit? = none, best_area = F64.infinity()
  for degrees in 0..180 {
    low = point(-@reaches[degrees + 180], -@reaches[(degrees + 270) % 360])
    size = point(@reaches[degrees], @reaches[degrees + 90]) - low
    area = size.x * size.y * if degrees % 90 == 0 { 1 } else { 1.25 }
    if size.x <= room.x and size.y <= room.y and area < best_area {
      best = Fit { turn: directions[(360 - degrees) % 360], low, size }
      best_area = area
    }
  }

  best
}

test "a long strip is turned until it fits, if it can" {
  room = point(100, 200)
  length = each(150.0, 210.0, 220.0)
  strip = Shape([point(0, 0), point(length, 0), point(length, 10), point(0, 10)])
  fit = Extent().including(strip).fit(room)
  expect (fit is none) == (length == 220)
  if fit is some(found) {
    laid = strip.moved(found.turn, found.low.scale(-1))
    expect laid.low.length() < 1e-9 and (laid.high - found.size).length() < 1e-9
    expect found.size.x <= room.x and found.size.y <= room.y
  }
}
