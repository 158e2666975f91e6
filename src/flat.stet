// Convex polygons on paper. Lengths are in millimeters, and y points up.
import vectors
import ./space { Vec3 }

pub type Point = vectors.Vec2<F64>

// Shapes that overlap by no more than this only touch, and the difference is rounding error.
const touching: F64 = 1e-6

pub fn point(x: F64, y: F64) -> Point { vectors.vec2(x, y) }

pub data Side { from: Point, to: Point }

pub fn Side.length(self) -> F64 { (@to - @from).length() }

// A sliver's side may be too short to have a direction, and then any will do.
pub fn Side.direction(self) -> Point { (@to - @from).normalize() else point(1, 0) }

pub fn Side.reversed(self) -> Side { Side { from: @to, to: @from } }

// Returns the point that's `along` from the side's start, and `left` into its shape.
pub fn Side.at(self, along: F64, left: F64) -> Point {
  @from + point(along, left).rotate(@direction())
}

// Returns the rectangle that's from `start` to `end` along the side, and `low` to `high` left of
// it.
pub fn Side.strip(self, start: F64, end: F64, low: F64, high: F64) -> Shape {
  Shape([@at(start, low), @at(end, low), @at(end, high), @at(start, high)])
}

// Returns a rectangle that goes `reach` beyond the side, all round.
pub fn Side.widened(self, reach: F64) -> Shape { @strip(-reach, @length() + reach, -reach, reach) }

// Returns true if each side has an end on either hand of the other.
pub fn Side.crosses(self, other: Side) -> Bool { @parts(other) and other.parts(self) }

fn Side.parts(self, other: Side) -> Bool {
  along = @to - @from
  along.cross(other.from - @from) * along.cross(other.to - @from) < 0
}

// Returns the side as a shape with no width, which overlaps whatever it enters.
pub fn Side.line(self) -> Shape { Shape([@from, @to]) }

// Returns distances along the side that are `step` apart, from its middle out to `margin` from its
// ends.
pub fn Side.stops(self, step: F64, margin: F64) -> List<F64> {
  middle = @length() / 2
  var stops: List<F64> = [middle], away = step
  while away <= middle - margin {
    stops.extend([middle - away, middle + away])
    away += step
  }

  stops
}

// The corners run counterclockwise. `low` and `high` are those of the box around them.
pub type Shape {
  pub readonly corners: List<Point>,
  pub readonly low: Point,
  pub readonly high: Point,
}

pub fn Shape.new(take corners: List<Point>) -> Shape {
  var low = corners[0], high = corners[0]
  for corner in corners { (low, high) = (low.min(corner), high.max(corner)) }
  Shape { corners, low, high }
}

// Lays a face flat, with the side up from which its corners run counterclockwise. This goes by
// lengths and angles from the first corner, because a sliver has no plane that can be measured.
pub fn Shape.of_face(corners: [Vec3]) -> Shape {
  spokes = corners.map(corner => corner - corners[0])
  var laid: List<Point> = [point(0, 0)], angle: F64 = 0
  for at in 1..spokes.size {
    (last, spoke) = (spokes[at - 1], spokes[at])
    if at > 1 { angle += last.cross(spoke).length().atan2(last.dot(spoke)) }
    laid.push(point(angle.cos(), angle.sin()).scale(spoke.length()))
  }

  Shape(laid)
}

pub fn Shape.side(self, at: Int) -> Side {
  Side { from: @corners[at], to: @corners[(at + 1) % @corners.size] }
}

pub fn Shape.sides(self) -> List<Side> { List.filled_by(@corners.size, at => @side(at)) }

pub fn Shape.area(self) -> F64 {
  var twice: F64 = 0
  for at in 2..@corners.size {
    twice += (@corners[at - 1] - @corners[0]).cross(@corners[at] - @corners[0])
  }

  twice / 2
}

// Turns the shape about the origin, by the angle of the unit vector `turn`, and then shifts it.
pub fn Shape.moved(self, turn: Point, shift: Point) -> Shape {
  Shape(@corners.map(corner => corner.rotate(turn) + shift))
}

// Moves the shape so that one of its sides lies on `target`, and runs the same way.
pub fn Shape.laid_on(self, side: Int, target: Side) -> Shape {
  (now, wanted) = (@side(side).direction(), target.direction())
  turn = point(now.dot(wanted), now.cross(wanted))
  @moved(turn, target.from - @corners[side].rotate(turn))
}

// Returns how far the shape goes in the direction of a unit vector.
pub fn Shape.reach(self, direction: Point) -> F64 {
  var most = -F64.infinity()
  for corner in @corners { most = max(most, corner.dot(direction)) }
  most
}

fn Shape.outward(self, side: Int) -> Point { @side(side).direction().perpendicular().scale(-1) }

pub fn Shape.outwards(self) -> List<Point> { List.filled_by(@corners.size, side => @outward(side)) }

// Returns the point of the shape's outline that's nearest to a spot.
pub fn Shape.nearest_to(self, spot: Point) -> Point {
  points = @sides().map(side => {
    side.at((spot - side.from).dot(side.direction()).clamp(0, side.length()), 0)
  })

  points.min_by(near => (near - spot).length()) else panic("a shape has sides")
}

pub fn Shape.contains(self, other: Shape) -> Bool {
  @outwards().all(direction => other.reach(direction) <= @reach(direction) + touching)
}

// Returns true if, going in this direction, the shape ends before the other begins.
fn Shape.comes_before(self, other: Shape, direction: Point) -> Bool {
  @reach(direction) + other.reach(direction.scale(-1)) <= touching
}

fn Shape.has_side_clear_of(self, other: Shape) -> Bool {
  for side in 0..@corners.size {
    if @comes_before(other, @outward(side)) { return true }
  }

  false
}

// Convex shapes are apart exactly if a side of one has all of the other beyond it.
pub fn Shape.overlaps(self, other: Shape) -> Bool {
  if @high.x <= other.low.x or other.high.x <= @low.x { return false }
  if @high.y <= other.low.y or other.high.y <= @low.y { return false }

  // A face may have a thousand sides, so the simpler shape's are tried first.
  if other.corners.size < @corners.size { return other.overlaps(self) }
  not @has_side_clear_of(other) and not other.has_side_clear_of(self)
}

// Returns directions in which the shape ends before the other begins, so a straight cut parts them.
pub fn Shape.ways_toward(self, other: Shape) -> List<Point> {
  (@outwards() + other.outwards().map(direction => direction.scale(-1))).filter(
    direction => @comes_before(other, direction)
  )
}

// Returns the part that goes no further than `limit` in this direction. There has to be some.
pub fn Shape.cut_off(self, direction: Point, limit: F64) -> Shape {
  var kept = List<Point>()
  for at in 0..@corners.size {
    side = @side(at)
    (from, to) = (side.from.dot(direction) - limit, side.to.dot(direction) - limit)
    if from <= touching { kept.push(side.from) }
    if min(from, to) < -touching and max(from, to) > touching {
      kept.push(side.from.mix(side.to, from / (from - to)))
    }
  }

  Shape(kept)
}
