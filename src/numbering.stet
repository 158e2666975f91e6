// Numbers the edges that are cut apart, and stands each number on both halves of its edge. Those
// that have no room there are left for pointers.stet.
import ./flat { Shape, Side }
import ./label { Label }
import ./lettering { Ground, smallest }
import ./outline { Line }
import ./surface { Half, Surface }
import ./unfold { Net, Piece }

// Two orders to try the places on an edge in. A place is a fraction of the way along it. If a
// face's numbers all keep to the second order, they make a pinwheel, which leaves them more room.
const orders: [[F64; 7]; 2] = [
  [0.5, 0.38, 0.62, 0.26, 0.74, 0.14, 0.86],
  [0.38, 0.26, 0.5, 0.14, 0.62, 0.74, 0.86],
]

// Returns the number at each half that has one. An edge has a number if it has a tab.
pub fn number_edges(surface: Surface, net: Net) -> Map<Half, Int> {
  var numbers = Map<Half, Int>()
  for index, half in net.pieces.flat_map(piece => piece.tabs.keys()) {
    numbers[half] = index + 1
    numbers[surface.twin(half)] = index + 1
  }

  numbers
}

// What a number has to mark: a half, and where it and its face lie on the paper.
pub data Target { number: Int, half: Half, side: Side, face: Shape }

// The numbers that have places so far, and those that don't.
pub data Arrangement { labels: List<Label> = [], left_out: List<Target> }

// Stands as many of a piece's numbers on their edges as it can. They all get a try at one kind of
// place before any goes on to the next, so that none loses its own face to another that has spilled
// over.
pub fn stand_on_edges(
  surface: Surface,
  piece: Piece,
  numbers: Map<Half, Int>,
  borders: [Line],
) -> Arrangement {
  walls = borders.map(border => border.side.line())
  var labels = List<Label>(), waiting = List<Target>()
  for face, shape in piece.faces {
    targets = surface.halves_of(face).filter_map(half => {
      Target { number: try numbers.get(half), half, side: shape.side(half.side), face: shape }
    })

    if targets.is_empty() { continue }
    best = fill_face(targets, walls)
    labels.extend(best.labels)
    waiting.extend(best.left_out)
  }

  for (ground, size) in lettering.outside_face {
    for target in replace(edit waiting, []) {
      match stand_outside(target, ground, size, piece, borders, labels) {
        some(found) => labels.push(found)
        none => waiting.push(target)
      }
    }
  }

  Arrangement { labels, left_out: waiting }
}

// Puts as many of a face's numbers inside it as it can, and as large as it can.
fn fill_face(targets: [Target], walls: [Shape]) -> Arrangement {
  empty = Arrangement { left_out: targets }
  tries =
    lettering.in_face.flat_map(size => orders.map(places => empty.spaced(size, places, walls)))
  var best = tries.min_by(tried => tried.left_out.size) else panic("there are sizes")
  for size in lettering.squeezed { best = best.squeezed(size, walls) }

  // One that's still left out may fit if the others shrink too.
  for places in orders {
    if best.left_out.is_empty() { break }
    shrunk = empty.spaced(smallest, places, walls).squeezed(smallest, walls)
    if shrunk.left_out.size < best.left_out.size { best = shrunk }
  }

  best
}

fn Arrangement.spaced(take self, size: F64, places: [F64], walls: [Shape]) -> Arrangement {
  @filled(size, walls, side => places.map(place => place * side.length()))
}

fn Arrangement.squeezed(take self, size: F64, walls: [Shape]) -> Arrangement {
  @filled(size, walls, side => all_along(side))
}

// Adds each number that was left out, if it fits at this size at one of its edge's stops.
fn Arrangement.filled(
  take self,
  size: F64,
  walls: [Shape],
  stops: fn(Side) -> List<F64>,
) -> Arrangement {
  var done = Arrangement { labels: @labels, left_out: [] }
  for target in @left_out {
    room = Room { side: target.side, inside: target.face, walls }
    match room.first_clear(target.number, size, stops(target.side), done.labels) {
      some(found) => done.labels.push(found)
      none => done.left_out.push(target)
    }
  }

  done
}

fn all_along(side: Side) -> List<F64> { side.stops(0.2, 0) }

// Stands a number on its edge but outside its face, as near the middle as this ground has room.
fn stand_outside(
  target: Target,
  ground: Ground,
  size: F64,
  piece: Piece,
  borders: [Line],
  others: [Label],
) -> Label? {
  around = target.side.widened(3 * size)
  near = borders.filter(border => border.side.line().overlaps(around))
  stops = all_along(target.side)
  match ground {
    :tab => {
      tab = try piece.tabs.get(target.half)
      walls = near.map(border => border.side.line())
      Room { side: tab.side(0), inside: tab, walls }.first_clear(target.number, size, stops, others)
    }
    :neighbors => {
      // If no other border enters the clearing, it's all on this piece's faces. They're widened,
      // since the far side of a sliver can be within rounding error of the edge.
      walls =
        near.filter(border => border.half != target.half).map(border => border.side.widened(0.001))
      room = Room { side: target.side, inside: none, walls }
      found = try room.first_clear(target.number, size, stops, others)
      Label { ..found, needs_backing: true }
    }
  }
}

// Where a number may go: standing on `side`, inside any shape that's given, and clear of the walls.
data Room { side: Side, inside: read Shape?, walls: [Shape] }

// Stands a number at the first stop where it fits the room, and no other number is in its way.
fn Room.first_clear(self, number: Int, size: F64, stops: [F64], others: [Label]) -> Label? {
  above = @side.strip(0, @side.length(), 0, 2 * size)
  for along in stops {
    choice = Label(number, size, @side, along)
    if not above.contains(choice.box) { continue }  // It could be taken for the next edge's.
    if @inside is some(shape) and not shape.contains(choice.box) { continue }
    if @walls.any(wall => wall.overlaps(choice.clearing)) { continue }
    if not others.any(other => other.box.overlaps(choice.box)) { return choice }
  }

  none
}
