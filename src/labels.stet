// Numbers the edges that are cut apart, and finds a place for each number at both of its halves.
import ./flat { Point, Shape, Side }
import ./surface { Half, Surface }
import ./unfold { Net, Piece }

// A number stands on its edge, so a 6 can't be taken for a 9. `foot` is the middle of its baseline,
// and `size` is its font's.
pub data Label { number: Int, foot: Point, direction: Point, size: F64, box: Shape }

// These are in order of preference. A place is a fraction of the way along the edge. If a face's
// labels all keep to the second order, they make a pinwheel, which leaves them more room.
const sizes: [F64; 6] = [3.2, 2.5, 1.9, 1.5, 1.2, last_resort]

const orders: [[F64; 7]; 2] = [
  [0.5, 0.38, 0.62, 0.26, 0.74, 0.14, 0.86],
  [0.38, 0.26, 0.5, 0.14, 0.62, 0.74, 0.86],
]

// This size needs a magnifying glass, so it's only used where larger numbers would run together.
const last_resort: F64 = 0.8

// A number is this far above its edge, and keeps `padding` clear on its other sides.
const gap: F64 = 0.45
const padding: F64 = 0.2

// Returns the labels of each piece. An edge has a number if it has a tab.
pub fn of(surface: Surface, net: Net) -> List<List<Label>> {
  var numbers = Map<Half, Int>()
  for index, half in net.pieces.flat_map(piece => piece.tabs.keys()) {
    numbers[half] = index + 1
    numbers[surface.twin(half)] = index + 1
  }

  net.pieces.map(piece => of_piece(surface, piece, numbers))
}

// A face's labels are as large as they can be, while they're all inside it and clear of any others.
// On a face that's too thin for that, they spill over as little as they can.
fn of_piece(surface: Surface, piece: Piece, numbers: Map<Half, Int>) -> List<Label> {
  var labels = List<Label>()
  for face, shape in piece.faces {
    wanted =
      surface.halves_of(face).filter_map(half => { (try numbers.get(half), shape.side(half.side)) })

    if wanted.is_empty() { continue }
    tries =
      sizes.flat_map(size => orders.map(places => arrange(wanted, size, places, shape, labels)))
    labels.extend(
      tries.min_by(tried => (tried.clashes, tried.size == last_resort, tried.spill))?.labels
        else panic("there are sizes")
    )
  }

  labels
}

data Arrangement { size: F64, labels: List<Label> = [], clashes: Int = 0, spill: F64 = 0 }

fn arrange(
  wanted: [(Int, Side)],
  size: F64,
  places: [F64],
  face: Shape,
  earlier: [Label],
) -> Arrangement {
  walls = face.outwards().map(direction => (direction, face.reach(direction)))
  var done = Arrangement { size }
  for (number, side) in wanted {
    choices = places.map(place => {
      choice = label(number, side, size, place)
      clashes = choice.clashes_with(earlier) + choice.clashes_with(done.labels)
      (choice, clashes, spill(choice.box, walls))
    })

    (best, clashes, spilled) =
      choices.min_by(choice => (choice.1, choice.2)) else panic("there are places")
    done.labels.push(best)
    done.clashes += clashes
    done.spill += spilled
  }

  done
}

fn Label.clashes_with(self, others: [Label]) -> Int {
  others.count(other => other.box.overlaps(@box))
}

// A digit is about 0.56 of its font's size wide, and 0.72 of it tall.
fn label(number: Int, side: Side, size: F64, place: F64) -> Label {
  half_width = F64("{number}".size) * 0.28 * size + padding
  (middle, top) = (place * side.length(), gap + 0.72 * size + padding)
  (left, right) = (middle - half_width, middle + half_width)
  box = Shape([side.at(left, gap), side.at(right, gap), side.at(right, top), side.at(left, top)])
  Label { number, foot: side.at(middle, gap), direction: side.direction(), size, box }
}

// Returns how far the box goes past a face's walls, in hundredths of a millimeter.
fn spill(box: Shape, walls: [(Point, F64)]) -> F64 {
  var most: F64 = 0
  for (direction, limit) in walls { most = max(most, box.reach(direction) - limit) }
  (most * 100).ceil()
}
