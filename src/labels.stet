// Numbers the edges that are cut apart, and finds a place for each number at both of its halves.
import ./flat { Shape, Side }
import ./label { Cut, Edge, Label, Labeled }
import ./pointers
import ./surface { Half, Surface }
import ./unfold { Net, Piece }

// These are in order of preference. A place is a fraction of the way along the edge. If a face's
// labels all keep to the second order, they make a pinwheel, which leaves them more room.
const sizes: [F64; 5] = [3.2, 2.5, 1.9, 1.5, 1.2]

const orders: [[F64; 7]; 2] = [
  [0.5, 0.38, 0.62, 0.26, 0.74, 0.14, 0.86],
  [0.38, 0.26, 0.5, 0.14, 0.62, 0.74, 0.86],
]

// What a number can be printed on, and still stay with its edge when the piece is cut out.
type Ground = face | tab | neighbors

// What's tried, in order and all along the edge, for a number that those leave out. The smallest
// size needs a magnifying glass.
const fallbacks: List<(Ground, F64)> = [
  (:face, 1.2),
  (:face, 1),
  (:face, 0.8),
  (:tab, 1.9),
  (:tab, 1.2),
  (:neighbors, 1.2),
  (:tab, 0.8),
  (:neighbors, 0.8),
]

// Returns the labels of each piece. An edge has a number if it has a tab.
pub fn of(surface: Surface, net: Net) -> List<Labeled> {
  var numbers = Map<Half, Int>()
  for index, half in net.pieces.flat_map(piece => piece.tabs.keys()) {
    numbers[half] = index + 1
    numbers[surface.twin(half)] = index + 1
  }

  net.pieces.map(piece => of_piece(surface, piece, numbers, cuts_of(surface, net, piece)))
}

fn cuts_of(surface: Surface, net: Net, piece: Piece) -> List<Cut> {
  var cuts = List<Cut>()
  for face, shape in piece.faces {
    for half in surface.halves_of(face) {
      if not net.folds.has(half) { cuts.push(Cut { half, side: shape.side(half.side) }) }
    }
  }

  for half, tab in piece.tabs {
    cuts.extend(tab.sides()[1..].map(side => Cut { half, side }))
  }

  cuts
}

// All of the numbers get a try at one kind of place before any goes on to the next, so that none
// loses its own face to another that has spilled over.
fn of_piece(surface: Surface, piece: Piece, numbers: Map<Half, Int>, cuts: [Cut]) -> Labeled {
  lines = cuts.map(cut => cut.side.line())
  var labels = List<Label>(), waiting = List<Edge>()
  for face, shape in piece.faces {
    wanted = surface.halves_of(face).filter_map(half => {
      Edge { number: try numbers.get(half), half, side: shape.side(half.side), face: shape }
    })

    if wanted.is_empty() { continue }
    tries = sizes.flat_map(size => orders.map(places => arrange(wanted, size, places, lines)))
    best = tries.min_by(tried => tried.left_out.size) else panic("there are sizes")
    labels.extend(best.labels)
    waiting.extend(best.left_out)
  }

  for (ground, size) in fallbacks {
    for edge in replace(edit waiting, []) {
      match stand(edge, ground, size, piece, cuts, labels) {
        some(found) => labels.push(found)
        none => waiting.push(edge)
      }
    }
  }

  pointers.add(labels, waiting, piece, cuts)
}

data Arrangement { labels: List<Label> = [], left_out: List<Edge> = [] }

// Puts as many of a face's numbers inside it as it can, all at one size.
fn arrange(wanted: [Edge], size: F64, places: [F64], lines: [Shape]) -> Arrangement {
  var done = Arrangement {}
  for edge in wanted {
    stops = places.map(place => place * edge.side.length())
    match first_clear(edge.number, size, edge.side, stops, edge.face, lines, done.labels) {
      some(found) => done.labels.push(found)
      none => done.left_out.push(edge)
    }
  }

  done
}

// Stands a number on its edge, as near the middle as this ground has room for it.
fn stand(
  edge: Edge,
  ground: Ground,
  size: F64,
  piece: Piece,
  cuts: [Cut],
  others: [Label],
) -> Label? {
  around = edge.side.widened(3 * size)
  near = cuts.filter(cut => cut.side.line().overlaps(around))
  (lines, stops) = (near.map(cut => cut.side.line()), edge.side.stops(0.2, 0))
  match ground {
    :face => first_clear(edge.number, size, edge.side, stops, edge.face, lines, others)
    :tab => {
      tab = try piece.tabs.get(edge.half)
      first_clear(edge.number, size, tab.side(0), stops, tab, lines, others)
    }
    :neighbors => {
      // If no other cut enters the clearing, it's all on this piece's faces. They're widened, since
      // the far side of a sliver can be within rounding error of the edge.
      walls = near.filter(cut => cut.half != edge.half).map(cut => cut.side.widened(0.001))
      found = try first_clear(edge.number, size, edge.side, stops, none, walls, others)
      Label { ..found, needs_backing: true }
    }
  }
}

// Stands a number at the first stop where it's inside any shape that's given, and nothing's in its
// way.
fn first_clear(
  number: Int,
  size: F64,
  side: Side,
  stops: [F64],
  inside: read Shape?,
  lines: [Shape],
  others: [Label],
) -> Label? {
  for along in stops {
    choice = Label(number, size, side, along)
    if inside is some(shape) and not shape.contains(choice.box) { continue }
    if lines.any(line => line.overlaps(choice.clearing)) { continue }
    if not others.any(other => other.box.overlaps(choice.box)) { return choice }
  }

  none
}
