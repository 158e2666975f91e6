// Unfolds a slice into pieces that lie flat without overlapping, and that each fit a sheet.
//
// A piece grows from one face, and takes every neighbor that it can. A face that's turned away at
// one edge is tried again at its others, and what's left begins another piece.
import ./extent { Extent }
import ./flat { Point, Shape }
import ./surface { Half, Surface }

// Shapes are kept by their faces' indexes.
pub data Piece { faces: Map<Int, Shape> = Map(), extent: Extent = Extent() }

// `folds` has both halves of each edge that stays joined, and `piece_of` says where each face is.
pub data Net { pieces: List<Piece> = [], piece_of: Map<Int, Int> = Map(), folds: Set<Half> = Set() }

// How strongly each try prefers folds near its piece's start, which keep the piece compact, to long
// folds, which leave less to glue.
const pulls: [F64; 4] = [0, 0.25, 1, 4]

// Tries several ways, and returns the one with the fewest pieces, and then the least to cut.
pub fn of(surface: Surface, room: Point) -> Net {
  count = surface.shapes.size
  by_size = List.filled_by(count, face => face).sorted_by(face => -surface.shapes[face].area())

  // A large net takes longer, and gains less from where it starts.
  starts = min(count, 500.ceil_div(count))
  var nets = List<Net>()
  for start in 0..starts {
    first = start * count / starts
    for pull in pulls {
      nets.push(grow(surface, room, by_size[first..] + by_size[..first], pull))
    }
  }

  nets.min_by(net => (net.pieces.size, -net.folded_length(surface))) else panic("a slice has faces")
}

fn Net.folded_length(self, surface: Surface) -> F64 {
  var total: F64 = 0
  for half in @folds { total += surface.length(half) }
  total
}

// A side of the growing piece, where a neighbor may be joined. The lowest cost is tried first.
data Opening { half: Half, cost: F64 }

fn is_cheaper(a: Opening, b: Opening) -> Bool { a.cost < b.cost }

// Each piece starts from the first face in `order` that's left.
fn grow(surface: Surface, room: Point, order: [Int], pull: F64) -> Net {
  var net = Net {}
  for first in order {
    if net.piece_of.has(first) { continue }
    net.pieces.push(Piece {})
    start = surface.shapes[first]
    if not net.add(room, first, start) { panic("one face fits a sheet") }

    var openings = Heap<Opening>(), newest: Int? = first
    while newest is some(face) {
      for half in surface.halves_of(face) {
        side = net.shape_of(face).side(half.side)
        distance = (side.from.mix(side.to, 0.5) - start.low.mix(start.high, 0.5)).length()
        openings.push(Opening { half, cost: pull * distance - side.length() }, is_cheaper)
      }

      newest = net.join_next(surface, room, edit openings)
    }
  }

  net
}

// Joins a face to the newest piece at the first opening that works, and returns that face.
fn Net.join_next(edit self, surface: Surface, room: Point, edit openings: Heap<Opening>) -> Int? {
  loop {
    half = (try openings.pop(is_cheaper)).half
    twin = surface.twin(half)
    if @piece_of.has(twin.face) { continue }
    if @add(room, twin.face, surface.neighbor(half, @shape_of(half.face))) {
      @folds.extend([half, twin])
      return twin.face
    }
  }
}

// Puts a face in the newest piece, unless it would overlap or the piece would no longer fit.
fn Net.add(edit self, room: Point, face: Int, shape: Shape) -> Bool {
  newest = @pieces.size - 1
  extent = @pieces[newest].extent.including(shape)
  if extent.fit(room) is none { return false }
  if @pieces[newest].faces.any((_, other) => other.overlaps(shape)) { return false }

  @pieces[newest].faces[face] = shape
  @pieces[newest].extent = extent
  @piece_of[face] = newest
  true
}

fn Net.home(self, face: Int) -> Int { @piece_of.get(face) else panic("the face has been laid") }

fn Net.shape_of(self, face: Int) -> read Shape {
  @pieces[@home(face)].faces.get(face) else panic("a face is in its piece")
}
