// Unfolds a slice into pieces that lie flat without overlapping, and that each fit a sheet.
//
// A piece grows from one face, and takes every neighbor that it can. A face that's turned away at
// one edge is tried again at its others, then with thinner tabs, and what's left begins another
// piece. Each edge that's cut apart keeps a stub of a tab clear, and the stubs grow into tabs once
// all of the faces are down.
import ./extent { Extent }
import ./flat { Point, Shape }
import ./surface { Half, Surface }
import ./tabs

// Faces are kept by their indexes, and tabs by the halves that they stand on.
pub data Piece {
  faces: Map<Int, Shape> = Map(),
  tabs: Map<Half, Shape> = Map(),
  extent: Extent = Extent(),
}

// `folds` has both halves of each edge that stays joined, and `piece_of` says where each face is.
pub data Net { pieces: List<Piece> = [], piece_of: Map<Int, Int> = Map(), folds: Set<Half> = Set() }

// How strongly each try prefers folds near its piece's start, which keep the piece compact, to long
// folds, which leave less to glue.
const pulls: [F64; 4] = [0, 0.25, 1, 4]

// Tries several ways, and returns the one with the fewest pieces, and then the least to cut.
pub fn of(surface: Surface, room: Point) -> Net {
  count = surface.shapes.size
  by_size = List.filled_by(count, face => face).sorted_by(face => -surface.shapes[face].area())

  // A large net takes longer, and gains less from where it starts.
  starts = min(count, 500.ceil_div(count))
  var nets = List<Net>()
  for start in 0..starts {
    first = start * count / starts
    for pull in pulls {
      nets.push(grow(surface, room, by_size[first..] + by_size[..first], pull))
    }
  }

  best = nets.find_min_by(net => (net.pieces.size, -net.folded_length(surface)))
    else panic("a slice has faces")
  var net = nets.swap_remove(best)
  for half in net.pieces.flat_map(piece => piece.tabs.keys()) { net.grow_tab(surface, half) }
  net
}

fn Net.folded_length(self, surface: Surface) -> F64 {
  var total: F64 = 0
  for half in @folds { total += surface.length(half) }
  total
}

// A side of the growing piece, where a neighbor may be joined. The lowest cost is tried first,
// of those that have been `turned_away` least often. Each time, it asks less depth of its tabs.
data Opening { half: Half, cost: F64, turned_away: Int = 0 }

fn is_cheaper(a: Opening, b: Opening) -> Bool { (a.turned_away, a.cost) < (b.turned_away, b.cost) }

// Each piece starts from the first face in `order` that's left.
fn grow(surface: Surface, room: Point, order: [Int], pull: F64) -> Net {
  var net = Net {}
  for first in order {
    if net.piece_of.has(first) { continue }
    net.pieces.push(Piece {})
    start = surface.shapes[first]
    if not net.add(surface, room, first, start, none, tabs.depths[0]) {
      panic("one face and its tabs fit a sheet")
    }

    var openings = Heap<Opening>(), newest: Int? = first
    while newest is some(face) {
      for half in surface.halves_of(face) {
        side = net.shape_of(face).side(half.side)
        distance = (side.from.mix(side.to, 0.5) - start.low.mix(start.high, 0.5)).length()
        openings.push(Opening { half, cost: pull * distance - side.length() }, is_cheaper)
      }

      newest = net.join_next(surface, room, edit openings)
    }
  }

  net
}

// Joins a face to the newest piece at the first opening that works, and returns that face.
fn Net.join_next(edit self, surface: Surface, room: Point, edit openings: Heap<Opening>) -> Int? {
  loop {
    opening = try openings.pop(is_cheaper)
    (half, depth) = (opening.half, tabs.depths[opening.turned_away])
    twin = surface.twin(half)
    if @piece_of.has(twin.face) { continue }
    if @add(surface, room, twin.face, surface.neighbor(half, @shape_of(half.face)), twin, depth) {
      @folds.extend([half, twin])
      return twin.face
    }

    again = Opening { ..opening, turned_away: opening.turned_away + 1 }
    if again.turned_away < tabs.depths.size { openings.push(again, is_cheaper) }
  }
}

// Puts a face in the newest piece, joined along `fold`. Returns false, and leaves the net as it
// was, if the face would overlap, if the piece would no longer fit, or if a tab would have no room.
fn Net.add(
  edit self,
  surface: Surface,
  room: Point,
  face: Int,
  shape: Shape,
  fold: Half?,
  depth: F64,
) -> Bool {
  newest = @pieces.size - 1
  extent = @pieces[newest].extent.including(shape)
  if extent.fit(room) is none { return false }
  if @pieces[newest].faces.any((_, other) => other.overlaps(shape)) { return false }

  covered = @pieces[newest].tabs.filter_map((half, stub) => {
    if stub.overlaps(shape) { (half, stub) } else { none }
  })

  newly_cut = surface.halves_of(face).filter(half => {
    half != fold and @piece_of.has(surface.twin(half).face) and tabs.is_needed(surface.length(half))
  })

  @pieces[newest].faces[face] = shape
  @piece_of[face] = newest
  for (half, _) in covered { @remove_tab(half) }
  if @add_stubs(surface, covered.map(((half, _)) => half) + newly_cut, depth) {
    @pieces[newest].extent = extent
    return true
  }

  for (half, stub) in covered { @put_tab(half, stub) }
  _ = @pieces[newest].faces.swap_remove(face)
  _ = @piece_of.swap_remove(face)
  false
}

// Gives each of these edges a stub on one half or the other, or else gives none of them any.
fn Net.add_stubs(edit self, surface: Surface, edges: [Half], depth: F64) -> Bool {
  var added = List<Half>()
  for edge in edges {
    [(half, stub), ..] = @clear_stubs(surface, edge, depth) else {
      for done in added { @remove_tab(done) }
      return false
    }

    @put_tab(half, stub)
    added.push(half)
  }

  true
}

// Returns the stubs that there's room for, on both halves of an edge that has none.
fn Net.clear_stubs(self, surface: Surface, edge: Half, depth: F64) -> List<(Half, Shape)> {
  var clear = List<(Half, Shape)>()
  for half in [edge, surface.twin(edge)] {
    piece = @pieces[@home(half.face)]
    for stub in tabs.stubs(@shape_of(half.face).side(half.side), depth) {
      is_blocked = piece.faces.any((face, shape) => face != half.face and shape.overlaps(stub))
        or piece.tabs.any((_, tab) => tab.overlaps(stub))
      if not is_blocked { clear.push((half, stub)) }
    }
  }

  clear
}

// Replaces an edge's stub with the largest tab that either of its halves has room for.
fn Net.grow_tab(edit self, surface: Surface, edge: Half) {
  var best = (edge, @remove_tab(edge))
  for (half, stub) in tabs.depths.flat_map(depth => @clear_stubs(surface, edge, depth)) {
    piece = @pieces[@home(half.face)]
    others = piece.faces.filter_map((face, shape) => if face == half.face { none } else { shape })
    mate = surface.neighbor(half, @shape_of(half.face))
    tab = tabs.grown(stub, mate, others + piece.tabs.values())
    if tab.area() > best.1.area() { best = (half, tab) }
  }

  @put_tab(best.0, best.1)
}

fn Net.put_tab(edit self, half: Half, tab: Shape) { @pieces[@home(half.face)].tabs[half] = tab }

fn Net.remove_tab(edit self, half: Half) -> ignorable Shape {
  @pieces[@home(half.face)].tabs.swap_remove(half) else panic("the half has a tab")
}

fn Net.home(self, face: Int) -> Int { @piece_of.get(face) else panic("the face has been laid") }

fn Net.shape_of(self, face: Int) -> read Shape {
  @pieces[@home(face)].faces.get(face) else panic("a face is in its piece")
}
