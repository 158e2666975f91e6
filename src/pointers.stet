// Finds clear places for the numbers that can't stand on their edges, with a pointer from each.
import ./flat { Point, Shape, Side }
import ./label { Label, Pointer }
import ./lettering
import ./numbering { Arrangement, Target }
import ./outline { Line }
import ./spots { Spots }
import ./unfold { Piece }

// More numbers fit on the same paper if they're smaller, and may lie over other numbers' pointers.
pub table Style | size: F64              | keeps_off_pointers: Bool {
  open          | lettering.with_pointer | true
  tight         | lettering.smallest     | false
}

// The length of a pointer's last stretch, and the room that it needs on each side.
const stub: F64 = 1.3
const berth: F64 = 0.2

// These are how many millimeters longer a pointer would rather be than cross a cut or another
// pointer, than have a cut nearer its tip, and than pass behind a number.
const crossing_cost: F64 = 4
const crowding_cost: F64 = 10
const hiding_cost: F64 = 1000

// Only this many of the nearest spots are compared.
const shortlist = 200

// Gives each number that was left out a place on the piece's plot of paper, and a pointer. Returns
// all of the piece's labels, or none if the plot runs out of room.
pub fn place_left_out(
  standing: Arrangement,
  piece: Piece,
  borders: [Line],
  plot: Shape,
  style: Style,
) -> List<Label>? {
  var labels = copy standing.labels
  highest = standing.left_out.map(target => target.number).max() else return labels
  var spots = Spots(plot, style.size, highest)
  for side in piece.faces.values().flat_map(face => face.sides()) { spots.block(side.line()) }
  for other in standing.labels { spots.block(other.box) }
  for _, tab in piece.tabs { spots.block(tab) }  // There it would be taken for the tab's number.

  var drawn = List<Side>()
  for target in standing.left_out {
    found = try cheapest_label(target, spots, borders, drawn, labels)
    spots.block(found.box)
    for side in found.pointer?.sides() else [] {
      if style.keeps_off_pointers { spots.block(side.widened(berth)) }
      drawn.push(side)
    }

    labels.push(found)
  }

  tracks = drawn.map(side => side.widened(berth))
  for edit done in labels {
    if tracks.any(track => track.overlaps(done.box)) { done.needs_backing = true }
  }

  labels
}

// Returns the label whose spot and pointer cost least, or none if there are no spots left. `drawn`
// has the sides of the earlier pointers.
fn cheapest_label(
  target: Target,
  spots: Spots,
  borders: [Line],
  drawn: [Side],
  others: [Label],
) -> Label? {
  ends = ends_on(target, borders, drawn, others)
  var nearest = spots.free.map((spot, clearing) => {
    middle = clearing.low.mix(clearing.high, 0.5)
    end = ends.min_by(end => end.cost_from(middle)) else panic("an edge has a middle")
    (spot, end, end.cost_from(middle))
  })

  nearest.sort_by(choice => choice.2)
  lines = borders.map(border => border.side) + drawn
  var best: Label? = none, least = F64.infinity()
  for (spot, end, cost_so_far) in nearest.first_items(shortlist) {
    if cost_so_far >= least { break }
    choice = spots.label(target.number, spot)
    if choice.clearing.overlaps(Side { from: end.elbow, to: end.tip }.widened(berth)) { continue }

    leader = Side { from: choice.clearing.nearest_to(end.elbow), to: end.elbow }
    track = leader.widened(berth)
    cost = cost_so_far
      + crossing_cost * F64(lines.count(line => line.crosses(leader)))
      + hiding_cost * F64(others.count(other => other.box.overlaps(track)))
    if cost < least {
      pointer = Pointer { tail: leader.from, elbow: end.elbow, tip: end.tip }
      (best, least) = (Label { ..choice, pointer }, cost)
    }
  }

  best
}

// A place for a pointer's last stretch, and what counts against it.
data End { elbow: Point, tip: Point, cost: F64 }

fn End.cost_from(self, start: Point) -> F64 { @cost + (start - @elbow).length() }

// A tip keeps this far from its edge's ends, where it could seem to mean the next edge.
const end_margin: F64 = 1

// Tips are tried at the edge's middle, and at this many even steps toward each end. The steps span
// `step_slack` less than they may, so that rounding error can't take the last two past the margin.
const steps_each_way: F64 = 5
const step_slack: F64 = 0.1

// What's in a last stretch's way is looked for in strips outside the edge, which go this far to
// each side of it. The first is as deep as the stretch, and each of the others lies within the one
// before. So a border counts from one to four times, and more the nearer it is to the tip.
const strip_reach: F64 = 0.5
const strip_depths: [F64; 4] = [stub, 1, 0.5, 0.25]

// The strips stop this short of the edge. A sliver's far side can be within rounding error of it,
// and isn't in the way.
const strip_gap: F64 = 0.001

// Returns the places along a target where its pointer could end.
fn ends_on(target: Target, borders: [Line], drawn: [Side], others: [Label]) -> List<End> {
  (side, length) = (target.side, target.side.length())
  lines = borders.filter(border => border.half != target.half).map(border => border.side.line())
  pointers = drawn.map(stretch => stretch.line())
  step = (length - (2 * end_margin + step_slack)) / (2 * steps_each_way)
  side.stops(step, end_margin).map(along => {
    strips = strip_depths.map(depth => {
      side.strip(along - strip_reach, along + strip_reach, -depth, -strip_gap)
    })

    cost = (along / length - 0.5).abs()
      + crossing_cost * F64(pointers.count(pointer => pointer.overlaps(strips[0])))
      + crowding_cost * F64(strips.count(strip => lines.any(line => line.overlaps(strip))))
      + hiding_cost * F64(others.count(other => other.box.overlaps(strips[0])))
    End { elbow: side.at(along, -stub), tip: side.at(along, 0), cost }
  })
}
