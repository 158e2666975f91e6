// The shapes of glue tabs. A tab stands on the outside of a face's side, and its own first side is
// the fold between them.
import ./flat { Shape, Side }

// An edge that would be printed as 5.0 mm long has a tab.
const shortest_edge: F64 = 4.95

const full_depth: F64 = 5

// How deep a tab should be, and then what to settle for before a net is split. The last is too
// thin to hold glue, but with any more, a round slice sheds single faces as pieces of their own.
pub const depths: [F64; 3] = [3, 1, 0.25]

pub fn is_needed(edge_length: F64) -> Bool { edge_length >= shortest_edge }

// Returns the least tabs that are this deep, or as near as a short side allows. Those that lean fit
// in a narrow wedge of paper.
pub fn stubs(side: Side, depth: F64) -> List<Shape> {
  base = side.reversed()
  height = min(depth, base.length() / 4)
  peaks: [F64; 3] = [base.length() / 2, height, base.length() - height]
  peaks.map(peak => Shape([base.from, base.to, base.at(peak, height)]))
}

// Returns a whole tab on the stub's base, trimmed so that it can be glued behind `mate`, and so
// that it's clear of the obstacles. The stub has to be clear of them, and is never cut into.
pub fn grown(stub: Shape, mate: Shape, obstacles: [Shape]) -> Shape {
  base = stub.side(0)
  depth = min(full_depth, base.length() / 3)
  var tab =
    Shape([base.from, base.to, base.at(base.length() - depth, depth), base.at(depth, depth)])
  for direction in mate.outwards() {
    tab = tab.cut_off(direction, max(mate.reach(direction), stub.reach(direction)))
  }

  for obstacle in obstacles {
    if not tab.overlaps(obstacle) { continue }
    trims = stub.ways_toward(obstacle).map(way => tab.cut_off(way, -obstacle.reach(way.scale(-1))))

    // If rounding error leaves no straight cut between the two, only the stub is sure to be clear.
    tab = trims.max_by(trim => trim.area()) else return stub
  }

  tab
}
