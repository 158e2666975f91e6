// Cuts a solid with our space, and stitches the cuts into a closed surface.
//
// Rounding only matters in `choose_level`, which settles where each corner is. The stitching then
// follows the solid's own faces by their indexes, and never compares two points.
import ./polytope { Edge, Polytope }
import ./pose { Pose }
import ./shell { Facet, Shell }
import ./space { Vec3 }

// A corner this close to our space is in it, and the difference is rounding error.
pub const touching: F64 = 1e-12

// Corners only touch our space together if the rest are this many times as far from them as they
// are from each other.
const clearance: F64 = 1e4

// A doubtful cut is moved by at most this much, which is far less than a pixel.
const max_nudge: F64 = 1e-7

// A cut within this fraction of an edge's upper end is measured from that end.
const near_end: F64 = 1e-6

// A polygon is kept as a shell with two faces, its front and its back.
pub type Slice = nothing | point(Vec3) | segment(Vec3, Vec3) | polygon(Shell) | solid(Shell)

pub fn cut(solid: Polytope, pose: Pose) -> Slice {
  placed = solid.corners.map(corner => pose.place(corner))
  level = choose_level(placed.map(corner => corner.w))
  heights = placed.map(corner => {
    height = corner.w - level
    if height.abs() <= touching { 0 } else { height }
  })

  // The cut is taken as if it were a hair to the +w side of any corners in our space. If none of
  // the solid is on that side, it's taken on the other.
  is_flipped = heights.all(height => height <= 0)
  var cutter = Cutter { heights: if is_flipped { heights.map(height => -height) } else { heights } }
  faces = cutter.stitch(solid, is_flipped)
  corners = cutter.crossings.keys().map(((from, to)) => {
    if from == to { return placed[from].xyz() }

    // Measured from an edge's far end, a tiny slice would lose its shape to rounding error.
    (start, end) = if heights[to] < -heights[from] * near_end { (to, from) } else { (from, to) }
    placed[start].mix(placed[end], heights[start] / (heights[start] - heights[end])).xyz()
  })

  match corners {
    [] => :nothing
    [point] => :point(point)
    [from, to] => :segment(from, to)
    else => {
      shell = Shell.close(corners, faces) else panic("a convex solid's slice is closed")
      if shell.faces.size == 2 { :polygon(shell) } else { :solid(shell) }
    }
  }
}

// If the slice is a point, it's the corner with this index.
pub fn nearest_corner(solid: Polytope, pose: Pose) -> Int {
  solid.corners.find_min_by(corner => pose.place(corner).w.abs()) else panic("a solid has corners")
}

// If the slice is a segment, it's the edge with this index.
pub fn nearest_edge(solid: Polytope, pose: Pose) -> Int {
  misses = solid.corners.map(corner => pose.place(corner).w.abs())
  solid.edges.find_min_by(((from, to)) => max(misses[from], misses[to]))
    else panic("a solid has edges")
}

// Returns the w to cut at, which is nearly always 0. But if a face is tilted by a hair, some of its
// corners may count as touching and others not, in a pattern that no flat cut could make. Then the
// cut moves to a gap, where every corner is plainly on one side. It's always the nearest gap, or a
// journey could jump ahead in one frame and come back in the next.
fn choose_level(heights: [F64]) -> F64 {
  if not heights.any(w => w.abs() <= touching) { return 0 }

  // The corners from `low` to `high` are around our space, with no room for a cut between them.
  marks = (heights.filter(w => w.abs() < max_nudge) + [-max_nudge, max_nudge]).sorted_by(w => w)
  var low = marks.partition_point(w => w < -touching), high = low
  while marks[low] - marks[low - 1] <= 2 * touching { low -= 1 }
  while marks[high + 1] - marks[high] <= 2 * touching { high += 1 }

  (bottom, top) = (marks[low], marks[high])
  (gap_below, gap_above) = (bottom - marks[low - 1], marks[high + 1] - top)
  all_touch = -touching <= bottom and top <= touching
  if all_touch and min(gap_below, gap_above) >= clearance * (top - bottom) { return 0 }
  if bottom + top > 0 { bottom - gap_below / 2 } else { top + gap_above / 2 }
}

type Cutter {
  heights: List<F64>,
  // The index of each of the slice's corners, by the edge that crosses our space there. A corner of
  // the solid that's in our space counts as an edge from itself to itself.
  crossings: Map<Edge, Int> = Map(),
}

// Each face that crosses our space leaves one edge of the slice, which its two cells walk in
// opposite directions. Joined head to tail, a cell's edges make its face of the slice.
fn Cutter.stitch(edit self, solid: Polytope, is_flipped: Bool) -> List<Facet> {
  var next_in_cell = Map<Int, Map<Int, Int>>()
  for face in solid.faces {
    (rising, falling) = @cut_face(face.corners) else continue
    if rising == falling { continue }
    (from, to) = if is_flipped { (falling, rising) } else { (rising, falling) }
    next_in_cell.get_or_insert(face.cell, Map()).put(from, to)
    next_in_cell.get_or_insert(face.neighbor, Map()).put(to, from)
  }

  // A cell that only touches our space along an edge has two corners, and gives no face.
  next_in_cell.filter_map((cell, next) => {
    if next.size < 3 { none } else { Facet { cell, corners: follow(next) } }
  })
}

// Returns the corners of the slice where a face's outline rises above our space, and falls back.
fn Cutter.cut_face(edit self, ring: [Int]) -> (Int, Int)? {
  var rising: Int? = none, falling: Int? = none
  for at, from in ring {
    to = ring[(at + 1) % ring.size]
    if @heights[from] <= 0 < @heights[to] { rising = @crossing(from, to) }
    if @heights[to] <= 0 < @heights[from] { falling = @crossing(to, from) }
  }

  (try rising, try falling)
}

fn Cutter.crossing(edit self, low: Int, high: Int) -> Int {
  edge = if @heights[low] == 0 { (low, low) } else { (low, high) }
  unused = @crossings.size
  @crossings.get_or_insert(edge, unused)
}

fn follow(next: Map<Int, Int>) -> List<Int> {
  var ring = List<Int>(), corner = next.keys()[0]
  for _ in 0..next.size {
    ring.push(corner)
    corner = next.get(corner) else panic("a cell's cuts join up")
  }

  ring
}
