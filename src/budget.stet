// How big a film may be, unless the user asks for a big one, and how big its nets may be.
import ./polytope { Polytope }
import ./script { Step }
import ./solids { Solid }
import ./timeline

const max_frames = 10_000

// Each frame draws all of the solid's edges, in its shadow.
const max_edges_drawn = 10_000_000

const max_net_faces = 2000

pub type TooBig = too_many_frames | too_many_edges(in_each_frame: Int)

pub fn TooBig.message(self) -> Text {
  match self {
    :too_many_frames => "it has more than {max_frames.with_commas()} frames"
    :too_many_edges(edges) => {
      "its frames times the solid's {edges.with_commas()} edges come to more than {max_edges_drawn.with_commas()}"
    }
  }
}

// Fails if the film is too big. It's played with nothing cut or drawn, and only as far as the first
// frame that's over a limit.
pub fn check(solid: Polytope, steps: [Step]) {
  var frames = 0
  timeline.play(solid, steps, _ => {
    frames += 1
    check_counts(frames, solid.edges.size)
  })
}

// Fails if even the frames that the script asks for by number are too many. A pass only adds to
// them. This doesn't need the solid to be built, which takes minutes for the largest.
pub fn check_early(choice: Solid, steps: [Step]) {
  var frames = 0
  for step in steps {
    if step is :glide(_, count) | :pass(count) { frames += count }
    check_counts(frames, choice.edge_count())
  }
}

fn check_counts(frames: Int, edges: Size) {
  claim succeeds == (frames <= 10_000 and frames * edges <= 10_000_000)

  if frames > max_frames { fail TooBig.too_many_frames }
  if i128(frames) * i128(edges) > max_edges_drawn { fail TooBig.too_many_edges(edges) }
}

pub data TooManyFaces { faces: Int }

pub fn TooManyFaces.message(self) -> Text {
  "the nets have {@faces.with_commas()} faces in all, and a run can save at most {max_net_faces.with_commas()}"
}

// Fails if nets with these numbers of faces are too many to save. --big makes no difference.
pub fn check_nets(faces_by_frame: Map<Int, Size>) {
  claim succeeds == (faces_by_frame.values().sum() <= 2000)

  faces: Int = faces_by_frame.values().sum()
  if faces > max_net_faces { fail TooManyFaces { faces } }
}
