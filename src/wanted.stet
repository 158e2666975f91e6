// Which of a film's frames get a net.
import ./census { Caption }
import ./measure { Radius }
import ./polytope { Polytope }
import ./script { Step }
import ./shell { Shell }
import ./slice { Slice }
import ./story { Story }
import ./timeline

// `past_end` has the frame's number as text, since it may be too large for an Int.
pub type BadNet = bad_list | past_end(frame: Text) | not_solid(frame: Int, shape: Text)

pub fn BadNet.message(self) -> Text {
  match self {
    :bad_list => "expected all, or frame numbers from 1 up with commas between them, as in 3,5,6"
    :past_end(frame) => "frame {frame} is past the film's end"
    :not_solid(frame, shape) => "the slice in frame {frame} isn't a solid ({shape})"
  }
}

// The frames that get a net, each with its number of faces.
pub data Nets { faces_by_frame: Map<Int, Size>, radius: Radius }

// Returns the surface of a frame's slice, if that frame gets a net.
pub fn Nets.shell_for(self, frame: Int, cut: Slice) -> read Shell? {
  if not @faces_by_frame.has(frame) { return none }
  :solid(shell) = cut else panic("only a solid slice is chosen for a net")
  shell
}

// Frames are numbered from 1.
pub type Request = all | listed(Set<Int>)

pub fn parse(list: Str) -> Request {
  if list == "all" { return :all }
  words = list.split(',').list()
  if not words.all(word => is_frame_number(word)) { fail BadNet.bad_list }
  :listed(Set.of(words.map(word => word.to_int() else fail BadNet.past_end(word))))
}

fn is_frame_number(word: Str) -> Bool {
  word.bytes.all(byte => byte.is_digit()) and word.bytes.any(byte => byte != '0')
}

// Returns the number of faces in each net, by its frame. Fails unless each of those frames is in
// the film and has a solid slice.
pub fn find(request: Request, solid: Polytope, steps: [Step]) -> Map<Int, Size> {
  match request {
    :all => find_all(solid, steps)
    :listed(frames) => find_listed(frames, solid, steps)
  }
}

// Takes one frame for each solid in the list of shapes.
fn find_all(solid: Polytope, steps: [Step]) -> Map<Int, Size> {
  var story = Story()
  timeline.play(solid, steps, pose => story.add_frame(slice.cut(solid, pose)))

  var found = Map<Int, Size>()
  for at, chapter in story.chapters {
    counts = chapter.caption.census
    if not counts.is_solid() { continue }
    end = story.chapters.get(at + 1)?.first_frame else (story.frame_count + 1)
    found[middle(chapter.first_frame, end - 1)] = counts.face_sides.size
  }

  found
}

fn middle(first: Int, last: Int) -> Int {
  // There are as many frames after it as before it, or one more.
  claim if first <= last { 0 <= (last - result) - (result - first) <= 1 }

  first + (last - first) / 2
}

fn find_listed(frames: Set<Int>, solid: Polytope, steps: [Step]) -> Map<Int, Size> {
  var found = Map<Int, Size>(), number = 0
  timeline.play(solid, steps, pose => {
    number += 1
    if frames.has(number) {
      cut = slice.cut(solid, pose)
      :solid(shell) = cut else fail BadNet.not_solid(number, Caption.of(cut).name())
      found[number] = shell.faces.size
    }
  })

  if frames.keys().filter(frame => not found.has(frame)).min() is some(frame) {
    fail BadNet.past_end("{frame}")
  }

  found
}
