// The shapes that the slice has been so far. Every caption that's printed or drawn comes from here.
import ./census { Census }

// A run of frames that have one caption. Frames are numbered from 1.
pub data Chapter { first_frame: Int, census: Census }

pub type Story { pub readonly chapters: List<Chapter> = [], pub readonly frame_count: Int = 0 }
  // No shape is announced twice in a row.
  claim every at in 1..@chapters.size { @chapters[at - 1].census != @chapters[at].census }

pub fn Story.new() -> Story { Story {} }

pub fn Story.current(self) -> read Chapter {
  require @chapters.size > 0

  @chapters[@chapters.size - 1]
}

// Adds a frame whose slice has these counts, and returns true if it begins a chapter.
pub fn Story.add_frame(edit self, census: Census) -> Bool {
  // The caption is never stale, and a new one comes exactly when the counts change.
  claim @chapters.size > 0 and @current().census == census
  claim result == ((old @chapters).size == 0 or (old self).current().census != census)
  claim @chapters
    == if result {
      old @chapters + [Chapter { first_frame: @frame_count, census }]
    } else {
      old @chapters
    }

  claim @frame_count == old @frame_count + 1

  @frame_count += 1
  if @chapters.size > 0 and @current().census == census { return false }
  @chapters.push(Chapter { first_frame: @frame_count, census })
  true
}

test "a shape that comes back begins a chapter of its own" {
  (nothing, point) = (Census { corners: 0, edges: 0 }, Census { corners: 1, edges: 0 })
  var story = Story()
  for census in [nothing, nothing, point, point, point, nothing] { _ = story.add_frame(census) }
  expect story.chapters.map(chapter => chapter.first_frame) == [1, 3, 6]
}
