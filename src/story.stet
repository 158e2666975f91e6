// The shapes that the slice has been so far. Every caption that's printed or drawn comes from here.
import ./census { Caption }
import ./cube
import ./slice { Slice }

// A run of frames that have one caption. Frames are numbered from 1. A caption only changes with
// the counts, so it only says cube if the slice is one in all of these frames.
pub data Chapter { first_frame: Int, caption: Caption }

pub type Story { pub readonly chapters: List<Chapter> = [], pub readonly frame_count: Int = 0 }
  // No shape is announced twice in a row.
  claim every at in 1..@chapters.size {
    @chapters[at - 1].caption.census != @chapters[at].caption.census
  }

pub fn Story.new() -> Story { Story {} }

// Returns the newest frame's caption.
pub fn Story.current(self) -> read Caption {
  require @chapters.size > 0

  @chapters[@chapters.size - 1].caption
}

// Returns false while the newest frame is a cube. It may yet stretch, and then all of its chapter
// is a cuboid, so its name has to wait until the counts change or the film ends.
pub fn Story.is_settled(self) -> Bool {
  require @chapters.size > 0

  not @current().is_cube
}

pub fn Story.caption_of(self, frame: Int) -> read Caption {
  require 1 <= frame <= @frame_count

  @chapters[@chapters.partition_point(chapter => chapter.first_frame <= frame) - 1].caption
}

// Adds a frame with this slice. The only name that it can change is the current chapter's, from
// cube to cuboid.
pub fn Story.add_frame(edit self, cut: Slice) {
  // The caption is never stale, and nothing is called a cube that isn't one.
  claim @chapters.size > 0 and @current().census == census.of(cut)
  claim if @current().is_cube { cube.is_cube(cut) }

  // A new caption comes exactly when the counts change.
  claim if (old @chapters).size == 0 or (old self).current().census != census.of(cut) {
    caption = Caption { census: census.of(cut), is_cube: cube.is_cube(cut) }
    @chapters == old @chapters + [Chapter { first_frame: @frame_count, caption }]
  } else {
    last = (old @chapters)[(old @chapters).size - 1]
    caption = Caption { ..last.caption, is_cube: last.caption.is_cube and cube.is_cube(cut) }
    @chapters == (old @chapters)[..(old @chapters).size - 1] + [Chapter { ..last, caption }]
  }

  claim @frame_count == old @frame_count + 1

  @frame_count += 1
  counts = census.of(cut)
  if @chapters.size == 0 or @current().census != counts {
    caption = Caption { census: counts, is_cube: cube.is_cube(cut) }
    @chapters.push(Chapter { first_frame: @frame_count, caption })
  } else if @current().is_cube {
    @chapters[@chapters.size - 1].caption.is_cube = cube.is_cube(cut)
  }
}
