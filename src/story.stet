// The shapes that the slice has been so far. Every caption that's printed or drawn comes from here.
import ./census { Census }
import ./cube
import ./slice { Slice }

// A run of frames that have one caption. Frames are numbered from 1. A caption only changes with
// the counts, so `is_cube` means that the slice is a cube in all of these frames.
pub data Chapter { first_frame: Int, census: Census, is_cube: Bool }

pub fn Chapter.name(self) -> Text { @census.name(@is_cube) }

pub fn Chapter.caption(self) -> Text { @census.caption(@is_cube) }

pub type Story { pub readonly chapters: List<Chapter> = [], pub readonly frame_count: Int = 0 }
  // No shape is announced twice in a row.
  claim every at in 1..@chapters.size { @chapters[at - 1].census != @chapters[at].census }

pub fn Story.new() -> Story { Story {} }

pub fn Story.current(self) -> read Chapter {
  require @chapters.size > 0

  @chapters[@chapters.size - 1]
}

pub fn Story.chapter_of(self, frame: Int) -> read Chapter {
  require 1 <= frame <= @frame_count

  @chapters[@chapters.partition_point(chapter => chapter.first_frame <= frame) - 1]
}

// Adds a frame with this slice. The only name that it can change is the current chapter's, from
// cube to cuboid.
pub fn Story.add_frame(edit self, cut: Slice) {
  // The caption is never stale, and nothing is called a cube that isn't one.
  claim @chapters.size > 0 and @current().census == census.of(cut)
  claim if @current().is_cube { cube.is_cube(cut) }

  // A new caption comes exactly when the counts change.
  claim if (old @chapters).size == 0 or (old self).current().census != census.of(cut) {
    @chapters
      == old @chapters + [
        Chapter { first_frame: @frame_count, census: census.of(cut), is_cube: cube.is_cube(cut) },
      ]
  } else {
    last = (old self).current()
    @chapters
      == (old @chapters)[..(old @chapters).size - 1]
        + [Chapter { ..last, is_cube: last.is_cube and cube.is_cube(cut) }]
  }

  claim @frame_count == old @frame_count + 1

  @frame_count += 1
  counts = census.of(cut)
  if @chapters.size == 0 or @current().census != counts {
    @chapters.push(Chapter {
      first_frame: @frame_count,
      census: counts,
      is_cube: cube.is_cube(cut),
    })
  } else if @current().is_cube {
    @chapters[@chapters.size - 1].is_cube = cube.is_cube(cut)
  }
}
