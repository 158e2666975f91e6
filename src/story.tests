import vectors { vec3 }
import ./pose { Pose }
import ./solids { Solid }

test "a shape that comes back begins a chapter of its own" {
  (nothing, point) = (Slice.nothing, Slice.point(vec3(0, 0, 0)))
  var story = Story()
  for cut in [nothing, nothing, point, point, point, nothing] { story.add_frame(cut) }
  expect story.chapters.map(chapter => chapter.first_frame) == [1, 3, 6]
}

test "a chapter is a cube only if each of its frames is" {
  tesseract = Solid.regular(:tesseract).build()
  (level, tilted) = (slice.cut(tesseract, Pose()), slice.cut(tesseract, Pose().turned(:xw, 30)))
  (cuts, names) = each(
    ([level, level, level], "cube cube cube"),
    ([level, level, tilted], "cuboid cuboid cuboid"),
    ([level, tilted, level], "cuboid cuboid cuboid"),
    ([tilted, level, level], "cuboid cuboid cuboid"),
    ([level, Slice.nothing, tilted], "cube nothing cuboid"),
    ([tilted, Slice.nothing, level], "cuboid nothing cube"),
  )
  var story = Story()
  for cut in cuts { story.add_frame(cut) }
  expect [1, 2, 3].map(frame => story.caption_of(frame).name()).join(" ") == names
}
