// Draws a film and saves it in a folder, while its list of shapes is printed.
import ./census { Caption }
import ./cube
import ./flipbook
import ./folder { Folder }
import ./listing { Listing }
import ./picture { Frame }
import ./polytope { Polytope }
import ./pose { Pose }
import ./printout { Model }
import ./script { Step }
import ./shell { Shell }
import ./slice { Slice }
import ./story { Story }
import ./timeline
import ./wanted { Nets }

pub fn save(title: Str, solid: Polytope, steps: [Step], nets: Nets, out: Path) {
  // Nothing is printed if the folder can't be made, but the heading doesn't wait for another run.
  folder.make(out)
  var listing = Listing.start(title, solid, nets)
  var recording = Recording { title, solid, nets, folder: Folder.take_over(out) }
  timeline.play(solid, steps, pose => recording.add_frame(pose, edit listing))

  listing.print_new_shapes()
  recording.save_waiting(listing.story)
  listing.print_nets()
  recording.save_pages(listing.story)
}

type Recording {
  title: Str,
  solid: read Polytope,
  nets: read Nets,
  folder: Folder,
  // The frames that can't be drawn until their name is settled. Only their poses are kept, since
  // those take less memory than slices.
  waiting: Map<Int, Pose> = Map(),
  // The slices that get a net, by their frames.
  shells: Map<Int, Shell> = Map(),
}
  claim every _, pose in @waiting { cube.is_cube(slice.cut(@solid, pose)) }

// Cuts the next frame's slice and lists it, and saves the frames whose names are then settled.
fn Recording.add_frame(edit self, pose: Pose, edit listing: Listing) {
  cut = slice.cut(@solid, pose)
  listing.add_frame(cut)
  number = listing.story.frame_count
  if @nets.shell_for(number, cut) is some(shell) { @shells[number] = shell }

  if listing.story.is_settled() {
    @save_waiting(listing.story)
    @save_frame(number, pose, cut, listing.story.current())
  } else {
    @waiting[number] = pose
  }
}

fn Recording.save_waiting(edit self, story: Story) {
  for number, pose in @waiting {
    cut = slice.cut(@solid, pose)
    caption = Caption { census: census.of(cut), is_cube: story.caption_of(number).is_cube }
    @save_frame(number, pose, cut, caption)
  }

  @waiting.clear()
}

fn Recording.save_frame(self, number: Int, pose: Pose, take cut: Slice, take caption: Caption) {
  proved require identical(cut, slice.cut(@solid, pose))
  proved require caption.census == census.of(cut)
  proved require if caption.is_cube { cube.is_cube(cut) }

  frame = Frame { title: @title, number, pose, slice: cut, caption }
  @folder.save_frame(number, picture.draw(@solid, frame))
}

fn Recording.save_pages(self, story: Story) {
  models =
    @shells.map((frame, shell) => Model { frame, name: story.caption_of(frame).name(), shell })
  sheets: Text? = if models.is_empty() { none } else { printout.page(@title, models, @nets.radius) }
  @folder.save_pages(nets: sheets, flipbook: flipbook.page(@title, story))

  frames = story.frame_count.with_noun("frame", "frames")
  Console.print("saved {frames}; to watch, open {@folder.flipbook_path()}")
  if sheets is not none {
    nets = models.size.with_noun("net", "nets")
    Console.print("saved {nets}; to print, open {@folder.nets_path()}")
  }
}
