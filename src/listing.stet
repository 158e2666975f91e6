// Prints the list of a film's shapes as it's played, and then the sizes of its nets. A dry run does
// only this.
import ./census
import ./cube
import ./measure
import ./polytope { Polytope }
import ./script { Step }
import ./slice { Slice }
import ./story { Story }
import ./timeline
import ./wanted { Nets }

pub fn print(title: Str, solid: Polytope, steps: [Step], nets: Nets) {
  var listing = Listing.start(title, solid, nets)
  timeline.play(solid, steps, pose => listing.add_frame(slice.cut(solid, pose)))
  listing.print_new_shapes()
  listing.print_nets()
}

pub type Listing {
  nets: read Nets,
  pub readonly story: Story = Story(),
  chapters_printed: Size = 0,
  net_sizes: Map<Int, Text> = Map(),
}

// Prints the list's heading.
pub fn Listing.start(title: Str, solid: Polytope, nets: Nets) -> Listing {
  Console.print("{title}: {solid.summary()}")
  Listing { nets }
}

pub fn Listing.add_frame(edit self, cut: Slice) {
  claim @story.chapters.size > 0 and @story.current().census == census.of(cut)
  claim if @story.current().is_cube { cube.is_cube(cut) }

  @story.add_frame(cut)
  number = @story.frame_count
  if @nets.shell_for(number, cut) is some(shell) {
    @net_sizes[number] = measure.summary(shell, @nets.radius)
  }

  if @story.is_settled() { @print_new_shapes() }
}

// Call this at the film's end too, for a last cube that was waiting for its name.
pub fn Listing.print_new_shapes(edit self) {
  for chapter in @story.chapters[@chapters_printed..] {
    Console.print("frame {column(chapter.first_frame)}  {chapter.caption.line()}")
  }

  @chapters_printed = @story.chapters.size
}

pub fn Listing.print_nets(self) {
  for number, size in @net_sizes {
    Console.print("net   {column(number)}  {@story.caption_of(number).name()}: {size}")
  }
}

fn column(frame: Int) -> Text { "{frame}".pad_start(4) }
