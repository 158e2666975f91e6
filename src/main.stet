// The command line.
import cli
import io
import system
import ./budget { TooBig, TooManyFaces }
import ./census { Caption }
import ./cube
import ./flipbook
import ./folder { Folder }
import ./measure { Radius }
import ./picture { Frame }
import ./polytope { Polytope }
import ./pose { Pose }
import ./printout { Model }
import ./script { Step }
import ./shell { Shell }
import ./slice
import ./solids { Solid }
import ./story { Story }
import ./timeline
import ./wanted { BadNet }

const tour = "aim corner; pass; aim cell; travel to 0; turn xw 90 and turn yw 180 over 48"

// Turns a four-dimensional solid and carries it through our space, naming each shape that its slice
// becomes. Each frame is saved as SVG, with the solid's shadow beside the slice.
//
// SOLID is tesseract (the default), 5-cell, 16-cell, 24-cell, 120-cell or 600-cell. Or combine two
// polygons by their numbers of sides: 3x5 is a duoprism, and 3+5 is a duopyramid.
//
// A script has one step on each line, or between semicolons:
//   aim corner                   point a corner, edge, face or cell along +w
//   turn xw 90 over 24           turn by degrees in xy, xz, xw, yz, yw or zw
//   travel to 0.5 over 24        move the center along w (the solid's radius is 1)
//   turn xw 90 and travel to 1   do both at once, and with no "over", between frames
//   pass over 48                 go right through our space, and show every shape
//   hold 12                      stay still
data Options {
  solid: Text = "tesseract",
  script: cli.File?,  // read the script from this file
  steps: Text?,  // or give the script itself
  out: List<cli.File>,  // save the frames in the last folder given, and not in ./frames
  dry_run: Bool,  // only name the shapes, and save nothing
  big: Bool,  // save a film of over 10,000 frames, or 10,000,000 frames times edges
  net: Text?,  // make paper nets of the slices in these frames, as in 3,5,6, or all for each shape
  radius: Radius?,  // the solid's radius in the nets, in millimeters, or 50 if it isn't given
}
  where script is none or steps is none, "give --script or --do, but not both",
    radius is none or net is not none, "--radius needs --net"

Options is cli.Cli {
  solid as "SOLID",
  script as "-s --script FILE",
  steps as "-d --do STEPS",
  out as "-o --out FOLDER",
  dry_run as "-n --dry-run",
  net as "--net FRAMES",
  radius as "--radius MM"
}

type BadInput { message: Text }

// The frames that get a net, each with its number of faces.
data Nets { faces_by_frame: Map<Int, Size>, radius: Radius }

fn choose_solid(name: Str) -> Solid {
  claim if succeeds { solids.parse(name) == result }

  solids.parse(name) else {
    titles = solids.Regular.all.map(regular => regular.title).join(", ")
    fail BadInput {
      message: "there's no solid called \"{name}\". Try {titles}, or two polygons with 3 to {solids.max_sides} sides, as in 3x5 or 3+5",
    }
  }
}

fn read_script(options: Options) -> List<Step> {
  claim if succeeds { script.parse returned _ }
  claim never uses files except [io.read_text]

  source: Text = match options.script {
    some(file) => io.read_text(file.path()) catch e { fail BadInput { message: "{e}" } }
    none => options.steps else tour
  }

  script.parse(source) catch mistake {
    fail BadInput { message: "line {mistake.line}, \"{mistake.step}\": {mistake.problem.message}" }
  }
}

fn run(options: Options) {
  // No file is touched until the solid's name and the whole script have been accepted.
  claim before film(_, _, _, _, _) { choose_solid returned _ and read_script returned _ }
  claim never uses files except [read_script, film]
  claim before film(_, _, _, _, out) {
    if options.dry_run { out is none }
  }

  // Nor is any until this film's size has been accepted, which only --big or a dry run skips.
  claim before film(_, filmed, played, _, _) {
    options.big or options.dry_run or budget.check(filmed, played) returned _
  }

  claim if options.big or options.dry_run {
    budget.check_early never called and budget.check never called
  }

  // Nor until the nets' frames have been found, and their faces counted. Only a dry run has no
  // limit.
  claim before film(_, _, _, _, _) { options.net is none or wanted.find returned _ }
  claim before film(_, _, _, made, _) {
    options.dry_run or budget.check_nets(made.faces_by_frame) returned _
  }

  claim if options.dry_run { budget.check_nets never called }

  choice = choose_solid(options.solid)
  steps = read_script(options)
  request = options.net.map(list => wanted.parse(list))
  has_limit = not options.big and not options.dry_run
  if has_limit { budget.check_early(choice, steps) }
  solid = choice.build()
  if has_limit { budget.check(solid, steps) }

  nets = Nets {
    faces_by_frame: request.map(frames => wanted.find(frames, solid, steps)) else Map(),
    radius: options.radius else measure.default_radius,
  }

  if not options.dry_run { budget.check_nets(nets.faces_by_frame) }

  out: Path = options.out.last()?.path() else "frames"
  film(choice.title(), solid, steps, nets, if options.dry_run { none } else { out })
}

// Prints each new caption and each net's size, and saves the frames and nets if there's a folder.
fn film(title: Str, solid: Polytope, steps: [Step], nets: Nets, out: Path?) {
  claim never uses files except [io.make_folders, Folder.take_over, io.save, io.sync]
  claim if out is none {
    io.make_folders never called
      and Folder.take_over never called
      and io.save never called
      and io.sync never called
  }

  if out is some(path) { folder.make(path) }
  Console.print("{title}: {solid.summary()}")
  held: Folder? = if out is some(path) { Folder.take_over(path) } else { none }

  var story = Story(), printed: Size = 0, waiting = Map<Int, Pose>(), shells = Map<Int, Shell>()
  var sizes = Map<Int, Text>()
  timeline.play(solid, steps, pose => {
    invariant every _, kept in waiting { cube.is_cube(slice.cut(solid, kept)) }

    cut = slice.cut(solid, pose)
    story.add_frame(cut)
    (number, caption) = (story.frame_count, story.current())
    if nets.faces_by_frame.has(number) {
      :solid(shell) = cut else panic("only a solid slice is chosen for a net")
      sizes[number] = measure.summary(shell, nets.radius)
      if out is not none { shells[number] = shell }
    }

    // A cube may yet stretch, and then all of its chapter is a cuboid. So it waits for its name.
    if caption.is_cube {
      if out is not none { waiting[number] = pose }
      return
    }

    print_chapters(story, edit printed)
    if held is some(folder) {
      save_waiting(folder, title, solid, story, waiting)
      waiting.clear()
      frame = Frame { title, number, pose, slice: cut, caption }
      folder.save_frame(number, picture.draw(solid, frame))
    }
  })

  print_chapters(story, edit printed)
  if held is some(folder) { save_waiting(folder, title, solid, story, waiting) }
  for number, size in sizes {
    Console.print("net   {"{number}".pad_start(4)}  {story.caption_of(number).name()}: {size}")
  }

  if held is some(folder) {
    models =
      shells.map((frame, shell) => Model { frame, name: story.caption_of(frame).name(), shell })
    save_pages(folder, title, story, models, nets.radius)
  }
}

// Prints the chapters that haven't been printed yet.
fn print_chapters(story: Story, edit printed: Size) {
  for chapter in story.chapters[printed..] {
    Console.print("frame {"{chapter.first_frame}".pad_start(4)}  {chapter.caption.line()}")
  }

  printed = story.chapters.size
}

// Saves frames whose name is now settled. They're cut again, since a pose takes less memory to
// keep.
fn save_waiting(
  folder: Folder,
  title: Str,
  solid: Polytope,
  story: Story,
  waiting: Map<Int, Pose>,
) {
  proved require every _, pose in waiting { cube.is_cube(slice.cut(solid, pose)) }

  for number, pose in waiting {
    cut = slice.cut(solid, pose)
    caption = Caption { census: census.of(cut), is_cube: story.caption_of(number).is_cube }
    frame = Frame { title, number, pose, slice: cut, caption }
    folder.save_frame(number, picture.draw(solid, frame))
  }
}

fn save_pages(folder: Folder, title: Str, story: Story, models: [Model], radius: Radius) {
  sheets: Text? = if models.is_empty() { none } else { printout.page(title, models, radius) }
  folder.save_pages(nets: sheets, flipbook: flipbook.page(title, story))

  frames = story.frame_count.with_noun("frame", "frames")
  Console.print("saved {frames}; to watch, open {folder.flipbook_path()}")
  if sheets is not none {
    nets = models.size.with_noun("net", "nets")
    Console.print("saved {nets}; to print, open {folder.nets_path()}")
  }
}

fn main() -> u8 {
  claim never uses files except [run]

  // A second script mustn't replace the first. --out is a list, so that it alone can be overridden.
  options = cli.read<Options>("shadows", reject_repeats: true) catch e { return cli.report(e) }
  run(options) catch e {
    return match e {
      BadInput(bad) => io.report(2, "shadows: {system.unquoted_line(bad.message)}")
      TooBig(limit) => {
        why = system.unquoted_line(limit.message())
        io.report(2, "shadows: the film is too big: {why}. --big saves it anyway")
      }
      BadNet(bad) => io.report(2, "shadows: --net: {system.unquoted_line(bad.message())}")
      TooManyFaces(many) => io.report(2, "shadows: --net: {system.unquoted_line(many.message())}")
      io.Error(reason) => io.report(1, "shadows: the frames weren't all saved: {reason}")
    }
  }

  0
}
