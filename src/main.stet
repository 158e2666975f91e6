// The command line.
import cli
import io
import system
import ./budget { TooBig, TooManyFaces }
import ./folder { Folder }
import ./listing
import ./measure { Radius }
import ./polytope { Polytope }
import ./recording
import ./script { Step }
import ./solids { Solid }
import ./wanted { BadNet, Nets }

const tour = "aim corner; pass; aim cell; travel to 0; turn xw 90 and turn yw 180 over 48"

// Turns a four-dimensional solid and carries it through our space, naming each shape that its slice
// becomes. Each frame is saved as SVG, with the solid's shadow beside the slice.
//
// SOLID is tesseract (the default), 5-cell, 16-cell, 24-cell, 120-cell or 600-cell. Or combine two
// polygons by their numbers of sides: 3x5 is a duoprism, and 3+5 is a duopyramid.
//
// A script has one step on each line, or between semicolons:
//   aim corner                   point a corner, edge, face or cell along +w
//   turn xw 90 over 24           turn by degrees in xy, xz, xw, yz, yw or zw
//   travel to 0.5 over 24        move the center along w (the solid's radius is 1)
//   turn xw 90 and travel to 1   do both at once, and with no "over", between frames
//   pass over 48                 go right through our space, and show every shape
//   hold 12                      stay still
data Options {
  solid: Text = "tesseract",
  script: cli.File?,  // read the script from this file
  steps: Text?,  // or give the script itself
  out: List<cli.File>,  // save the frames in the last folder given, and not in ./frames
  dry_run: Bool,  // only name the shapes, and save nothing
  big: Bool,  // save a film of over 10,000 frames, or 10,000,000 frames times edges
  net: Text?,  // make paper nets of the slices in these frames, as in 3,5,6, or all for each shape
  radius: Radius?,  // the solid's radius in the nets, in millimeters, or 50 if it isn't given
}
  where script is none or steps is none, "give --script or --do, but not both",
    radius is none or net is not none, "--radius needs --net"

Options is cli.Cli {
  solid as "SOLID",
  script as "-s --script FILE",
  steps as "-d --do STEPS",
  out as "-o --out FOLDER",
  dry_run as "-n --dry-run",
  net as "--net FRAMES",
  radius as "--radius MM"
}

type BadInput { message: Text }

fn choose_solid(name: Str) -> Solid {
  claim if succeeds { solids.parse(name) == result }

  solids.parse(name) else {
    titles = solids.Regular.all.map(regular => regular.title).join(", ")
    fail BadInput {
      message: "there's no solid called \"{name}\". Try {titles}, or two polygons with 3 to {solids.max_sides} sides, as in 3x5 or 3+5",
    }
  }
}

fn read_script(options: Options) -> List<Step> {
  claim if succeeds { script.parse returned _ }
  claim never uses files except [io.read_text]

  source: Text = match options.script {
    some(file) => io.read_text(file.path()) catch e { fail BadInput { message: "{e}" } }
    none => options.steps else tour
  }

  script.parse(source) catch mistake {
    fail BadInput { message: "line {mistake.line}, \"{mistake.step}\": {mistake.problem.message}" }
  }
}

fn run(options: Options) {
  // No file is touched until the solid's name and the whole script have been accepted.
  claim before film(_, _, _, _, _) { choose_solid returned _ and read_script returned _ }
  claim never uses files except [read_script, film]
  claim before film(_, _, _, _, out) {
    if options.dry_run { out is none }
  }

  // Nor is any until this film's size has been accepted, which only --big or a dry run skips.
  claim before film(_, filmed, played, _, _) {
    options.big or options.dry_run or budget.check(filmed, played) returned _
  }

  claim if options.big or options.dry_run {
    budget.check_early never called and budget.check never called
  }

  // Nor until the nets' frames have been found, and their faces counted. Only a dry run has no
  // limit.
  claim before film(_, _, _, _, _) { options.net is none or wanted.find returned _ }
  claim before film(_, _, _, made, _) {
    options.dry_run or budget.check_nets(made.faces_by_frame) returned _
  }

  claim if options.dry_run { budget.check_nets never called }

  choice = choose_solid(options.solid)
  steps = read_script(options)
  request = options.net.map(list => wanted.parse(list))
  has_limit = not options.big and not options.dry_run
  if has_limit { budget.check_early(choice, steps) }
  solid = choice.build()
  if has_limit { budget.check(solid, steps) }

  nets = Nets {
    faces_by_frame: request.map(frames => wanted.find(frames, solid, steps)) else Map(),
    radius: options.radius else measure.default_radius,
  }

  if not options.dry_run { budget.check_nets(nets.faces_by_frame) }

  out: Path = options.out.last()?.path() else "frames"
  film(choice.title(), solid, steps, nets, if options.dry_run { none } else { out })
}

// Prints each new caption and each net's size, and saves the frames and nets if there's a folder.
fn film(title: Str, solid: Polytope, steps: [Step], nets: Nets, out: Path?) {
  claim never uses files except [io.make_folders, Folder.take_over, io.save, io.sync]
  claim if out is none {
    io.make_folders never called
      and Folder.take_over never called
      and io.save never called
      and io.sync never called
  }

  match out {
    some(path) => recording.save(title, solid, steps, nets, path)
    none => listing.print(title, solid, steps, nets)
  }
}

fn main() -> u8 {
  claim never uses files except [run]

  // A second script mustn't replace the first. --out is a list, so that it alone can be overridden.
  options = cli.read<Options>("shadows", reject_repeats: true) catch e { return cli.report(e) }
  run(options) catch e {
    return match e {
      BadInput(bad) => io.report(2, "shadows: {system.unquoted_line(bad.message)}")
      TooBig(limit) => {
        why = system.unquoted_line(limit.message())
        io.report(2, "shadows: the film is too big: {why}. --big saves it anyway")
      }
      BadNet(bad) => io.report(2, "shadows: --net: {system.unquoted_line(bad.message())}")
      TooManyFaces(many) => io.report(2, "shadows: --net: {system.unquoted_line(many.message())}")
      io.Error(reason) => io.report(1, "shadows: the frames weren't all saved: {reason}")
    }
  }

  0
}
