// The command line. Only this module reads or writes anything.
import cli
import io
import system
import ./census
import ./script { Step }
import ./slice
import ./solids { Solid }
import ./story { Story }
import ./timeline

const tour = "aim corner; pass; aim cell; travel to 0; turn xw 90 and turn yw 180 over 48"

// Turns a four-dimensional solid and carries it through our space, naming each shape that its slice
// becomes.
//
// SOLID is tesseract (the default), 5-cell, 16-cell, 24-cell, 120-cell or 600-cell. Or combine two
// polygons by their numbers of sides: 3x5 is a duoprism, and 3+5 is a duopyramid.
//
// A script has one step on each line, or between semicolons:
//   aim corner                   point a corner, edge, face or cell along +w
//   turn xw 90 over 24           turn by degrees in xy, xz, xw, yz, yw or zw
//   travel to 0.5 over 24        move the center along w (the solid's radius is 1)
//   turn xw 90 and travel to 1   do both at once, and with no "over", between frames
//   pass over 48                 go right through our space, and show every shape
//   hold 12                      stay still
data Options {
  solid: Text = "tesseract",
  script: cli.File?,  // read the script from this file
  steps: Text?,       // or give the script itself
} where script is none or steps is none, "give --script or --do, but not both"

Options is cli.Cli {
  solid as "SOLID", script as "-s --script FILE", steps as "-d --do STEPS"
}

// Each holds the message for the user.
type Failure = bad_input(Text)

fn choose_solid(name: Str) -> Solid {
  solids.parse(name) else {
    titles = solids.Regular.all.map(regular => regular.title).join(", ")
    fail Failure.bad_input(
      "there's no solid called \"{name}\". Try {titles}, or two polygons with 3 to {solids.max_sides} sides, as in 3x5 or 3+5"
    )
  }
}

fn read_script(options: Options) -> List<Step> {
  source: Text = match options.script {
    some(file) => io.read_text(file.path()) catch e { fail Failure.bad_input("{e}") }
    none => options.steps else tour
  }

  script.parse(source) catch mistake {
    fail Failure.bad_input("line {mistake.line}, \"{mistake.step}\": {mistake.problem.message}")
  }
}

fn run(options: Options) {
  choice = choose_solid(options.solid)
  steps = read_script(options)
  solid = choice.build()
  Console.print("{choice.title()}: {solid.summary()}")

  var story = Story()
  timeline.play(solid, steps, pose => {
    if story.add_frame(census.of(slice.cut(solid, pose))) {
      Console.print(
        "frame {"{story.frame_count}".pad_start(4)}  {story.current().census.caption()}"
      )
    }
  })
}

fn main() -> u8 {
  options = cli.read<Options>("shadows") catch e { return cli.report(e) }
  run(options) catch failure {
    return match failure {
      :bad_input(message) => io.report(2, "shadows: {system.unquoted_line(message)}")
    }
  }

  0
}
