// Reads the script of a solid's turns and travel. README.md describes its language.
import ./pose { Part, Plane }

pub type Frames = Size where it >= 1

const default_pass_frames: Frames = 48

pub data Turn { plane: Plane, degrees: F64 }

// Turns and travel that happen together.
pub data Motion { turns: List<Turn> = [], destination: F64? = none }

// `aim` and `jump` take no time, and draw nothing. A hold is a glide with no motion.
pub type Step = aim(Part) | jump(Motion) | glide(Motion, Frames) | pass(Frames)

pub table Problem | message: Str {
  bad_step        | "a step begins with turn, travel, aim, pass or hold"
  bad_turn        | "expected a plane and an angle in degrees, as in `turn xw 90`"
  bad_plane       | "a plane is one of xy, xz, xw, yz, yw and zw"
  bad_travel      | "expected a place on the w axis, as in `travel to 0.5`"
  two_travels     | "a step can only travel to one place"
  bad_and         | "`and` goes between turns and travel, as in `turn xw 90 and travel to 1`"
  bad_aim         | "expected `aim corner`, `aim edge`, `aim face` or `aim cell`"
  bad_pass        | "expected `pass`, or a number of frames as in `pass over 60`"
  bad_frames      | "expected a whole number of frames, 1 or more, as in `hold 12` or `over 24`"
}

pub data Mistake { line: Int, step: Text, problem: Problem }

pub fn parse(source: Str) -> List<Step> {
  var steps = List<Step>()
  unix_text = source.trim_prefix("\u{feff}").replace("\r\n", "\n").replace("\r", "\n")
  for index, line in unix_text.lines() {
    (code, _) = line.cut('#')
    for text in code.split(';') {
      if text.is_blank() { continue }
      step = parse_step(text.words().list()) catch problem {
        fail Mistake { line: index + 1, step: text.trim(), problem }
      }

      steps.push(step)
    }
  }

  steps
}

fn parse_step(words: [Str]) -> Step {
  match words {
    ["aim", part] => :aim(Part.from_name(part) else fail Problem.bad_aim)
    ["aim", ..] => fail Problem.bad_aim
    ["pass"] => :pass(default_pass_frames)
    ["pass", "over", ..] => :pass(parse_frames(words[2..]))
    ["pass", ..] => fail Problem.bad_pass
    ["hold", ..] => :glide(Motion {}, parse_frames(words[1..]))
    ["turn", ..] | ["travel", ..] => {
      over = words.find_where(word => word == "over") else return :jump(parse_motion(words))
      :glide(parse_motion(words[..over]), parse_frames(words[over + 1..]))
    }
    else => fail Problem.bad_step
  }
}

fn parse_motion(words: [Str]) -> Motion {
  var motion = Motion {}
  for clause in words.split_where(word => word == "and") {
    match clause {
      ["turn", plane, degrees] => motion.turns.push(Turn {
        plane: Plane.from_name(plane) else fail Problem.bad_plane,
        degrees: parse_number(degrees) else fail Problem.bad_turn,
      })
      ["turn", ..] => fail Problem.bad_turn
      ["travel", "to", place] => {
        if motion.destination is not none { fail Problem.two_travels }
        destination = parse_number(place) else fail Problem.bad_travel
        motion.destination = destination
      }
      ["travel", ..] => fail Problem.bad_travel
      else => fail Problem.bad_and
    }
  }

  motion
}

fn parse_number(word: Str) -> F64? {
  number = try word.to_float()
  if number.is_finite() { number } else { none }
}

fn parse_frames(words: [Str]) -> Frames {
  [word] = words else fail Problem.bad_frames
  count = word.parse_digits(10) else fail Problem.bad_frames
  Frames.of(count) else fail Problem.bad_frames
}
