// These tests run the command, with films and nets on both sides of its limits.
import server/scenarios { run_command }
import ./main { expect_mistake, first_frames, frames_saved, printed_by, with_tool }
import ./pose { Part, Plane }

type Few = Int where 1 <= it <= 6
type AnyStep = aim(Part) | jump(Plane, i8) | glide(Plane, i8, Few) | pass(Few) | hold(Few)
type AnyScript = List<AnyStep> where 1 <= it.size <= 4

fn AnyStep.source(self) -> Text {
  match self {
    :aim(part) => "aim {part.name}"
    :jump(plane, degrees) => "turn {plane.name} {degrees}"
    :glide(plane, degrees, count) => "turn {plane.name} {degrees} and travel to 0.2 over {count}"
    :pass(count) => "pass over {count}"
    :hold(count) => "hold {count}"
  }
}

// A file is in the folder's way, so a film that's accepted stops there, before it's drawn.
fn is_refused(arguments: Str) -> Bool {
  result = run_command("-o pass.txt {arguments}")
  expect result.stdout == ""
  expect (result.exit_code == 1 and result.stderr.contains("the frames weren't all saved"))
    or (result.exit_code == 2 and result.stderr.contains("--big"))
  result.exit_code == 2
}

test "a film of more than 10,000 frames is refused" with scenarios {
  with_tool(() => expect_mistake("5-cell --do 'hold 10000; travel to 2'", "--big"))
}

test "any script may have 10,000 frames, and no more" (steps: AnyScript) with scenarios {
  source = steps.map(step => step.source()).join("; ")
  with_tool(() => {
    spare = 10_000 - frames_saved("5-cell --do '{source}'")
    expect not is_refused("5-cell --do 'hold {spare}; {source}'")
    expect is_refused("5-cell --do 'hold {spare + 1}; {source}'")
  })
}

test "frames times edges may come to 10,000,000, and no more" with scenarios {
  (solid, edges) = each(("120-cell", 1200), ("25x40", 2000), ("31+31", 1023), ("100x101", 20_200))
  source = each("hold 1", "aim edge", "travel to 2")
  with_tool(() => {
    spare = 10_000_000 / edges - 1
    expect not is_refused("{solid} --do 'hold {spare}; {source}'")
    expect is_refused("{solid} --do 'hold {spare + 1}; {source}'")
    expect not is_refused("{solid} --do 'hold {spare + 1}; {source}' --big")
  })
}

test "a film that's plainly too big is refused without building its solid" with scenarios {
  with_tool(() => {
    expect is_refused(each("1000+1000", "1000x1000", "1000+1000 --do 'hold 1000000000000'"))
  })
}

test "a dry run has no limit" with scenarios {
  with_tool(() => {
    expect printed_by("5-cell -n --do 'hold 10000; travel to 2'")
      .ends_with("frame 10001  nothing\n")
    expect printed_by("25x40 -n --do 'travel to 2; hold 5001'").ends_with("  nothing\n")
  })
}

// The slice of 3x8 is a prism with 10 faces at first, and one with 5 after the turns.
const tens_and_a_five =
  "3x8 --do 'turn xz 90 and turn yw 90; hold 200; turn xz -90 and turn yw -90'"

test "nets may have 2,000 faces in all and no more, unless it's a dry run" with scenarios {
  big = each("", "--big")
  with_tool(() => {
    // A file is in the folder's way, so nets that are accepted stop there.
    accepted = run_command("{tens_and_a_five} {big} -o pass.txt --net {first_frames(200)},7")
    expect accepted.exit_code == 1 and accepted.stderr.contains("the frames weren't all saved")

    too_many = "{tens_and_a_five} {big} --net {first_frames(201)}"
    expect_mistake(too_many, "--net: the nets have 2,005 faces in all")
    expect printed_by("{too_many} -n").count("\nnet ") == 201
  })
}

test "the faces that all chooses count toward the limit" with scenarios {
  with_tool(() => {
    expect_mistake("600-cell --do 'aim corner; pass; pass' --net all --big", "--net: the nets have")
  })
}
