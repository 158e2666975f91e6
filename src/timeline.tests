import ./census { by_counts }
import ./samples { FewTurns }
import ./solids { Solid }
import ./space { vec4 }

fn tesseract() -> Polytope { Solid.regular(:tesseract).build() }

fn poses(source: Str) -> List<Pose> {
  var shown = List<Pose>()
  play(tesseract(), script.parse(source), pose => shown.push(pose))
  shown
}

fn positions(source: Str) -> List<F64> { poses(source).map(pose => pose.position) }

expect positions("") == [0]
expect positions("travel to -1; travel to 1 over 4; hold 2") == [-0.5, 0, 0.5, 1, 1, 1]
expect positions("hold 1; travel to 0.5; aim edge") == [0, 0.5]
expect positions("travel to -1.7e308; travel to 1.7e308 over 2") == [0, 1.7e308]

test "a turn is spread evenly over its frames, and the next step goes on from its end" {
  angles = poses("turn xw 90 over 3; turn xw -20").map(pose => {
    tip = pose.place(vec4(1, 0, 0, 0))
    tip.w.atan2(tip.x).to_degrees().round_to(9)
  })

  expect angles == [30, 60, 90, 70]
}

test "a pass has at least the frames that were asked for, and only moves forward" {
  frames = each(1, 7, 48, 100)
  shown = positions("turn xw 10 and turn yw 20; pass over {frames}")
  expect shown.size >= frames
  for at in 1..shown.size { expect shown[at - 1] < shown[at] }
}

test "a pass in one frame still shows every shape that a slow journey finds" (turns: FewTurns) {
  solid = Solid.duoprism(3, 4).build()
  setup = turns.map(((plane, degrees)) => "turn {plane.name} {degrees}; ").join("")
  var seen = Set<Text>()
  play(solid, script.parse("{setup}pass over 1"), pose => {
    seen.add(by_counts(census.of(slice.cut(solid, pose))).line())
  })

  play(solid, script.parse("{setup}travel to -1.1; travel to 1.1 over 100"), pose => {
    expect seen.has(by_counts(census.of(slice.cut(solid, pose))).line())
  })
}
