// Plays a script, and finds the solid's pose in each frame.
import ./polytope { Polytope }
import ./pose { Pose }
import ./script { Frames, Motion, Step }
import ./slice

// How far outside our space a pass begins and ends.
const pass_margin: F64 = 0.05

// Calls `show` with each frame's pose, in order. There's always at least one, since a script that
// doesn't end with a frame has its last pose shown.
pub fn play<E>(solid: Polytope, steps: [Step], show: fn(Pose) fails E) {
  var pose = Pose()
  for step in steps {
    match step {
      :aim(part) => pose = pose.aimed(solid, part)
      :jump(motion) => pose = part_way(pose, motion, 1)
      :glide(motion, frames) => {
        for frame in 1..=frames { show(part_way(pose, motion, F64(frame) / F64(frames))) }
        pose = part_way(pose, motion, 1)
      }
      :pass(frames) => pose = pass(solid, pose, frames, show)
    }
  }

  if steps.last() is none | some(:aim(_) | :jump(_)) { show(pose) }
}

// Each frame is worked out from the step's start, so that rounding errors don't add up.
fn part_way(start: Pose, motion: Motion, fraction: F64) -> Pose {
  var pose = start
  for turn in motion.turns { pose = pose.turned(turn.plane, turn.degrees * fraction) }
  destination = motion.destination else return pose
  pose.moved_to(between(start.position, destination, fraction))
}

// This form is exact at both ends, and can't overflow.
fn between(from: F64, to: F64, fraction: F64) -> F64 { from * (1 - fraction) + to * fraction }

// Carries the solid right through our space, and returns where it ends. The slice can only change
// shape as a corner arrives, and some shapes last for just that instant. So there's a frame at
// every arrival, and at least one between each two, even if that takes more than `frames`.
fn pass<E>(solid: Polytope, pose: Pose, frames: Frames, show: fn(Pose) fails E) -> Pose {
  stops = arrivals(solid, pose)
  (first, last) = (stops[0], stops[stops.size - 1])
  show(pose.moved_to(first - pass_margin))
  show(pose.moved_to(first))
  for at in 1..stops.size {
    (from, to) = (stops[at - 1], stops[at])

    // Rounding error mustn't turn a whole share into one frame more.
    share = (F64(frames) * (to - from) / (last - first) - 1e-6).ceil()
    count = max(2, share.to_int() else panic("a share is no more than the frames"))
    for frame in 1..=count {
      show(pose.moved_to(between(from, to, F64(frame) / F64(count))))
    }
  }

  beyond = pose.moved_to(last + pass_margin)
  show(beyond)
  beyond
}

// Returns the positions at which some corner is in our space, in rising order.
fn arrivals(solid: Polytope, pose: Pose) -> List<F64> {
  var stops = List<F64>()
  for position in solid.corners.map(corner => -pose.rotate(corner).w).sorted_by(w => w) {
    if stops.last() is some(previous) and position - previous <= slice.touching { continue }
    stops.push(position)
  }

  stops
}
