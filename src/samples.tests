// The solids, poses and shapes that several modules' tests start from.
import ./flat { Shape, point }
import ./polytope { Polytope }
import ./pose { Plane, Pose }
import ./solids { Sides, Solid }

pub fn solid_named(name: Str) -> Polytope {
  (solids.parse(name) else panic("there's no solid called {name}")).build()
}

pub fn two_polygons(p: Sides, q: Sides, is_prism: Bool) -> Polytope {
  (if is_prism { Solid.duoprism(p, q) } else { Solid.duopyramid(p, q) }).build()
}

pub type FewSides = Int where 3 <= it <= 9

pub type Small =
  | five_cell
  | twenty_four_cell
  | duoprism(FewSides, FewSides)
  | duopyramid(FewSides, FewSides)

pub fn Small.build(self) -> Polytope {
  solid: Solid = match self {
    :five_cell => :regular(:five_cell)
    :twenty_four_cell => :regular(:twenty_four_cell)
    :duoprism(p, q) => :duoprism(p, q)
    :duopyramid(p, q) => :duopyramid(p, q)
  }

  solid.build()
}

// Each turn is by a number of steps.
pub type FewTurns = List<(Plane, i8)> where it.size <= 4

pub fn after_turns(start: Pose, turns: FewTurns, step_degrees: F64) -> Pose {
  var pose = start
  for (plane, steps) in turns { pose = pose.turned(plane, F64(steps) * step_degrees) }
  pose
}

pub type Digits = Int where 3 <= it <= 14

// A very small number, of any size from well below the slice's tolerances to well above them.
pub data Hair { steps: i8, digits: Digits }

pub fn Hair.size(self) -> F64 { F64(@steps) * F64(10).powi(-@digits) }

pub type FewHairs = List<(Plane, Hair)> where it.size <= 4

pub fn after_hairs(start: Pose, turns: FewHairs) -> Pose {
  var pose = start
  for (plane, degrees) in turns { pose = pose.turned(plane, degrees.size()) }
  pose
}

pub fn shape(corners: [(F64, F64)]) -> Shape { Shape(corners.map(((x, y)) => point(x, y))) }
