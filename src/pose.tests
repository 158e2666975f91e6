import ./samples { solid_named, two_polygons }
import ./solids { Regular }

fn is_at(a: Vec4, b: Vec4) -> Bool { (a - b).length() < 1e-12 }

expect is_at(Pose().turned(:xw, 90).place(vec4(1, 2, 3, 0)), vec4(0, 2, 3, 1))
expect is_at(Pose().turned(:yz, 360e9 - 90).place(vec4(1, 2, 3, 4)), vec4(1, 3, -2, 4))

test "turns are about the fixed axes, in order, and about the solid's own center" {
  pose = Pose().moved_to(0.5).turned(:xy, 90).turned(:yw, 90)
  expect is_at(pose.place(vec4(1, 0, 0, 0)), vec4(0, 0, 0, 1.5))
}

test "turning never stretches or mirrors a solid" (turns: List<(Plane, i16)>) {
  var pose = Pose()
  for (plane, degrees) in turns { pose = pose.turned(plane, F64(degrees)) }
  expect pose.rows.all(row => row.length().is_near(1, 1e-12))
  expect is_at(space.cross(pose.rows[1], pose.rows[2], pose.rows[3]), pose.rows[0])
}

test "the part that's aimed leads, all at once and alone" {
  (name, part, corner_count) = each(
    ("tesseract", Part.corner, 1),
    ("tesseract", Part.edge, 2),
    ("tesseract", Part.face, 4),
    ("tesseract", Part.cell, 8),
    ("5-cell", Part.face, 3),
    ("120-cell", Part.cell, 20),
    ("3x7", Part.edge, 2),
    ("3+7", Part.cell, 4),
  )
  solid = solid_named(name)
  pose = Pose().turned(:xw, 17).aimed(solid, part)
  heights = solid.corners.map(corner => pose.place(corner).w)
  expect heights.count(w => heights.all(other => other < w + 1e-13)) == corner_count
}

// The w axis goes through the part that leads, at right angles to it.
fn expect_aimed(solid: Polytope, part: Part) {
  pose = Pose().aimed(solid, part)
  placed = solid.corners.map(corner => pose.place(corner))
  front = placed.max_by(corner => corner.w) else panic("a solid has corners")
  leaders = placed.filter(corner => corner.w > front.w - 1e-13).map(corner => corner.xyz())
  match part {
    :corner => expect leaders is [tip] and tip.length() < 1e-12
    :edge => expect leaders is [from, to] and (from + to).length() < 1e-12
    :face => {
      across = (leaders[1] - leaders[0]).cross(leaders[leaders.size - 1] - leaders[0])
      expect across.length() > 1e-9
      expect leaders.all(corner => corner.dot(across).abs() < 1e-9 * across.length())
    }
    :cell => expect solid.cells.any(cell => is_at(pose.rotate(cell.normal), vec4(0, 0, 0, 1)))
  }
}

type Few = Int where 3 <= it <= 40

test "any two polygons' solid is aimed straight along +w" (p: Few, q: Few, is_prism: Bool) {
  solid = two_polygons(p, q, is_prism)
  for part in Part.all { expect_aimed(solid, part) }
}

test "a regular or a round solid is aimed straight along +w" {
  names = ["3x1000", "1000x3", "3+1000", "1000+3"].map(name => "{name}")
    + Regular.all.map(regular => "{regular.title}")
  solid = solid_named(each(names))
  for part in Part.all { expect_aimed(solid, part) }
}
