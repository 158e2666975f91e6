import ./solids

fn is_at(a: Vec4, b: Vec4) -> Bool { (a - b).length() < 1e-12 }

expect is_at(Pose().turned(:xw, 90).place(vec4(1, 2, 3, 0)), vec4(0, 2, 3, 1))
expect is_at(Pose().turned(:yz, 360e9 - 90).place(vec4(1, 2, 3, 4)), vec4(1, 3, -2, 4))

test "turns are about the fixed axes, in order, and about the solid's own center" {
  pose = Pose().moved_to(0.5).turned(:xy, 90).turned(:yw, 90)
  expect is_at(pose.place(vec4(1, 0, 0, 0)), vec4(0, 0, 0, 1.5))
}

test "turning never stretches or mirrors a solid" (turns: List<(Plane, i16)>) {
  var pose = Pose()
  for (plane, degrees) in turns { pose = pose.turned(plane, F64(degrees)) }
  expect pose.rows.all(row => row.length().is_near(1, 1e-12))
  expect is_at(space.cross(pose.rows[1], pose.rows[2], pose.rows[3]), pose.rows[0])
}

test "the part that's aimed leads, all at once and alone" {
  (name, part, corner_count) = each(
    ("tesseract", Part.corner, 1),
    ("tesseract", Part.edge, 2),
    ("tesseract", Part.face, 4),
    ("tesseract", Part.cell, 8),
    ("5-cell", Part.face, 3),
    ("120-cell", Part.cell, 20),
    ("3x7", Part.edge, 2),
    ("3+7", Part.cell, 4),
  )
  solid = (solids.parse(name) else panic("the name is known")).build()
  pose = Pose().turned(:xw, 17).aimed(solid, part)
  heights = solid.corners.map(corner => pose.place(corner).w)
  expect heights.count(w => heights.all(other => other < w + 1e-13)) == corner_count
}
