import ./samples { FewTurns, after_turns, two_polygons }
import ./solids { Solid }

fn hidden_count(sketch: Sketch) -> Int { sketch.lines.count(line => line.is_hidden) }

test "a cube hides three edges, and the tesseract's shadow hides all but its outer cube's nine" {
  tesseract = Solid.regular(:tesseract).build()
  cube = of_slice(tesseract, Pose(), slice.cut(tesseract, Pose()))
  expect cube.lines.size == 12 and hidden_count(cube) == 3
  expect cube.patches.count(patch => patch.is_hidden) == 3

  shadow = of_shadow(tesseract, Pose())
  expect shadow.lines.size == 32 and hidden_count(shadow) == 32 - 9
}

test "a flat slice shows one side and every edge" {
  tesseract = Solid.regular(:tesseract).build()
  pose = Pose().aimed(tesseract, :face).turned(:xz, each(0.0, 180.0)).moved_to(F64(0.5).sqrt())
  square = of_slice(tesseract, pose, slice.cut(tesseract, pose))
  expect square.lines.size == 4 and hidden_count(square) == 0
  expect square.patches.count(patch => not patch.is_hidden) == 1
}

// Whether a short step from `spot` toward the camera ends strictly inside the hull.
fn is_covered(spot: Vec3, hull: [(Vec3, F64)]) -> Bool {
  hull.all(
    ((normal, distance)) => spot.dot(normal) < distance - 1e-9 or normal.dot(toward_camera) < 0
  )
}

// Tries the plane through every three points, and knows nothing of faces or cells.
fn hull_planes(points: [Vec3]) -> List<(Vec3, F64)> {
  var planes = List<(Vec3, F64)>()
  for i, a in points {
    for j, b in points[..i] {
      for c in points[..j] {
        across = (b - a).cross(c - a)
        if across.length() < 1e-9 { continue }
        for normal in [unit(across), unit(across).scale(-1)] {
          if points.all(point => (point - a).dot(normal) < 1e-10) {
            planes.push((normal, a.dot(normal)))
          }
        }
      }
    }
  }

  planes
}

fn expect_hidden_if_covered(sketch: Sketch, points: [Vec3], edges: [Edge]) {
  hull = hull_planes(points)
  expect sketch.lines.size == edges.size
  for at, edge in edges {
    (from, to) = (points[edge.0], points[edge.1])
    expect sketch.lines[at] == Line {
      from: flatten(from),
      to: flatten(to),
      is_hidden: is_covered(from.mix(to, 0.5), hull),
    }
  }
}

type Few = Int where 3 <= it <= 5

test "an edge is hidden exactly if the solid is in front of it" (
  p: Few,
  q: Few,
  is_prism: Bool,
  turns: FewTurns,
  position: i8,
) {
  solid = two_polygons(p, q, is_prism)
  pose = after_turns(Pose().moved_to(F64(position) / 200), turns, step_degrees: 7.5)

  shadow_points = solid.corners.map(corner => cast(pose.rotate(corner)))
  expect_hidden_if_covered(of_shadow(solid, pose), shadow_points, solid.edges)

  cut = slice.cut(solid, pose)
  if cut is :solid(shell) {
    expect_hidden_if_covered(of_slice(solid, pose, cut), shell.corners, shell.edges)
  }
}
