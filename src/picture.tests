import ./solids { Solid }

fn drawn(solid: Polytope, pose: Pose) -> Text {
  cut = slice.cut(solid, pose)
  draw(solid, Frame { title: "a solid", number: 1, pose, slice: cut, census: census.of(cut) })
}

fn between(text: Str, start: Str, end: Str) -> Str {
  (_, some(rest)) = text.cut_text(start) else panic("the drawing has no {start}")
  rest.cut_text(end).0
}

// Returns the number of dashed lines and of plain ones.
fn line_counts(group: Str) -> (Int, Int) {
  var dashed = 0, plain = 0
  for path in group.lines().filter(line => line.contains("<path")) {
    if path.contains("stroke-dasharray") {
      dashed += path.count("M")
    } else {
      plain += path.count("M")
    }
  }

  (dashed, plain)
}

test "hidden edges are dashed, and the faces are counted" {
  svg = drawn(Solid.regular(:tesseract).build(), Pose())
  expect line_counts(between(svg, "id=\"shadow\"", "id=\"slice\"")) == (23, 9)
  expect line_counts(between(svg, "id=\"slice\"", "</g>")) == (3, 9)
  expect svg.contains(">cuboid<") and svg.contains(">6 quadrilaterals<")
  expect svg.contains(">8 corners − 12 edges + 6 faces = 2<")
}

test "a solid that's far away draws no slice" {
  svg = drawn(Solid.regular(:five_cell).build(), Pose().moved_to(each(-2.2, 2.2, 1e308)))
  expect svg.contains(">nothing<") and not svg.contains("<polygon")
  expect not svg.contains("NaN") and not svg.contains("inf")
}

// Casts a ray at the page from the camera, and returns the cell whose wall it enters the solid by.
fn cell_seen_at(solid: Polytope, pose: Pose, spot: Spot) -> Int? {
  origin = sketch.page_right.scale(spot.x) + sketch.page_up.scale(spot.y)
  solid.cells.find_min_by(cell => {
    normal = pose.rotate(cell.normal)
    slope = normal.xyz().dot(sketch.toward_camera)
    room = cell.distance + pose.position * normal.w - normal.xyz().dot(origin)
    if slope > 0 { room / slope } else { F64.infinity() }
  })
}

fn middle_of(points: Str) -> Spot {
  numbers =
    points.replace(",", " ").words().map(word => word.to_float() else panic("it's a number"))
  count = F64(numbers.size / 2)
  (x, y) =
    (numbers.chunks(2).map(pair => pair[0]).sum(), numbers.chunks(2).map(pair => pair[1]).sum())
  Spot { x: x / count - slice_panel.x, y: slice_panel.y - y / count }.scale(1 / slice_panel.scale)
}

test "in every frame, a face is painted in the color of the cell that's seen there" {
  solid = each(Solid.regular(:tesseract), Solid.regular(:twenty_four_cell), Solid.duopyramid(3, 5))
    .build()
  for step in 0..30 {
    angle = F64(step) * 7 + 3
    pose =
      Pose().turned(:xw, angle).turned(:yw, 2 * angle).turned(:zw, 20).moved_to(F64(step - 15) / 50)
    polygons =
      between(drawn(solid, pose), "id=\"slice\"", "</g>").split_text("<polygon").list()[1..]
    expect polygons.size > 0
    for polygon in polygons {
      cell = cell_seen_at(solid, pose, middle_of(between(polygon, "points='", "'")))
        else panic("a solid has cells")
      expect between(polygon, "fill='", "'") == "{palette.of_cell(cell)}"
    }
  }
}
