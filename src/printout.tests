// These tests read a net back from its page, and compare it with the slice.
import ./legible
import ./paper { Line, Sheet, blur }
import ./polytope { Polytope }
import ./pose { Part, Pose }
import ./samples { FewHairs, FewTurns, Hair, Small, after_hairs, after_turns, solid_named }
import ./script
import ./slice
import ./solids { Regular, Solid }
import ./space { Vec3 }
import ./timeline

fn sheets_of(shell: Shell, radius: Radius) -> List<Sheet> {
  paper.sheets(page("3x5 duoprism", [Model { frame: 12, name: "a shape", shell }], radius))
}

// Where a side of one of the slice's faces is drawn.
data Drawn { sheet: Int, face: Int, piece: Text, line: Line }

// Returns how far one of the slice's faces is from flat. That's only more than rounding error if
// its cell is level to within a hair, and then no flat paper could match its diagonals (see
// NOTES.md).
fn warp(corners: [Vec3]) -> F64 {
  spokes = corners.map(corner => corner - corners[0])
  var normal = spokes[0]
  for at in 2..spokes.size { normal = normal + spokes[at - 1].cross(spokes[at]) }
  var most: F64 = 0
  for spoke in spokes {
    most = max(most, spoke.dot(normal.normalize_or_zero()).abs())
  }

  most
}

// Expects each face once, at its true shape, the right way up and in its cell's color. Returns
// where each of their sides is, by the corners of the slice that it runs between.
fn expect_true_faces(sheets: [Sheet], shell: Shell, radius: Radius) -> Map<(Int, Int), Drawn> {
  var left = Map.of(shell.faces, face => ("{face.cell}", face)), sides = Map<(Int, Int), Drawn>()
  for index, sheet in sheets {
    for place, patch in sheet.faces {
      face = left.swap_remove(patch.element.get("data-cell") else "") else panic("it's drawn once")
      expect patch.element.get("fill") == "{palette.of_cell(face.cell)}"
      expect patch.corners.size == face.corners.size
      expect patch.area() >= -blur * patch.sides().map(side => paper.length(side)).sum()
      bend = warp(face.corners.map(corner => shell.corners[corner].scale(F64(radius))))
      for a, from in face.corners {
        for b, to in face.corners[..a] {
          real = (shell.corners[from] - shell.corners[to]).length() * F64(radius)
          is_side = a == b + 1 or (b == 0 and a == face.corners.size - 1)
          slack = if is_side { blur } else { blur + 2 * bend }
          expect paper.length((patch.corners[a], patch.corners[b])).is_near(real, slack)
        }
      }

      piece = patch.element.get("data-piece") else panic("a face is in a piece")
      for at, line in patch.sides() {
        ends = (face.corners[at], face.corners[(at + 1) % face.corners.size])
        sides[ends] = Drawn { sheet: index, face: place, piece, line }
      }
    }
  }

  expect left.is_empty()
  sides
}

fn expect_tidy_sheets(sheets: [Sheet]) {
  for index, sheet in sheets {
    expect sheet.root.get("width") == "190mm" and sheet.root.get("height") == "250mm"
    expect sheet.root.get("viewBox") == "0 0 190 250"
    expect sheet.words.starts_with(
      "3x5 duoprism · frame 12 · a shape|sheet {index + 1} of {sheets.size}|50 mm|"
    )
    expect paper.length(sheet.ruler[0]) == 50 and not sheet.faces.is_empty()

    has_pointers = sheet.numbers.any(number => not number.pointer.is_empty())
    expect sheet.words.contains("copy each blue number onto the back") == has_pointers

    patches = sheet.faces + sheet.tabs
    for patch in patches + sheet.numbers.map(number => number.box) {
      expect patch.corners.all(corner => 0.5 < corner.x < 189.5 and 13 < corner.y < 249.5)
    }

    paper.expect_apart(patches)
    legible.expect_clear_numbers(sheet)
  }
}

// Returns how many tabs stand on the whole of this side. Each is pale, and is cut out all round.
fn tabs_on(sheet: Sheet, half: Drawn) -> Int {
  tabs = sheet.tabs.filter(tab => paper.is_reverse(tab.sides()[0], half.line))
  for tab in tabs {
    expect tab.element.get("fill") == "#eeeeee"
    expect tab.corners.any(corner => paper.left_of(half.line, corner) < -0.249)
    expect tab.sides()[1..].all(side => paper.times_drawn(sheet.heavy, side) > 0)
  }

  tabs.size
}

// An edge is either one thin line between two faces, or is cut apart and has one tab. A sliver's
// lines are too close together to tell which is which.
fn expect_edges(sheets: [Sheet], shell: Shell, sides: Map<(Int, Int), Drawn>) {
  has_slivers = sheets.any(sheet => sheet.faces.any(face => {
    face.area() < 0.01 or face.sides().any(side => paper.length(side) < 0.01)
  }))

  var folds = 0, tab_count = 0
  for (from, to) in shell.edges {
    halves = [(from, to), (to, from)].map(ends => sides.get(ends) else panic("it's drawn"))
    thin = halves.map(half => paper.times_drawn(sheets[half.sheet].thin, half.line))
    heavy = halves.map(half => paper.times_drawn(sheets[half.sheet].heavy, half.line))
    is_joined =
      halves[0].piece == halves[1].piece and paper.is_reverse(halves[0].line, halves[1].line)
    tabs = halves.map(half => tabs_on(sheets[half.sheet], half))
    is_folded = is_joined and tabs == [0, 0]
    if not is_folded and paper.length(halves[0].line) >= 5 { expect tabs.sum() == 1 }
    tab_count += tabs.sum()
    if has_slivers {
      expect thin[0] + heavy[0] > 0 and thin[1] + heavy[1] > 0
    } else if is_folded and heavy == [0, 0] {
      expect thin == [1, 1]
      folds += 1
    } else {
      expect thin == tabs
        and tabs.sum() <= 1
        and (tabs.sum() == 1 or paper.length(halves[0].line) < 5)
      for at in 0..2 { expect (heavy[at] == 0) == (tabs[at] == 1) }
    }
  }

  expect has_slivers or tab_count == sheets.sum(sheet => sheet.tabs.size)
  pieces = Set.of(sides.map((_, half) => half.piece))
  if not has_slivers { expect folds == shell.faces.size - pieces.size }
}

// Each edge with a tab has a number at both halves, which is printed nowhere else.
fn expect_numbers(sheets: [Sheet], shell: Shell, sides: Map<(Int, Int), Drawn>) {
  var unused = Map<Text, List<(Int, paper.Number)>>()
  for index, sheet in sheets {
    for number in sheet.numbers { unused.get_or_insert(number.text, []).push((index, number)) }
  }

  expect unused.all((_, places) => places.size == 2)
  expect unused.size == sheets.sum(sheet => sheet.tabs.size)
  for (from, to) in shell.edges {
    halves = [(from, to), (to, from)].map(ends => sides.get(ends) else panic("it's drawn"))
    if halves.all(half => tabs_on(sheets[half.sheet], half) == 0) { continue }
    unused.retain((_, places) => not [0, 1].any(first => [0, 1].all(at => {
      ((sheet, number), half) = (places[(first + at) % 2], halves[at])
      sheet == half.sheet and legible.marks(sheets[sheet], number, half.face, half.line)
    })))
  }

  expect unused.keys() == []
}

fn expect_true_net(solid: Polytope, pose: Pose, radius: Radius) {
  if slice.cut(solid, pose) is :solid(shell) { expect_net_of(shell, radius) }
}

fn expect_net_of(shell: Shell, radius: Radius) {
  sheets = sheets_of(shell, radius)
  sides = expect_true_faces(sheets, shell, radius)
  expect_tidy_sheets(sheets)
  expect_edges(sheets, shell, sides)
  expect_numbers(sheets, shell, sides)
}

fn middle_slice(solid: Polytope, pose: Pose) -> Shell {
  :solid(shell) = slice.cut(solid, pose) else panic("the middle slice is solid")
  shell
}

test "the tesseract's cube is one piece at the default size" {
  [cube] = sheets_of(middle_slice(Solid.regular(:tesseract).build(), Pose()), 50)
    else panic("it's on one sheet")
  expect cube.faces.all(face => face.element.get("data-piece") == "1")
  expect cube.faces[0].sides().all(((from, to)) => from.x == to.x or from.y == to.y)
  expect cube.tabs.size == 7 and cube.tabs.all(tab => tab.area().is_near(45 * 5, 0.01))
}

test "a number is inside its face, where there's room, so it isn't cut away" {
  solid = Solid.regular(each(Regular.all)).build()
  for sheet in sheets_of(middle_slice(solid, Pose().aimed(solid, :corner)), Radius(each(25, 50))) {
    for number in sheet.numbers {
      expect sheet.faces.any(face => face.sides().all(side => {
        number.box.corners.all(corner => paper.left_of(side, corner) > 0)
      }))
    }
  }
}

test "a regular solid's nets fold into its slices" {
  set_time_limit(120s)
  solid = Solid.regular(each(Regular.all)).build()
  aimed = Pose().aimed(solid, each(Part.corner, Part.cell))
  expect_true_net(solid, aimed, 80)
  expect_true_net(solid, aimed.moved_to(0.2), 50)
  expect_true_net(solid, aimed.turned(:xw, 17).turned(:yw, 29).moved_to(-0.1), 25)
}

type SmallPair = Small where it is :duoprism(_, _) | :duopyramid(_, _)

test "a net folds into its slice after any turns, at any size" (
  small: SmallPair,
  turns: FewTurns,
  position: i8,
  radius: Radius,
) {
  set_time_limit(120s)
  pose = after_turns(Pose().moved_to(F64(position) / 160), turns, step_degrees: 3.75)
  expect_true_net(small.build(), pose, radius)
}

test "a round solid's nets fold into its slices" {
  set_time_limit(120s)
  solid = solid_named(each("3x200", "200+3", "40x40", "14+15"))
  expect_true_net(solid, Pose().turned(:xz, 90).turned(:yw, 90).moved_to(0.1), 80)
  expect_true_net(solid, Pose().turned(:xw, 20).turned(:yw, 33).moved_to(0.1), 50)
}

test "a net folds into its slice when some of its faces are slivers" (
  small: SmallPair,
  part: Part,
  turns: FewHairs,
  corner: u8,
  miss: Hair,
  radius: Radius,
) {
  set_time_limit(120s)
  solid = small.build()
  pose = after_hairs(Pose().aimed(solid, part), turns)
  arrival = -pose.rotate(solid.corners[Int(corner) % solid.corners.size]).w
  expect_true_net(solid, pose.moved_to(arrival + miss.size()), radius)
}

test "a net folds into its slice when a cell is level to within a hair" {
  set_time_limit(120s)
  solid = solid_named(each("tesseract", "24-cell", "5x7"))
  tilt = F64(10).powi(-each(3, 6, 8, 9, 10, 11))
  pose = Pose().aimed(solid, :cell).turned(:xw, 3 * tilt).turned(:yw, 7 * tilt).turned(:zw, tilt)
  for corner in solid.cells[0].corners.first_items(4) {
    for miss in [0, 0.9e-12] {
      expect_true_net(solid, pose.moved_to(miss - pose.rotate(solid.corners[corner]).w), 50)
    }
  }
}

test "numbers keep apart where many thin faces meet" {
  set_time_limit(120s)
  shell = middle_slice(Solid.duopyramid(60, 60).build(), Pose().turned(:xw, 20).turned(:yw, 33))
  expect_tidy_sheets(sheets_of(shell, 80))
}

fn scripted_slice(name: Str, source: Str) -> Shell {
  solid = solid_named(name)
  var last = Pose()
  timeline.play(solid, script.parse(source), pose => { last = pose })
  middle_slice(solid, last)
}

test "no heavy line runs through a number on a thin face" {
  set_time_limit(120s)
  (name, source) = each(
    ("37+27", "turn xw 3"),
    ("29x117", "turn yw 55; turn xw 5; turn zw 3; travel to 0.1"),
    ("8+9", "turn xw 45; turn yw 10; turn zw 3"),
    ("120-cell", "turn xw 5; turn yw 5; turn zw 3; travel to -0.3"),
  )

  shell = scripted_slice(name, source)
  for sheet in sheets_of(shell, 50) {
    crossed =
      sheet.numbers.filter(number => sheet.heavy.any(line => number.box.is_within(0.225, line)))
    expect crossed.map(number => number.text) == []
  }

  expect_net_of(shell, 50)
}

// A solid that's nearly level has long, thin faces, and the rounder it is, the more of them.
type Many = Int where 3 <= it <= 40

test "every number can be read and matched with its edge, however thin the faces are" (
  sides: (Many, Many),
  is_prism: Bool,
  tilts: (i8, i8, i8),
  position: i8,
  radius: Radius,
) {
  set_time_limit(120s)
  solid = if is_prism {
    Solid.duoprism(3 * sides.0, sides.1)
  } else {
    Solid.duopyramid(sides.0, sides.1)
  }

  pose = Pose()
    .turned(:xw, F64(tilts.0) / 2)
    .turned(:yw, F64(tilts.1) / 10)
    .turned(:zw, F64(tilts.2) / 50)
  expect_true_net(solid.build(), pose.moved_to(F64(position) / 400), radius)
}

fn pointer_lengths(sheets: [Sheet]) -> List<F64> {
  numbers = sheets.flat_map(sheet => sheet.numbers.filter(number => not number.pointer.is_empty()))
  numbers.map(number => number.pointer.map(line => paper.length(line)).sum())
}

test "a sliver with no place for its number has one nearby, with a pointer" {
  set_time_limit(120s)
  (name, source, radius) = each(
    ("56+8", "turn yw 3; turn zw 90; travel to 0.02", 50),
    ("3+82", "turn xw 10; turn yw 0.3; turn zw 0.01", 25),
    ("12+30", "turn xw 0.01; turn yw 1; turn zw 0.01; travel to 0.02", 80),
    // Here, other numbers stand all round the slivers.
    ("33+83", "turn xw 45; turn yw 90; turn zw 0.00001; travel to 0.02", 80),
  )

  shell = scripted_slice(name, source)
  expect_net_of(shell, Radius(radius))
  expect pointer_lengths(sheets_of(shell, Radius(radius))).max() is some(longest) and longest < 30
}

test "a small, crowded net has room for all of its numbers" {
  set_time_limit(120s)
  (name, source) = each(
    ("600-cell", "turn xw 0.00001; turn yw 0.3; travel to 0.00001"),
    ("88+21", "turn xw 3; turn yw 5; turn zw 10"),
    ("257+13", "turn xw 4.64495; turn yw 0.00862; turn zw 5.65452; travel to 0.03474"),
  )

  expect_net_of(scripted_slice(name, source), 10)
}

test "a dot follows each number that could be read upside down" {
  shell = middle_slice(Solid.duopyramid(20, 21).build(), Pose().turned(:xw, 17).turned(:yw, 29))
  numbers = sheets_of(shell, 80).flat_map(sheet => sheet.numbers)
  dotted = [
    1, 6, 8, 9, 10, 11, 16, 18, 19, 60, 61, 66, 68, 69, 80, 81, 86, 88, 89, 90, 91, 96, 98, 99, 100,
    101,
  ]
  for value in 1..=105 {
    expect numbers.filter(number => number.text == "{value}").map(number => number.has_dot)
      == List.filled(2, dotted.has(value))
  }
}

test "a face's numbers all shrink, if that saves one of them from needing a pointer" {
  shell = scripted_slice("15+10", "turn xw 45; turn yw 10; turn zw 5")
  expect_net_of(shell, 50)
  expect pointer_lengths(sheets_of(shell, 50)) == []
}

test "a number doesn't hang past its edge's end, where it could be taken for the next edge's" {
  expect_net_of(scripted_slice("26+12", "turn xw 15; turn yw 3; turn zw 1"), 25)
  expect_net_of(scripted_slice("59+26", "turn xw 90; turn yw 1; turn zw 10; travel to 0.001"), 25)
}

test "a sliver in a crack with no width has a pointer" {
  shell = scripted_slice("12+10", "turn xw 90; turn yw 0.00001; turn zw 0.00001")
  expect_net_of(shell, 50)
  expect pointer_lengths(sheets_of(shell, 50)) != []
}
