// These tests run the real main on a simulated machine.
import server/scenarios { read_file, run_command, write_file }
import ./census { Caption }
import ./picture { Frame }
import ./printout { Model }
import ./slice
import ./timeline

pub fn with_tool(scene: fn()) {
  files = [("pass.txt", "aim corner\npass over 8\n"), ("bad.txt", "hold 1\nturn xq 5\n")]
  scenarios.run(main, autostart: false, files: files.map(x => (x.0, x.1.bytes)), scene)
}

// Returns what a run prints, which has to succeed.
pub fn printed_by(arguments: Str) -> Text {
  result = run_command(arguments)
  expect result.exit_code == 0 and result.stderr == ""
  result.stdout
}

// Returns the name of each shape that a dry run prints.
pub fn shape_names(arguments: Str) -> List<Text> {
  printed_by("-n {arguments}").lines()[1..].map(line => "{line[12..].cut(':').0}")
}

// Returns the first line of a mistake's message. The run has to exit with 2, and print nothing
// else.
fn mistake_in(arguments: Str) -> Text {
  result = run_command(arguments)
  expect result.exit_code == 2 and result.stdout == ""
  result.stderr.lines()[0]
}

// The run is a mistake with this message. It makes no folder, and leaves an earlier film as it was.
pub fn expect_mistake(arguments: Str, message: Str) {
  expect mistake_in(arguments).contains(message)
  expect not has_folder("frames")

  expect run_command("--do 'hold 2' --net 2").exit_code == 0
  earlier = film_in("frames")
  expect mistake_in(arguments).contains(message)
  expect film_in("frames") == earlier and earlier.nets is not none
}

pub fn has_folder(path: Str) -> Bool {
  var is_there = false
  scenarios.main_host().edit_disk(disk => { is_there = disk.folders.has(path) })
  is_there
}

pub fn saved(path: Str) -> Text { read_file(path) else panic("{path} isn't saved") }

pub fn saved_frame(out: Str, number: Int) -> Text { saved("{out}/{folder.frame_name(number)}") }

// Returns the number of frames that a real run saves, which it does in counted/.
pub fn frames_saved(arguments: Str) -> Int {
  expect run_command("-o counted {arguments}").exit_code == 0
  var count = 0
  while read_file("counted/{folder.frame_name(count + 1)}") is not none { count += 1 }
  count
}

// What a folder holds of a short film. `frames` has the first three.
pub data Film { frames: List<Text?>, flipbook: Text?, nets: Text? }

pub fn film_in(out: Str) -> Film {
  Film {
    frames: ["00001", "00002", "00003"].map(number => read_file("{out}/frame-{number}.svg")),
    flipbook: read_file("{out}/flipbook.html"),
    nets: read_file("{out}/nets.html"),
  }
}

// Returns a list of frames for --net.
pub fn first_frames(count: Int) -> Text { List.filled_by(count, at => "{at + 1}").join(",") }

// What's printed for pass.txt, and then for --net 4,5,6 --radius 40.
const corner_first = """
  tesseract: 16 corners, 32 edges, 24 faces, 8 cells
  frame    1  nothing
  frame    2  point: 1 corner, 0 edges, 0 faces
  frame    3  tetrahedron: 4 corners, 6 edges, 4 faces (4 triangles)
  frame    5  truncated tetrahedron: 12 corners, 18 edges, 8 faces (4 triangles, 4 hexagons)
  frame    6  octahedron: 6 corners, 12 edges, 8 faces (8 triangles)
  frame    7  truncated tetrahedron: 12 corners, 18 edges, 8 faces (4 triangles, 4 hexagons)
  frame    8  tetrahedron: 4 corners, 6 edges, 4 faces (4 triangles)
  frame   10  point: 1 corner, 0 edges, 0 faces
  frame   11  nothing

  """

const three_nets = """
  net      4  tetrahedron: edges 56.6 to 56.6 mm, volume 21.3 ml
  net      5  truncated tetrahedron: edges 28.3 to 28.3 mm, volume 61.3 ml
  net      6  octahedron: edges 56.6 to 56.6 mm, volume 85.3 ml

  """

test "names each shape of a tesseract that passes corner first" with scenarios {
  with_tool(() => {
    expect printed_by("--dry-run --script pass.txt") == corner_first
    expect read_file("frames/frame-00001.svg") is none
  })
}

test "with no arguments, it saves a tour of the tesseract" with scenarios {
  with_tool(() => {
    expect printed_by("") == """
      tesseract: 16 corners, 32 edges, 24 faces, 8 cells
      frame    1  nothing
      frame    2  point: 1 corner, 0 edges, 0 faces
      frame    3  tetrahedron: 4 corners, 6 edges, 4 faces (4 triangles)
      frame   15  truncated tetrahedron: 12 corners, 18 edges, 8 faces (4 triangles, 4 hexagons)
      frame   26  octahedron: 6 corners, 12 edges, 8 faces (8 triangles)
      frame   27  truncated tetrahedron: 12 corners, 18 edges, 8 faces (4 triangles, 4 hexagons)
      frame   38  tetrahedron: 4 corners, 6 edges, 4 faces (4 triangles)
      frame   50  point: 1 corner, 0 edges, 0 faces
      frame   51  nothing
      frame   52  cuboid: 8 corners, 12 edges, 6 faces (6 quadrilaterals)
      frame   60  hexagonal prism: 12 corners, 18 edges, 8 faces (6 quadrilaterals, 2 hexagons)
      frame   66  cuboid: 8 corners, 12 edges, 6 faces (6 quadrilaterals)
      frame   85  hexagonal prism: 12 corners, 18 edges, 8 faces (6 quadrilaterals, 2 hexagons)
      frame   91  cuboid: 8 corners, 12 edges, 6 faces (6 quadrilaterals)
      saved 99 frames; to watch, open frames/flipbook.html

      """
  })
}

test "names each shape of a 16-cell that passes face first" with scenarios {
  with_tool(() => {
    expect printed_by("16-cell --do 'aim face; pass over 4' -n") == """
      16-cell: 8 corners, 24 edges, 32 faces, 16 cells
      frame    1  nothing
      frame    2  flat triangle: 3 corners, 3 edges, 1 face
      frame    3  cuboctahedron: 12 corners, 24 edges, 14 faces (8 triangles, 6 quadrilaterals)
      frame    4  irregular dodecahedron: 8 corners, 18 edges, 12 faces (12 triangles)
      frame    5  cuboctahedron: 12 corners, 24 edges, 14 faces (8 triangles, 6 quadrilaterals)
      frame    6  flat triangle: 3 corners, 3 edges, 1 face
      frame    7  nothing

      """
  })
}

test "a comment ends at a lone CR" with scenarios {
  with_tool(() => {
    write_file("steps.txt", "# corner first\raim corner\rpass over 8\r")
    expect printed_by("-n --script steps.txt") == corner_first
  })
}

test "a slice that only stretches keeps its caption" with scenarios {
  with_tool(() => {
    expect printed_by("4x4 -n --do 'turn xw 360 over 40'").lines()[1..]
      == ["frame    1  cuboid: 8 corners, 12 edges, 6 faces (6 quadrilaterals)"]
  })
}

test "a pass doesn't go back to an earlier shape when corners arrive almost together"
    with scenarios {
  with_tool(() => {
    // These angles point a corner along w, as nearly as a calculator gives them.
    corner = shape_names("--do 'turn zw 45; turn yw 35.26439; turn xw 30; pass'")
    expect corner.count(name => name == "tetrahedron") == 2
    expect corner.count(name => name == "truncated tetrahedron") == 2

    cell = shape_names("--do 'turn xw 0.000001 and turn yw 0.000002; pass'")
    expect cell.count(name => name == "nothing") == 2
  })
}

test "a pass shows the first touch, even if other corners are close behind" with scenarios {
  with_tool(() => {
    names = shape_names("--do 'turn xw 0.00001 and turn yw 0.00002 and turn zw 0.00004; pass'")
    expect names[..3].join(", ") == "nothing, point, tetrahedron"
  })
}

test "a corner that's aimed along +w is one radius ahead of the center" with scenarios {
  with_tool(() => {
    expect shape_names("3x5 --do 'aim corner; travel to -1'").join(", ") == "point"
  })
}

test "twelve triangles aren't passed off as a dodecahedron" with scenarios {
  with_tool(() => {
    expect printed_by("6+4 -n --do 'hold 10001'").lines()[1..]
      == ["frame    1  irregular dodecahedron: 8 corners, 18 edges, 12 faces (12 triangles)"]
  })
}

test "a mistake is explained" with scenarios {
  (arguments, message) = each(
    ("2x5", "there's no solid called \"2x5\""),
    ("-s bad.txt", "line 2, \"turn xq 5\": a plane is one of xy, xz, xw, yz, yw and zw"),
    ("-s missing.txt", "no such file or folder"),
    ("-s pass.txt --do pass", "give --script or --do, but not both"),
    ("-n --do 'aim corner' --do 'hold 2'", "--do was given twice"),
    ("--do 'hold 1000000000000'", "it has more than 10,000 frames. --big saves it anyway"),
    ("--do 'pass over 72057594037927935'", "it has more than 10,000 frames"),
    ("100x101", "20,200 edges come to more than 10,000,000. --big saves it anyway"),
  )
  with_tool(() => expect_mistake(arguments, message))
}

test "a mistake makes no folder" with scenarios {
  (arguments, message) =
    each(("--script crlf.txt", "line 4"), ("3x1001", "3x1001"), ("--radius 40", "--net"))
  with_tool(() => {
    write_file("crlf.txt", "hold 1\r\n# a comment\r\n\r\nturn xy 10; turn xq 5\r\n")
    expect_mistake(arguments, message)
  })
}

// Each way to give a script, with its option's full name.
fn script_option() -> (Text, Text) {
  each(
    ("--do 'hold 1'", "--do"),
    ("--do=pass", "--do"),
    ("-d ''", "--do"),
    ("--script pass.txt", "--script"),
    ("-sbad.txt", "--script"),
  )
}

test "two scripts are a mistake that names their options, however they're given" with scenarios {
  (first, second) = (script_option(), script_option())
  between = each("", "5-cell", "-o one -o two")
  with_tool(() => {
    message = mistake_in("{first.0} {between} {second.0}")
    for name in ["--do", "--script"] {
      expect message.contains(name) == (name == first.1 or name == second.1)
    }
  })
}

test "other options may be repeated, and the last one counts" with scenarios {
  with_tool(() => {
    expect run_command("-n -n --do 'hold 1'").exit_code == 0
    expect printed_by("-o one -o two --do 'hold 1'").ends_with("open two/flipbook.html\n")
  })
}

test "each saved frame has the caption that was last printed" with scenarios {
  with_tool(() => {
    expect printed_by("-s pass.txt")
      == "{corner_first}saved 11 frames; to watch, open frames/flipbook.html\n"

    var caption = ""
    for number in 1..=11 {
      if corner_first.cut_text(" {number}  ").1 is some(rest) { caption = rest.cut('\n').0 }
      svg = saved_frame("frames", number)
      expect svg.contains("<title>{caption}</title>") and svg.contains(">{caption.cut(':').0}<")
    }
  })
}

test "the shadow shows the first touch and the last, in red" with scenarios {
  part = each("corner", "edge")
  with_tool(() => {
    for number in 1..=frames_saved("tesseract --do 'aim {part}; pass over 4'") {
      svg = saved_frame("counted", number)
      shadow = svg.cut_text("id=\"shadow\"").1?.cut_text("id=\"slice\"").0 else ""
      is_touch = svg.contains(">point<") or svg.contains(">line segment<")
      if number == 2 { expect is_touch }
      expect shadow.contains("#c8442f") == is_touch
    }
  })
}

test "each saved frame is the drawing of the script's pose for it" with scenarios {
  source = "travel to -0.9; turn xw 70 and turn yz 40 and travel to 0.6 over 6"
  solid = Solid.duopyramid(3, 5).build()
  var drawings = List<Text>()
  timeline.play(solid, script.parse(source), pose => {
    cut = slice.cut(solid, pose)
    frame = Frame {
      title: "3+5 duopyramid",
      number: drawings.size + 1,
      pose,
      slice: cut,
      caption: Caption { census: census.of(cut), is_cube: false },
    }

    drawings.push(picture.draw(solid, frame))
  })

  with_tool(() => {
    expect printed_by("3+5 --do '{source}'").contains("saved 6 frames")
    for index, drawing in drawings { expect saved_frame("frames", index + 1) == drawing }
  })
}

test "the flipbook covers every frame, and lists each shape" with scenarios {
  with_tool(() => {
    expect run_command("-s pass.txt").exit_code == 0
    page = saved("frames/flipbook.html")
    expect page.contains("max=\"11\"") and page.count("<li ") == 9
    expect page.contains("<button value='6'>octahedron: ")
  })
}

test "the flipbook names each saved frame, in order" with scenarios {
  with_tool(() => {
    expect run_command("-o film -s pass.txt").exit_code == 0
    page = saved("film/flipbook.html")
    names = page.split_text("<a href='./").list()[1..].map(link => link.cut('\'').0)
    expect names.size == 11
    for index, name in names {
      expect read_file("film/{name}") is some(svg) and svg.contains(" frame {index + 1}<")
    }
  })
}

test "each listed frame's net is measured once, in rising order" with scenarios {
  with_tool(() => {
    expect printed_by("-n -s pass.txt --net 6,4,5,6 --radius 40") == "{corner_first}{three_nets}"
  })
}

test "a net's line gives its size at any radius, and lines up with the list" with scenarios {
  (arguments, line) = each(
    ("--do 'hold 1' --net 1", "net      1  cube: edges 50.0 to 50.0 mm, volume 125.0 ml"),
    ("--do '' --net 01 --radius 10", "net      1  cube: edges 10.0 to 10.0 mm, volume 1.0 ml"),
    ("--do '' --net 1 --radius 80", "net      1  cube: edges 80.0 to 80.0 mm, volume 512.0 ml"),
    ("--do 'turn xw 45' --net 1", "net      1  cuboid: edges 50.0 to 70.7 mm, volume 176.8 ml"),
    ("--do 'hold 10000' --net 10000", "net   10000  cube: edges 50.0 to 50.0 mm, volume 125.0 ml"),
    (
      "--do 'aim corner; travel to 0.99999999999' --net 1",
      "net      1  tetrahedron: edges 0.0 to 0.0 mm, volume 0.0 ml",
    ),
  )
  with_tool(() => { expect printed_by("-n {arguments}").lines()[2..] == [line] })
}

test "a list of nets is whole numbers from 1 up, with single commas" with scenarios {
  list =
    each("", ",", "1,", ",1", "1,,2", "0", "1,00", "-1", "+1", "1.0", "1, 2", "1-3", "all,1", "ALL")
  with_tool(() => expect_mistake("--net '{list}'", "--net: expected"))
}

test "a net needs a frame that's in the film, with a solid slice" with scenarios {
  (arguments, message) = each(
    ("--do 'hold 12' --net 1,13", "--net: frame 13 is past the film's end"),
    ("--net 99999999999999999999", "--net: frame 99999999999999999999 is past the film's end"),
    ("-s pass.txt --net 6,11", "--net: the slice in frame 11 isn't a solid (nothing)"),
    ("-s pass.txt --net 2,6", "--net: the slice in frame 2 isn't a solid (point)"),
    ("--do 'aim edge; pass' --net 2", "--net: the slice in frame 2 isn't a solid (line segment)"),
    ("--do 'aim face; pass over 20' --net 5,22", "frame 22 isn't a solid (flat quadrilateral)"),
  )
  mode = each("", "-n")
  with_tool(() => expect_mistake("{arguments} {mode}", message))
}

test "a radius is a whole number from 10 to 80" with scenarios {
  radius = each("9", "81", "-40", "40.5", "40mm", "0x28", "''", "")
  with_tool(() => expect_mistake("--net 26 --radius {radius}", "--radius"))
}

test "--radius needs --net, and neither may be given twice" with scenarios {
  (arguments, message) = each(
    ("--radius 50", "--radius needs --net"),
    ("--net 26 --net 26", "--net was given twice"),
    ("--net 26 --radius 40 --radius=40", "--radius was given twice"),
  )
  with_tool(() => expect_mistake(arguments, message))
}

test "all takes the middle frame of each solid shape, or the earlier of two" with scenarios {
  with_tool(() => {
    list = printed_by("-n --do 'aim corner; pass'")
    expect printed_by("-n --do 'aim corner; pass' --net all") == """
      {list}net      8  tetrahedron: edges 35.4 to 35.4 mm, volume 5.2 ml
      net     20  truncated tetrahedron: edges 35.4 to 35.4 mm, volume 119.8 ml
      net     26  octahedron: edges 70.7 to 70.7 mm, volume 166.7 ml
      net     32  truncated tetrahedron: edges 35.4 to 35.4 mm, volume 119.8 ml
      net     43  tetrahedron: edges 41.2 to 41.2 mm, volume 8.3 ml

      """
  })
}

test "all gives a net for each prism of a tesseract that passes edge first" with scenarios {
  with_tool(() => {
    expect printed_by("tesseract --do 'aim edge; pass over 6' --net all") == """
      tesseract: 16 corners, 32 edges, 24 faces, 8 cells
      frame    1  nothing
      frame    2  line segment: 2 corners, 1 edge, 0 faces
      frame    3  triangular prism: 6 corners, 9 edges, 5 faces (2 triangles, 3 quadrilaterals)
      frame    5  hexagonal prism: 12 corners, 18 edges, 8 faces (6 quadrilaterals, 2 hexagons)
      frame    6  triangular prism: 6 corners, 9 edges, 5 faces (2 triangles, 3 quadrilaterals)
      frame    8  line segment: 2 corners, 1 edge, 0 faces
      frame    9  nothing
      net      3  triangular prism: edges 35.4 to 50.0 mm, volume 27.1 ml
      net      5  hexagonal prism: edges 35.4 to 50.0 mm, volume 162.4 ml
      net      6  triangular prism: edges 50.0 to 70.7 mm, volume 108.3 ml
      saved 9 frames; to watch, open frames/flipbook.html
      saved 3 nets; to print, open frames/nets.html

      """
  })
}

test "the last shape lasts until the film ends" with scenarios {
  (count, middle) = each((1, 1), (2, 1), (3, 2), (4, 2), (5, 3))
  source = "turn xw 20 and turn yz 35 and turn yw 50; travel to 0.2; hold {count}"
  with_tool(() => {
    expect printed_by("3x5 -n --do '{source}' --net all --radius 80").lines()[2..]
      == ["net      {middle}  irregular heptahedron: edges 19.6 to 99.3 mm, volume 430.4 ml"]
  })
}

test "all passes over shapes that aren't solid, and may give no nets" with scenarios {
  with_tool(() => {
    expect printed_by("16-cell --do 'travel to 2; hold 2; travel to 1' --net all") == """
      16-cell: 8 corners, 24 edges, 32 faces, 16 cells
      frame    1  nothing
      frame    3  point: 1 corner, 0 edges, 0 faces
      saved 3 frames; to watch, open frames/flipbook.html

      """
    expect read_file("frames/nets.html") is none
    expect printed_by("-n --do 'aim face; pass' --net all").count("\nnet ") == 1
  })
}

test "nets are saved beside the frames, and counted in a last line" with scenarios {
  with_tool(() => {
    expect printed_by("tesseract --do 'hold 1' --net 1") == """
      tesseract: 16 corners, 32 edges, 24 faces, 8 cells
      frame    1  cube: 8 corners, 12 edges, 6 faces (6 quadrilaterals)
      net      1  cube: edges 50.0 to 50.0 mm, volume 125.0 ml
      saved 1 frame; to watch, open frames/flipbook.html
      saved 1 net; to print, open frames/nets.html

      """
    expect printed_by("-s pass.txt --out club --net 6,4,5,6 --radius 40") == """
      {corner_first}{three_nets}saved 11 frames; to watch, open club/flipbook.html
      saved 3 nets; to print, open club/nets.html

      """
  })
}

test "each saved net is of its own frame's slice, at the run's scale" with scenarios {
  source = "travel to -0.9; turn xw 70 and turn yz 40 and travel to 0.6 over 6"
  solid = Solid.duopyramid(3, 5).build()
  var cuts = List<slice.Slice>()
  timeline.play(solid, script.parse(source), pose => cuts.push(slice.cut(solid, pose)))
  models = [2, 3, 5].map(frame => {
    :solid(shell) = cuts[frame - 1] else panic("the slice is solid")
    Model { frame, name: Caption.of(cuts[frame - 1]).name(), shell }
  })

  (option, radius) = each(("", 50), ("--radius 33", 33))
  with_tool(() => {
    expect run_command("3+5 --do '{source}' --net 5,2,3 {option}").exit_code == 0
    expect read_file("frames/nets.html") == printout.page("3+5 duopyramid", models, Radius(radius))
  })
}

test "nets with thin faces are measured and saved like any others" with scenarios {
  set_time_limit(120s)
  with_tool(() => {
    expect printed_by("37+27 --do 'turn xw 3' --net 1") == """
      37+27 duopyramid: 64 corners, 1063 edges, 1998 faces, 999 cells
      frame    1  544-faced solid: 485 corners, 1,027 edges, 544 faces (122 triangles, 422 quadrilaterals)
      net      1  544-faced solid: edges 0.0 to 70.6 mm, volume 257.1 ml
      saved 1 frame; to watch, open frames/flipbook.html
      saved 1 net; to print, open frames/nets.html

      """
    expect printed_by("29x117 --do 'turn yw 55; turn xw 5; turn zw 3; travel to 0.1' --net 1")
      == """
        29x117 duoprism: 3393 corners, 6786 edges, 3539 faces, 146 cells
        frame    1  134-faced solid: 264 corners, 396 edges, 134 faces (87 quadrilaterals, 30 pentagons, 1 octagon, 1 tetradecagon, 2 pentadecagons, 6 hexadecagons, 1 heptadecagon, 2 octadecagons, 1 enneadecagon, 2 23-gons, 1 28-gon)
        net      1  134-faced solid: edges 0.1 to 70.6 mm, volume 308.4 ml
        saved 1 frame; to watch, open frames/flipbook.html
        saved 1 net; to print, open frames/nets.html

        """
    expect printed_by("8+9 --do 'turn xw 45; turn yw 10; turn zw 3' --net 1") == """
      8+9 duopyramid: 17 corners, 89 edges, 144 faces, 72 cells
      frame    1  51-faced solid: 40 corners, 89 edges, 51 faces (26 triangles, 25 quadrilaterals)
      net      1  51-faced solid: edges 2.9 to 60.3 mm, volume 189.3 ml
      saved 1 frame; to watch, open frames/flipbook.html
      saved 1 net; to print, open frames/nets.html

      """
    expect printed_by("120-cell --do 'turn xw 5; turn yw 5; turn zw 3; travel to -0.3' --net 1")
      == """
        120-cell: 600 corners, 1200 edges, 720 faces, 120 cells
        frame    1  54-faced solid: 104 corners, 156 edges, 54 faces (5 triangles, 11 quadrilaterals, 8 pentagons, 14 hexagons, 5 heptagons, 7 octagons, 2 enneagons, 2 decagons)
        net      1  54-faced solid: edges 0.5 to 21.6 mm, volume 399.0 ml
        saved 1 frame; to watch, open frames/flipbook.html
        saved 1 net; to print, open frames/nets.html

        """
  })
}

test "the printed list has long frame numbers whole" with scenarios {
  with_tool(() => {
    expect printed_by("5-cell --do 'aim cell; pass over 9990' -n") == """
      5-cell: 5 corners, 10 edges, 10 faces, 5 cells
      frame    1  nothing
      frame    2  tetrahedron: 4 corners, 6 edges, 4 faces (4 triangles)
      frame 9992  point: 1 corner, 0 edges, 0 faces
      frame 9993  nothing

      """
    expect printed_by("5-cell --do 'aim cell; pass over 10000' --big -n") == """
      5-cell: 5 corners, 10 edges, 10 faces, 5 cells
      frame    1  nothing
      frame    2  tetrahedron: 4 corners, 6 edges, 4 faces (4 triangles)
      frame 10002  point: 1 corner, 0 edges, 0 faces
      frame 10003  nothing

      """
  })
}
