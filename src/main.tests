// The helpers that run the real main on a simulated machine, and then the tests of its options and
// mistakes. The command's other tests are by subject, in listing.tests, wanted.tests,
// recording.tests, cube_names.tests, folder.tests and budget.tests.
import server/scenarios { read_file, run_command, write_file }

pub fn with_tool(scene: fn()) {
  files = [("pass.txt", "aim corner\npass over 8\n"), ("bad.txt", "hold 1\nturn xq 5\n")]
  scenarios.run(main, autostart: false, files: files.map(x => (x.0, x.1.bytes)), scene)
}

// Returns what a run prints, which has to succeed.
pub fn printed_by(arguments: Str) -> Text {
  result = run_command(arguments)
  expect result.exit_code == 0 and result.stderr == ""
  result.stdout
}

// Returns the name of each shape that a dry run prints.
pub fn shape_names(arguments: Str) -> List<Text> {
  printed_by("-n {arguments}").lines()[1..].map(line => "{line[12..].cut(':').0}")
}

// Returns the first line of a mistake's message. The run has to exit with 2, and print nothing
// else.
fn mistake_in(arguments: Str) -> Text {
  result = run_command(arguments)
  expect result.exit_code == 2 and result.stdout == ""
  result.stderr.lines()[0]
}

// The run is a mistake with this message. It makes no folder, and leaves an earlier film as it was.
pub fn expect_mistake(arguments: Str, message: Str) {
  expect mistake_in(arguments).contains(message)
  expect not has_folder("frames")

  expect run_command("--do 'hold 2' --net 2").exit_code == 0
  earlier = film_in("frames")
  expect mistake_in(arguments).contains(message)
  expect film_in("frames") == earlier and earlier.nets is not none
}

pub fn has_folder(path: Str) -> Bool {
  var is_there = false
  scenarios.main_host().edit_disk(disk => { is_there = disk.folders.has(path) })
  is_there
}

pub fn saved(path: Str) -> Text { read_file(path) else panic("{path} isn't saved") }

pub fn saved_frame(out: Str, number: Int) -> Text { saved("{out}/{folder.frame_name(number)}") }

// Returns the number of frames that a real run saves, which it does in counted/.
pub fn frames_saved(arguments: Str) -> Int {
  expect run_command("-o counted {arguments}").exit_code == 0
  var count = 0
  while read_file("counted/{folder.frame_name(count + 1)}") is not none { count += 1 }
  count
}

// What a folder holds of a short film. `frames` has the first three.
pub data Film { frames: List<Text?>, flipbook: Text?, nets: Text? }

pub fn film_in(out: Str) -> Film {
  Film {
    frames: ["00001", "00002", "00003"].map(number => read_file("{out}/frame-{number}.svg")),
    flipbook: read_file("{out}/flipbook.html"),
    nets: read_file("{out}/nets.html"),
  }
}

// Returns a list of frames for --net.
pub fn first_frames(count: Int) -> Text { List.filled_by(count, at => "{at + 1}").join(",") }

// What's printed for pass.txt, and then for --net 4,5,6 --radius 40.
pub const corner_first = """
  tesseract: 16 corners, 32 edges, 24 faces, 8 cells
  frame    1  nothing
  frame    2  point: 1 corner, 0 edges, 0 faces
  frame    3  tetrahedron: 4 corners, 6 edges, 4 faces (4 triangles)
  frame    5  truncated tetrahedron: 12 corners, 18 edges, 8 faces (4 triangles, 4 hexagons)
  frame    6  octahedron: 6 corners, 12 edges, 8 faces (8 triangles)
  frame    7  truncated tetrahedron: 12 corners, 18 edges, 8 faces (4 triangles, 4 hexagons)
  frame    8  tetrahedron: 4 corners, 6 edges, 4 faces (4 triangles)
  frame   10  point: 1 corner, 0 edges, 0 faces
  frame   11  nothing

  """

pub const three_nets = """
  net      4  tetrahedron: edges 56.6 to 56.6 mm, volume 21.3 ml
  net      5  truncated tetrahedron: edges 28.3 to 28.3 mm, volume 61.3 ml
  net      6  octahedron: edges 56.6 to 56.6 mm, volume 85.3 ml

  """

test "a comment ends at a lone CR" with scenarios {
  with_tool(() => {
    write_file("steps.txt", "# corner first\raim corner\rpass over 8\r")
    expect printed_by("-n --script steps.txt") == corner_first
  })
}

test "other options may be repeated, and the last one counts" with scenarios {
  with_tool(() => {
    expect run_command("-n -n --do 'hold 1'").exit_code == 0
    expect printed_by("-o one -o two --do 'hold 1'").ends_with("open two/flipbook.html\n")
  })
}

test "a mistake is explained" with scenarios {
  (arguments, message) = each(
    ("2x5", "there's no solid called \"2x5\""),
    ("-s bad.txt", "line 2, \"turn xq 5\": a plane is one of xy, xz, xw, yz, yw and zw"),
    ("-s missing.txt", "no such file or folder"),
    ("-s pass.txt --do pass", "give --script or --do, but not both"),
    ("-n --do 'aim corner' --do 'hold 2'", "--do was given twice"),
    ("--do 'hold 1000000000000'", "it has more than 10,000 frames. --big saves it anyway"),
    ("--do 'pass over 72057594037927935'", "it has more than 10,000 frames"),
    ("100x101", "20,200 edges come to more than 10,000,000. --big saves it anyway"),
  )
  with_tool(() => expect_mistake(arguments, message))
}

test "a mistake makes no folder" with scenarios {
  (arguments, message) =
    each(("--script crlf.txt", "line 4"), ("3x1001", "3x1001"), ("--radius 40", "--net"))
  with_tool(() => {
    write_file("crlf.txt", "hold 1\r\n# a comment\r\n\r\nturn xy 10; turn xq 5\r\n")
    expect_mistake(arguments, message)
  })
}

// Each way to give a script, with its option's full name.
fn script_option() -> (Text, Text) {
  each(
    ("--do 'hold 1'", "--do"),
    ("--do=pass", "--do"),
    ("-d ''", "--do"),
    ("--script pass.txt", "--script"),
    ("-sbad.txt", "--script"),
  )
}

test "two scripts are a mistake that names their options, however they're given" with scenarios {
  (first, second) = (script_option(), script_option())
  between = each("", "5-cell", "-o one -o two")
  with_tool(() => {
    message = mistake_in("{first.0} {between} {second.0}")
    for name in ["--do", "--script"] {
      expect message.contains(name) == (name == first.1 or name == second.1)
    }
  })
}

test "a list of nets is whole numbers from 1 up, with single commas" with scenarios {
  list =
    each("", ",", "1,", ",1", "1,,2", "0", "1,00", "-1", "+1", "1.0", "1, 2", "1-3", "all,1", "ALL")
  with_tool(() => expect_mistake("--net '{list}'", "--net: expected"))
}

test "a net needs a frame that's in the film, with a solid slice" with scenarios {
  (arguments, message) = each(
    ("--do 'hold 12' --net 1,13", "--net: frame 13 is past the film's end"),
    ("--net 99999999999999999999", "--net: frame 99999999999999999999 is past the film's end"),
    ("-s pass.txt --net 6,11", "--net: the slice in frame 11 isn't a solid (nothing)"),
    ("-s pass.txt --net 2,6", "--net: the slice in frame 2 isn't a solid (point)"),
    ("--do 'aim edge; pass' --net 2", "--net: the slice in frame 2 isn't a solid (line segment)"),
    ("--do 'aim face; pass over 20' --net 5,22", "frame 22 isn't a solid (flat quadrilateral)"),
  )
  mode = each("", "-n")
  with_tool(() => expect_mistake("{arguments} {mode}", message))
}

test "a radius is a whole number from 10 to 80" with scenarios {
  radius = each("9", "81", "-40", "40.5", "40mm", "0x28", "''", "")
  with_tool(() => expect_mistake("--net 26 --radius {radius}", "--radius"))
}

test "--radius needs --net, and neither may be given twice" with scenarios {
  (arguments, message) = each(
    ("--radius 50", "--radius needs --net"),
    ("--net 26 --net 26", "--net was given twice"),
    ("--net 26 --radius 40 --radius=40", "--radius was given twice"),
  )
  with_tool(() => expect_mistake(arguments, message))
}
