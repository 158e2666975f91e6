// These tests run the command, and read the shapes and the nets' sizes that it prints.
import server/scenarios { read_file }
import ./main { corner_first, printed_by, shape_names, three_nets, with_tool }

test "with no arguments, it saves a tour of the tesseract" with scenarios {
  with_tool(() => {
    expect printed_by("") == """
      tesseract: 16 corners, 32 edges, 24 faces, 8 cells
      frame    1  nothing
      frame    2  point: 1 corner, 0 edges, 0 faces
      frame    3  tetrahedron: 4 corners, 6 edges, 4 faces (4 triangles)
      frame   15  truncated tetrahedron: 12 corners, 18 edges, 8 faces (4 triangles, 4 hexagons)
      frame   26  octahedron: 6 corners, 12 edges, 8 faces (8 triangles)
      frame   27  truncated tetrahedron: 12 corners, 18 edges, 8 faces (4 triangles, 4 hexagons)
      frame   38  tetrahedron: 4 corners, 6 edges, 4 faces (4 triangles)
      frame   50  point: 1 corner, 0 edges, 0 faces
      frame   51  nothing
      frame   52  cuboid: 8 corners, 12 edges, 6 faces (6 quadrilaterals)
      frame   60  hexagonal prism: 12 corners, 18 edges, 8 faces (6 quadrilaterals, 2 hexagons)
      frame   66  cuboid: 8 corners, 12 edges, 6 faces (6 quadrilaterals)
      frame   85  hexagonal prism: 12 corners, 18 edges, 8 faces (6 quadrilaterals, 2 hexagons)
      frame   91  cuboid: 8 corners, 12 edges, 6 faces (6 quadrilaterals)
      saved 99 frames; to watch, open frames/flipbook.html

      """
  })
}

test "names each shape of a tesseract that passes corner first" with scenarios {
  with_tool(() => {
    expect printed_by("--dry-run --script pass.txt") == corner_first
    expect read_file("frames/frame-00001.svg") is none
  })
}

test "names each shape of a 16-cell that passes face first" with scenarios {
  with_tool(() => {
    expect printed_by("16-cell --do 'aim face; pass over 4' -n") == """
      16-cell: 8 corners, 24 edges, 32 faces, 16 cells
      frame    1  nothing
      frame    2  flat triangle: 3 corners, 3 edges, 1 face
      frame    3  cuboctahedron: 12 corners, 24 edges, 14 faces (8 triangles, 6 quadrilaterals)
      frame    4  irregular dodecahedron: 8 corners, 18 edges, 12 faces (12 triangles)
      frame    5  cuboctahedron: 12 corners, 24 edges, 14 faces (8 triangles, 6 quadrilaterals)
      frame    6  flat triangle: 3 corners, 3 edges, 1 face
      frame    7  nothing

      """
  })
}

test "a slice that only stretches keeps its caption" with scenarios {
  with_tool(() => {
    expect printed_by("4x4 -n --do 'turn xw 360 over 40'").lines()[1..]
      == ["frame    1  cuboid: 8 corners, 12 edges, 6 faces (6 quadrilaterals)"]
  })
}

test "twelve triangles aren't passed off as a dodecahedron" with scenarios {
  with_tool(() => {
    expect printed_by("6+4 -n --do 'hold 10001'").lines()[1..]
      == ["frame    1  irregular dodecahedron: 8 corners, 18 edges, 12 faces (12 triangles)"]
  })
}

test "the printed list has long frame numbers whole" with scenarios {
  with_tool(() => {
    expect printed_by("5-cell --do 'aim cell; pass over 9990' -n") == """
      5-cell: 5 corners, 10 edges, 10 faces, 5 cells
      frame    1  nothing
      frame    2  tetrahedron: 4 corners, 6 edges, 4 faces (4 triangles)
      frame 9992  point: 1 corner, 0 edges, 0 faces
      frame 9993  nothing

      """
    expect printed_by("5-cell --do 'aim cell; pass over 10000' --big -n") == """
      5-cell: 5 corners, 10 edges, 10 faces, 5 cells
      frame    1  nothing
      frame    2  tetrahedron: 4 corners, 6 edges, 4 faces (4 triangles)
      frame 10002  point: 1 corner, 0 edges, 0 faces
      frame 10003  nothing

      """
  })
}

test "a corner that's aimed along +w is one radius ahead of the center" with scenarios {
  with_tool(() => {
    expect shape_names("3x5 --do 'aim corner; travel to -1'").join(", ") == "point"
  })
}

test "a pass shows the first touch, even if other corners are close behind" with scenarios {
  with_tool(() => {
    names = shape_names("--do 'turn xw 0.00001 and turn yw 0.00002 and turn zw 0.00004; pass'")
    expect names[..3].join(", ") == "nothing, point, tetrahedron"
  })
}

test "a pass doesn't go back to an earlier shape when corners arrive almost together"
    with scenarios {
  with_tool(() => {
    // These angles point a corner along w, as nearly as a calculator gives them.
    corner = shape_names("--do 'turn zw 45; turn yw 35.26439; turn xw 30; pass'")
    expect corner.count(name => name == "tetrahedron") == 2
    expect corner.count(name => name == "truncated tetrahedron") == 2

    cell = shape_names("--do 'turn xw 0.000001 and turn yw 0.000002; pass'")
    expect cell.count(name => name == "nothing") == 2
  })
}

test "each listed frame's net is measured once, in rising order" with scenarios {
  with_tool(() => {
    expect printed_by("-n -s pass.txt --net 6,4,5,6 --radius 40") == "{corner_first}{three_nets}"
  })
}

test "a net's line gives its size at any radius, and lines up with the list" with scenarios {
  (arguments, line) = each(
    ("--do 'hold 1' --net 1", "net      1  cube: edges 50.0 to 50.0 mm, volume 125.0 ml"),
    ("--do '' --net 01 --radius 10", "net      1  cube: edges 10.0 to 10.0 mm, volume 1.0 ml"),
    ("--do '' --net 1 --radius 80", "net      1  cube: edges 80.0 to 80.0 mm, volume 512.0 ml"),
    ("--do 'turn xw 45' --net 1", "net      1  cuboid: edges 50.0 to 70.7 mm, volume 176.8 ml"),
    ("--do 'hold 10000' --net 10000", "net   10000  cube: edges 50.0 to 50.0 mm, volume 125.0 ml"),
    (
      "--do 'aim corner; travel to 0.99999999999' --net 1",
      "net      1  tetrahedron: edges 0.0 to 0.0 mm, volume 0.0 ml",
    ),
  )
  with_tool(() => { expect printed_by("-n {arguments}").lines()[2..] == [line] })
}

test "nets with thin faces are measured and saved like any others" with scenarios {
  set_time_limit(120s)
  with_tool(() => {
    expect printed_by("37+27 --do 'turn xw 3' --net 1") == """
      37+27 duopyramid: 64 corners, 1063 edges, 1998 faces, 999 cells
      frame    1  544-faced solid: 485 corners, 1,027 edges, 544 faces (122 triangles, 422 quadrilaterals)
      net      1  544-faced solid: edges 0.0 to 70.6 mm, volume 257.1 ml
      saved 1 frame; to watch, open frames/flipbook.html
      saved 1 net; to print, open frames/nets.html

      """
    expect printed_by("29x117 --do 'turn yw 55; turn xw 5; turn zw 3; travel to 0.1' --net 1")
      == """
        29x117 duoprism: 3393 corners, 6786 edges, 3539 faces, 146 cells
        frame    1  134-faced solid: 264 corners, 396 edges, 134 faces (87 quadrilaterals, 30 pentagons, 1 octagon, 1 tetradecagon, 2 pentadecagons, 6 hexadecagons, 1 heptadecagon, 2 octadecagons, 1 enneadecagon, 2 23-gons, 1 28-gon)
        net      1  134-faced solid: edges 0.1 to 70.6 mm, volume 308.4 ml
        saved 1 frame; to watch, open frames/flipbook.html
        saved 1 net; to print, open frames/nets.html

        """
    expect printed_by("8+9 --do 'turn xw 45; turn yw 10; turn zw 3' --net 1") == """
      8+9 duopyramid: 17 corners, 89 edges, 144 faces, 72 cells
      frame    1  51-faced solid: 40 corners, 89 edges, 51 faces (26 triangles, 25 quadrilaterals)
      net      1  51-faced solid: edges 2.9 to 60.3 mm, volume 189.3 ml
      saved 1 frame; to watch, open frames/flipbook.html
      saved 1 net; to print, open frames/nets.html

      """
    expect printed_by("120-cell --do 'turn xw 5; turn yw 5; turn zw 3; travel to -0.3' --net 1")
      == """
        120-cell: 600 corners, 1200 edges, 720 faces, 120 cells
        frame    1  54-faced solid: 104 corners, 156 edges, 54 faces (5 triangles, 11 quadrilaterals, 8 pentagons, 14 hexagons, 5 heptagons, 7 octagons, 2 enneagons, 2 decagons)
        net      1  54-faced solid: edges 0.5 to 21.6 mm, volume 399.0 ml
        saved 1 frame; to watch, open frames/flipbook.html
        saved 1 net; to print, open frames/nets.html

        """
  })
}
