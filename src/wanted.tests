// These tests run the command, and check which frames `--net all` takes.
import server/scenarios { read_file }
import ./main { printed_by, with_tool }

test "all takes the middle frame of each solid shape, or the earlier of two" with scenarios {
  with_tool(() => {
    list = printed_by("-n --do 'aim corner; pass'")
    expect printed_by("-n --do 'aim corner; pass' --net all") == """
      {list}net      8  tetrahedron: edges 35.4 to 35.4 mm, volume 5.2 ml
      net     20  truncated tetrahedron: edges 35.4 to 35.4 mm, volume 119.8 ml
      net     26  octahedron: edges 70.7 to 70.7 mm, volume 166.7 ml
      net     32  truncated tetrahedron: edges 35.4 to 35.4 mm, volume 119.8 ml
      net     43  tetrahedron: edges 41.2 to 41.2 mm, volume 8.3 ml

      """
  })
}

test "all gives a net for each prism of a tesseract that passes edge first" with scenarios {
  with_tool(() => {
    expect printed_by("tesseract --do 'aim edge; pass over 6' --net all") == """
      tesseract: 16 corners, 32 edges, 24 faces, 8 cells
      frame    1  nothing
      frame    2  line segment: 2 corners, 1 edge, 0 faces
      frame    3  triangular prism: 6 corners, 9 edges, 5 faces (2 triangles, 3 quadrilaterals)
      frame    5  hexagonal prism: 12 corners, 18 edges, 8 faces (6 quadrilaterals, 2 hexagons)
      frame    6  triangular prism: 6 corners, 9 edges, 5 faces (2 triangles, 3 quadrilaterals)
      frame    8  line segment: 2 corners, 1 edge, 0 faces
      frame    9  nothing
      net      3  triangular prism: edges 35.4 to 50.0 mm, volume 27.1 ml
      net      5  hexagonal prism: edges 35.4 to 50.0 mm, volume 162.4 ml
      net      6  triangular prism: edges 50.0 to 70.7 mm, volume 108.3 ml
      saved 9 frames; to watch, open frames/flipbook.html
      saved 3 nets; to print, open frames/nets.html

      """
  })
}

test "the last shape lasts until the film ends" with scenarios {
  (count, middle) = each((1, 1), (2, 1), (3, 2), (4, 2), (5, 3))
  source = "turn xw 20 and turn yz 35 and turn yw 50; travel to 0.2; hold {count}"
  with_tool(() => {
    expect printed_by("3x5 -n --do '{source}' --net all --radius 80").lines()[2..]
      == ["net      {middle}  irregular heptahedron: edges 19.6 to 99.3 mm, volume 430.4 ml"]
  })
}

test "all passes over shapes that aren't solid, and may give no nets" with scenarios {
  with_tool(() => {
    expect printed_by("16-cell --do 'travel to 2; hold 2; travel to 1' --net all") == """
      16-cell: 8 corners, 24 edges, 32 faces, 16 cells
      frame    1  nothing
      frame    3  point: 1 corner, 0 edges, 0 faces
      saved 3 frames; to watch, open frames/flipbook.html

      """
    expect read_file("frames/nets.html") is none
    expect printed_by("-n --do 'aim face; pass' --net all").count("\nnet ") == 1
  })
}
