// These tests run the command, and read the frames, the flipbook and the nets that it saves.
import server/scenarios { read_file, run_command }
import ./main { corner_first, frames_saved, printed_by, saved, saved_frame, three_nets, with_tool }
import ./measure { Radius }
import ./script
import ./solids { Solid }

test "each saved frame has the caption that was last printed" with scenarios {
  with_tool(() => {
    expect printed_by("-s pass.txt")
      == "{corner_first}saved 11 frames; to watch, open frames/flipbook.html\n"

    var caption = ""
    for number in 1..=11 {
      if corner_first.cut_text(" {number}  ").1 is some(rest) { caption = rest.cut('\n').0 }
      svg = saved_frame("frames", number)
      expect svg.contains("<title>{caption}</title>") and svg.contains(">{caption.cut(':').0}<")
    }
  })
}

test "each saved frame is the drawing of the script's pose for it" with scenarios {
  source = "travel to -0.9; turn xw 70 and turn yz 40 and travel to 0.6 over 6"
  solid = Solid.duopyramid(3, 5).build()
  var drawings = List<Text>()
  timeline.play(solid, script.parse(source), pose => {
    cut = slice.cut(solid, pose)
    frame = Frame {
      title: "3+5 duopyramid",
      number: drawings.size + 1,
      pose,
      slice: cut,
      caption: Caption { census: census.of(cut), is_cube: false },
    }

    drawings.push(picture.draw(solid, frame))
  })

  with_tool(() => {
    expect printed_by("3+5 --do '{source}'").contains("saved 6 frames")
    for index, drawing in drawings { expect saved_frame("frames", index + 1) == drawing }
  })
}

test "the shadow shows the first touch and the last, in red" with scenarios {
  part = each("corner", "edge")
  with_tool(() => {
    for number in 1..=frames_saved("tesseract --do 'aim {part}; pass over 4'") {
      svg = saved_frame("counted", number)
      shadow = svg.cut_text("id=\"shadow\"").1?.cut_text("id=\"slice\"").0 else ""
      is_touch = svg.contains(">point<") or svg.contains(">line segment<")
      if number == 2 { expect is_touch }
      expect shadow.contains("#c8442f") == is_touch
    }
  })
}

test "the flipbook covers every frame, and lists each shape" with scenarios {
  with_tool(() => {
    expect run_command("-s pass.txt").exit_code == 0
    page = saved("frames/flipbook.html")
    expect page.contains("max=\"11\"") and page.count("<li ") == 9
    expect page.contains("<button value='6'>octahedron: ")
  })
}

test "the flipbook names each saved frame, in order" with scenarios {
  with_tool(() => {
    expect run_command("-o film -s pass.txt").exit_code == 0
    page = saved("film/flipbook.html")
    names = page.split_text("<a href='./").list()[1..].map(link => link.cut('\'').0)
    expect names.size == 11
    for index, name in names {
      expect read_file("film/{name}") is some(svg) and svg.contains(" frame {index + 1}<")
    }
  })
}

test "nets are saved beside the frames, and counted in a last line" with scenarios {
  with_tool(() => {
    expect printed_by("tesseract --do 'hold 1' --net 1") == """
      tesseract: 16 corners, 32 edges, 24 faces, 8 cells
      frame    1  cube: 8 corners, 12 edges, 6 faces (6 quadrilaterals)
      net      1  cube: edges 50.0 to 50.0 mm, volume 125.0 ml
      saved 1 frame; to watch, open frames/flipbook.html
      saved 1 net; to print, open frames/nets.html

      """
    expect printed_by("-s pass.txt --out club --net 6,4,5,6 --radius 40") == """
      {corner_first}{three_nets}saved 11 frames; to watch, open club/flipbook.html
      saved 3 nets; to print, open club/nets.html

      """
  })
}

test "each saved net is of its own frame's slice, at the run's scale" with scenarios {
  source = "travel to -0.9; turn xw 70 and turn yz 40 and travel to 0.6 over 6"
  solid = Solid.duopyramid(3, 5).build()
  var cuts = List<slice.Slice>()
  timeline.play(solid, script.parse(source), pose => cuts.push(slice.cut(solid, pose)))
  models = [2, 3, 5].map(frame => {
    :solid(shell) = cuts[frame - 1] else panic("the slice is solid")
    Model { frame, name: Caption.of(cuts[frame - 1]).name(), shell }
  })

  (option, radius) = each(("", 50), ("--radius 33", 33))
  with_tool(() => {
    expect run_command("3+5 --do '{source}' --net 5,2,3 {option}").exit_code == 0
    expect read_file("frames/nets.html") == printout.page("3+5 duopyramid", models, Radius(radius))
  })
}
