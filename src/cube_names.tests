// These tests run the command, and check where it says "cube" and where "cuboid".
import server/scenarios { run_command }
import ./census { Caption }
import ./main { first_frames, printed_by, saved, saved_frame, shape_names, with_tool }
import ./picture { Frame }
import ./pose { Pose }
import ./script
import ./slice
import ./solids { Solid }
import ./timeline

test "a tesseract that passes cell first is a cube" with scenarios {
  with_tool(() => {
    expect printed_by("tesseract --do 'pass over 4'") == """
      tesseract: 16 corners, 32 edges, 24 faces, 8 cells
      frame    1  nothing
      frame    2  cube: 8 corners, 12 edges, 6 faces (6 quadrilaterals)
      frame    7  nothing
      saved 7 frames; to watch, open frames/flipbook.html

      """
  })
}

test "the 24-cell starts and ends as a cube, in the list and in its nets" with scenarios {
  with_tool(() => {
    expect printed_by("24-cell --do 'turn xw 45; pass over 8' --net all -n") == """
      24-cell: 24 corners, 96 edges, 96 faces, 24 cells
      frame    1  nothing
      frame    2  point: 1 corner, 0 edges, 0 faces
      frame    3  cube: 8 corners, 12 edges, 6 faces (6 quadrilaterals)
      frame    5  chamfered cube: 32 corners, 48 edges, 18 faces (6 quadrilaterals, 12 hexagons)
      frame    6  rhombic dodecahedron: 14 corners, 24 edges, 12 faces (12 quadrilaterals)
      frame    7  chamfered cube: 32 corners, 48 edges, 18 faces (6 quadrilaterals, 12 hexagons)
      frame    8  cube: 8 corners, 12 edges, 6 faces (6 quadrilaterals)
      frame   10  point: 1 corner, 0 edges, 0 faces
      frame   11  nothing
      net      3  cube: edges 25.0 to 25.0 mm, volume 15.6 ml
      net      5  chamfered cube: edges 21.7 to 25.0 mm, volume 234.4 ml
      net      6  rhombic dodecahedron: edges 43.3 to 43.3 mm, volume 250.0 ml
      net      7  chamfered cube: edges 21.7 to 25.0 mm, volume 234.4 ml
      net      8  cube: edges 50.0 to 50.0 mm, volume 125.0 ml

      """
  })
}

test "a cube may turn and travel, and is still a cube" with scenarios {
  arguments =
    "tesseract --do 'turn xy 90 and turn yz 50 and travel to 0.4 over 6' --net 3,6 --radius 30"
  with_tool(() => {
    expect printed_by(arguments) == """
      tesseract: 16 corners, 32 edges, 24 faces, 8 cells
      frame    1  cube: 8 corners, 12 edges, 6 faces (6 quadrilaterals)
      net      3  cube: edges 30.0 to 30.0 mm, volume 27.0 ml
      net      6  cube: edges 30.0 to 30.0 mm, volume 27.0 ml
      saved 6 frames; to watch, open frames/flipbook.html
      saved 2 nets; to print, open frames/nets.html

      """
  })
}

test "a duoprism can give a cube too" with scenarios {
  with_tool(() => {
    expect printed_by("4x6 --do 'travel to 0.41843165' --net 1 -n") == """
      4x6 duoprism: 24 corners, 48 edges, 34 faces, 10 cells
      frame    1  cube: 8 corners, 12 edges, 6 faces (6 quadrilaterals)
      net      1  cube: edges 50.0 to 50.0 mm, volume 125.0 ml

      """
  })
}

test "lengths within one part in a million are equal" with scenarios {
  arguments = "tesseract --do 'turn xw 0.05; hold 2; travel to 2 over 1; turn xw 0.05; travel to 0; hold 2' -n"
  with_tool(() => {
    expect printed_by(arguments) == """
      tesseract: 16 corners, 32 edges, 24 faces, 8 cells
      frame    1  cube: 8 corners, 12 edges, 6 faces (6 quadrilaterals)
      frame    3  nothing
      frame    4  cuboid: 8 corners, 12 edges, 6 faces (6 quadrilaterals)

      """
  })
}

test "a slanted box with equal edges is a cuboid" with scenarios {
  arguments = "tesseract --do 'turn xw 10; turn yw 9.851076; turn zw 9.708614' --net 1 -n"
  with_tool(() => {
    expect printed_by(arguments) == """
      tesseract: 16 corners, 32 edges, 24 faces, 8 cells
      frame    1  cuboid: 8 corners, 12 edges, 6 faces (6 quadrilaterals)
      net      1  cuboid: edges 50.8 to 50.8 mm, volume 130.7 ml

      """
  })
}

test "six quadrilaterals are a cuboid, even if they taper" with scenarios {
  with_tool(() => {
    expect printed_by("24-cell --do 'turn xw 45; turn xw 20; travel to -0.8' -n --net 1") == """
      24-cell: 24 corners, 96 edges, 96 faces, 24 cells
      frame    1  cuboid: 8 corners, 12 edges, 6 faces (6 quadrilaterals)
      net      1  cuboid: edges 10.9 to 23.4 mm, volume 5.6 ml

      """
  })
}

test "a longer box and a flat square keep their names beside a cube" with scenarios {
  arguments = "tesseract --do 'turn xw 45; pass over 2; turn xw -45; travel to 0; hold 3' --net all"
  with_tool(() => {
    expect printed_by(arguments) == """
      tesseract: 16 corners, 32 edges, 24 faces, 8 cells
      frame    1  nothing
      frame    2  flat quadrilateral: 4 corners, 4 edges, 1 face
      frame    3  cuboid: 8 corners, 12 edges, 6 faces (6 quadrilaterals)
      frame    6  flat quadrilateral: 4 corners, 4 edges, 1 face
      frame    7  nothing
      frame    8  cube: 8 corners, 12 edges, 6 faces (6 quadrilaterals)
      net      4  cuboid: edges 50.0 to 70.7 mm, volume 176.8 ml
      net      9  cube: edges 50.0 to 50.0 mm, volume 125.0 ml
      saved 10 frames; to watch, open frames/flipbook.html
      saved 2 nets; to print, open frames/nets.html

      """
  })
}

test "a slice that's a cube for only some of its frames is a cuboid in them all" with scenarios {
  source = each(
    "hold 2; turn xw 30 over 2",
    "turn xw 30; turn xw -30 over 2; hold 2",
    "hold 1; turn xw 30 over 1; turn xw -30 over 1",
  )
  with_tool(() => expect shape_names("--do '{source}'") == ["cuboid"])
}

test "a net has its frame's name, even if that calls a perfect cube a cuboid" with scenarios {
  with_tool(() => {
    expect printed_by("tesseract --do 'hold 1; turn xw 30 over 3' -n --net 1,4") == """
      tesseract: 16 corners, 32 edges, 24 faces, 8 cells
      frame    1  cuboid: 8 corners, 12 edges, 6 faces (6 quadrilaterals)
      net      1  cuboid: edges 50.0 to 50.0 mm, volume 125.0 ml
      net      4  cuboid: edges 50.0 to 57.7 mm, volume 144.3 ml

      """
  })
}

test "a cube that stretches is a cuboid everywhere, and a later one is still a cube"
    with scenarios {
  source = "hold 2; turn xw 30 over 2; travel to 2 over 1; turn xw -30; travel to 0; hold 2"
  with_tool(() => {
    expect printed_by("tesseract --do '{source}' --net 1,4,7") == """
      tesseract: 16 corners, 32 edges, 24 faces, 8 cells
      frame    1  cuboid: 8 corners, 12 edges, 6 faces (6 quadrilaterals)
      frame    5  nothing
      frame    6  cube: 8 corners, 12 edges, 6 faces (6 quadrilaterals)
      net      1  cuboid: edges 50.0 to 50.0 mm, volume 125.0 ml
      net      4  cuboid: edges 50.0 to 57.7 mm, volume 144.3 ml
      net      7  cube: edges 50.0 to 50.0 mm, volume 125.0 ml
      saved 7 frames; to watch, open frames/flipbook.html
      saved 3 nets; to print, open frames/nets.html

      """
    for at, name in ["cuboid", "cuboid", "cuboid", "cuboid", "nothing", "cube", "cube"] {
      svg = saved_frame("frames", at + 1)
      expect svg.contains("<title>{name}") and svg.contains(">{name}<")
    }

    page = saved("frames/flipbook.html")
    expect page.contains("<button value='1'>cuboid: ") and page.contains("<button value='6'>cube: ")
    sheets = saved("frames/nets.html")
    for heading in ["1 · cuboid", "4 · cuboid", "7 · cube"] {
      expect sheets.contains(" frame {heading}<")
    }
  })
}

// What the tesseract's slice is in one frame.
table Scene | steps: Str                                  | shape: Str {
  cube      | "aim cell; travel to 0.1; hold 1"           | "cube"
  long_box  | "aim cell; turn xw 20; travel to 0; hold 1" | "cuboid"
  eight     | "aim corner; travel to 0; hold 1"           | "octahedron"
}

type Scenes = List<Scene> where 1 <= it.size <= 6

// A cube is only called one if it isn't in an unbroken run of cuboids with a longer box.
fn expected_name(scenes: [Scene], at: Int) -> Text {
  run_before = scenes[..at].reversed().split_where(scene => scene is :eight)[0]
  run_after = scenes[at..].split_where(scene => scene is :eight)[0]
  is_stretched = run_before.has(:long_box) or run_after.has(:long_box)
  if scenes[at] is :cube and is_stretched { "cuboid" } else { scenes[at].shape }
}

test "a frame has one name in the list, its picture, the flipbook and its net" (scenes: Scenes)
    with scenarios {
  source = scenes.map(scene => scene.steps).join("; ")
  arguments = "--do '{source}' --net {first_frames(scenes.size)}"
  with_tool(() => {
    printed = printed_by(arguments)
    expect printed.starts_with("{printed_by("-n {arguments}")}saved ")
    page = saved("frames/flipbook.html")
    sheets = saved("frames/nets.html")
    var listed = 0
    for at in 0..scenes.size {
      (number, name) = (at + 1, expected_name(scenes, at))
      is_new = at == 0 or (scenes[at] is :eight) != (scenes[at - 1] is :eight)
      if is_new { listed += 1 }
      expect printed.contains("frame    {number}  {name}: ") == is_new
      expect page.contains("<button value='{number}'>{name}: ") == is_new

      svg = saved_frame("frames", number)
      expect svg.contains("<title>{name}: ") and svg.contains(">{name}<")
      expect printed.contains("net      {number}  {name}: ")
      expect sheets.contains(" frame {number} · {name}<")
    }

    expect printed.count("\nframe ") == listed and page.count("<li ") == listed
  })
}

test "a frame that waited for its name is still drawn in its own pose" with scenarios {
  (ending, is_cube) = each(("", true), ("travel to 2", true), ("turn xw 10", false))
  source = "turn xy 50 and travel to 0.3 over 3"
  solid = Solid.regular(:tesseract).build()
  var poses = List<Pose>()
  timeline.play(solid, script.parse(source), pose => poses.push(pose))
  with_tool(() => {
    expect run_command("--do '{source}; {ending}'").exit_code == 0
    for at, pose in poses {
      (number, cut) = (at + 1, slice.cut(solid, pose))
      frame = Frame {
        title: "tesseract",
        number,
        pose,
        slice: cut,
        caption: Caption { census: census.of(cut), is_cube },
      }

      expect saved_frame("frames", number) == picture.draw(solid, frame)
    }
  })
}
