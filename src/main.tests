// These tests run the real main on a simulated machine.
import server/scenarios { CommandResult, run_command }

fn with_tool(scene: fn()) {
  files = [("pass.txt", "aim corner\npass over 8\n"), ("bad.txt", "hold 1\nturn xq 5\n")]
  scenarios.run(main, autostart: false, files: files.map(x => (x.0, x.1.bytes)), scene)
}

const corner_first = """
  tesseract: 16 corners, 32 edges, 24 faces, 8 cells
  frame    1  nothing
  frame    2  point: 1 corner, 0 edges, 0 faces
  frame    3  tetrahedron: 4 corners, 6 edges, 4 faces (4 triangles)
  frame    5  truncated tetrahedron: 12 corners, 18 edges, 8 faces (4 triangles, 4 hexagons)
  frame    6  octahedron: 6 corners, 12 edges, 8 faces (8 triangles)
  frame    7  truncated tetrahedron: 12 corners, 18 edges, 8 faces (4 triangles, 4 hexagons)
  frame    8  tetrahedron: 4 corners, 6 edges, 4 faces (4 triangles)
  frame   10  point: 1 corner, 0 edges, 0 faces
  frame   11  nothing

  """

test "names each shape of a tesseract that passes corner first" with scenarios {
  with_tool(() => {
    expect run_command("--script pass.txt") == CommandResult { stdout: corner_first }
  })
}

test "a slice that only stretches keeps its caption" with scenarios {
  with_tool(() => {
    expect run_command("4x4 --do 'turn xw 360 over 40'").stdout.lines()[1..]
      == ["frame    1  cuboid: 8 corners, 12 edges, 6 faces (6 quadrilaterals)"]
  })
}

test "a mistake is explained" with scenarios {
  (arguments, message) = each(
    ("2x5", "there's no solid called \"2x5\""),
    ("-s bad.txt", "line 2, \"turn xq 5\": a plane is one of xy, xz, xw, yz, yw and zw"),
    ("-s missing.txt", "no such file or folder"),
    ("-s pass.txt --do pass", "give --script or --do, but not both"),
  )
  with_tool(() => {
    result = run_command(arguments)
    expect result.exit_code == 2 and result.stdout == "" and result.stderr.contains(message)
  })
}
