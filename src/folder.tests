// These tests run the command, and look at what it leaves in its folder.
import server/scenarios { check_concurrent, read_file, run_command, write_file }
import ./main { Film, film_in, has_folder, printed_by, with_tool }

test "only the last folder that's given is made" with scenarios {
  with_tool(() => {
    expect printed_by("5-cell --do 'hold 2' --out one --out two") == """
      5-cell: 5 corners, 10 edges, 10 faces, 5 cells
      frame    1  tetrahedron: 4 corners, 6 edges, 4 faces (4 triangles)
      saved 2 frames; to watch, open two/flipbook.html

      """
    expect read_file("two/frame-00002.svg") is not none
    expect has_folder("two") and not has_folder("one") and not has_folder("frames")
  })
}

test "a folder that can't be made is reported" with scenarios {
  with_tool(() => {
    result = run_command("-o pass.txt")
    expect result.exit_code == 1 and result.stderr.contains("the frames weren't all saved")
  })
}

test "a mistake or a dry run leaves an earlier run's files as they were" with scenarios {
  (arguments, exit_code) = each(
    ("2x5", 2),
    ("-s bad.txt", 2),
    ("-s missing.txt", 2),
    ("--speed 3", 2),
    ("--do 'hold 10001'", 2),
    ("120-cell --do 'hold 9000'", 2),
    ("5-cell -n --do 'hold 1'", 0),
  )
  with_tool(() => {
    expect run_command("--do 'hold 2'").exit_code == 0
    earlier = film_in("frames")
    expect earlier.frames[..2].all(frame => frame is not none) and earlier.flipbook is not none
    expect run_command(arguments).exit_code == exit_code
    expect film_in("frames") == earlier
  })
}

test "a shorter run removes the longer one's last frames, and nothing else" with scenarios {
  with_tool(() => {
    expect run_command("-o film -s pass.txt").exit_code == 0
    write_file("film/frame-9.svg", "mine")
    expect run_command("-o film --do 'hold 2'").exit_code == 0
    expect read_file("film/frame-00002.svg") is some(svg) and svg.contains(">cube<")
    expect read_file("film/frame-00003.svg") is none
    expect read_file("film/frame-9.svg") == "mine"
  })
}

test "a run without --net removes the old nets, and saves the same film" with scenarios {
  with_tool(() => {
    source = "--do 'turn xw 40 and travel to 0.6 over 3'"
    expect run_command("{source} --net all").exit_code == 0
    with_nets = film_in("frames")
    expect with_nets.frames.all(frame => frame is not none)
    expect with_nets.flipbook is not none and with_nets.nets is not none

    expect run_command("5-cell -n --net all").exit_code == 0
    expect film_in("frames") == with_nets

    expect run_command(source).exit_code == 0
    expect film_in("frames") == Film { ..with_nets, nets: none }
  })
}

test "a run that stops early doesn't leave the last run's flipbook to play its frames"
    with scenarios {
  with_tool(() => {
    expect run_command("--do 'hold 2'").exit_code == 0
    write_file("frames/frame-00003.svg/in-the-way", "")
    expect run_command("5-cell --do 'hold 3'").exit_code == 1
    expect read_file("frames/flipbook.html") is none
  })
}

test "old nets are removed before any frame is" with scenarios {
  with_tool(() => {
    expect run_command("--do 'hold 2' --net 1").exit_code == 0
    write_file("frames/frame-00003.svg/in-the-way", "")
    expect run_command("5-cell --do 'hold 3'").exit_code == 1
    expect read_file("frames/nets.html") is none
  })
}

// All that's there is from this film, and if that includes the flipbook then nothing is missing.
fn is_part_of(found: Film, film: Film) -> Bool {
  if found.flipbook is not none { return found == film }
  for at, frame in found.frames {
    if frame is not none and frame != film.frames[at] { return false }
  }

  found.nets is none or found.nets == film.nets
}

test "wherever a run stops, the folder holds one film, with a flipbook only if it's whole"
    with scenarios {
  (earlier, later) = each(
    ("--do 'hold 3'", "--do 'hold 2'"),
    ("--do 'hold 2'", "--do 'hold 3'"),
    ("--do 'hold 2' --net 1", "--do 'hold 2'"),
    ("--do 'hold 2' --net 1", "--do 'hold 2' --net 2"),
  )
  with_tool(() => {
    expect run_command("-o film {earlier}").exit_code == 0
    expect run_command("5-cell -o model {later}").exit_code == 0
    (old_film, new_film) = (film_in("film"), film_in("model"))

    // Frames are saved without waiting for the disk, so nothing is promised after a power cut.
    result = simulate(except: [:power_loss], () => run_command("5-cell -o film {later}"))
    found = film_in("film")
    expect is_part_of(found, old_film) or is_part_of(found, new_film)
    if result.exit_code == 0 { expect found == new_film }
  })
}

test "even a power cut doesn't leave one run's nets beside another's frames" with scenarios {
  later = "5-cell --do 'hold 2' {each("", "--net 2")}"
  with_tool(() => {
    expect run_command("-o film --do 'hold 3' --net 1").exit_code == 0
    _ = simulate(() => run_command("-o film {later}"))

    // A file may be left empty or torn, with no title, and then it's no run's.
    found = film_in("film")
    nets = found.nets else return
    for (own, other) in [("tesseract", "5-cell"), ("5-cell", "tesseract")] {
      expect not (nets.contains(own) and found.frames.any(svg => (svg else "").contains(other)))
    }
  })
}

test "two runs at once don't mix their frames" with scenarios {
  with_tool(() => check_concurrent("--do 'hold 3'", "5-cell --do 'hold 2'"))
}

test "two runs at once don't mix their nets" with scenarios {
  other = each("", "--net 2")
  with_tool(() => check_concurrent("--do 'hold 2' --net 1", "5-cell --do 'hold 2' {other}"))
}
