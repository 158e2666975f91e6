// Joins short lines into longer strokes. SVG starts a dash pattern afresh in each stroke, so a
// round solid's many short edges would otherwise each be one dash, and add up to a plain line.

// A place on the page, in pixels.
pub type Pixel = (F64, F64)

// Returns strokes that draw each line once. Lines that are shorter than `short` are followed from
// one to the next as far as they go, and each of the others has a stroke to itself.
pub fn join(lines: [(Pixel, Pixel)], short: F64) -> List<List<Pixel>> {
  var short_lines_at = Map<(u64, u64), List<Int>>()
  for index, line in lines {
    if length(line) >= short { continue }
    for end in [line.0, line.1] { short_lines_at.get_or_insert(key(end), []).push(index) }
  }

  var strokes = List<List<Pixel>>(), is_drawn = List.filled(lines.size, false)
  for index, line in lines {
    if is_drawn[index] { continue }
    is_drawn[index] = true
    var stroke: List<Pixel> = [line.0, line.1]
    if length(line) < short {
      // It's carried on from one end, and then from the other.
      for _ in 0..2 {
        carry_on(edit stroke, lines, edit short_lines_at, edit is_drawn)
        stroke.reverse()
      }
    }

    strokes.push(stroke)
  }

  strokes
}

fn carry_on(
  edit stroke: List<Pixel>,
  lines: [(Pixel, Pixel)],
  edit short_lines_at: Map<(u64, u64), List<Int>>,
  edit is_drawn: List<Bool>,
) {
  loop {
    end = key(stroke[stroke.size - 1])
    edit waiting = short_lines_at.get(end) else panic("a short line ends here")
    next = waiting.pop() else return
    if is_drawn[next] { continue }
    is_drawn[next] = true
    (from, to) = lines[next]
    stroke.push(if key(from) == end { to } else { from })
  }
}

fn length(line: (Pixel, Pixel)) -> F64 {
  (from, to) = line
  (to.0 - from.0).hypot(to.1 - from.1)
}

fn key(pixel: Pixel) -> (u64, u64) { (pixel.0.bits(), pixel.1.bits()) }

test "short lines are joined in any order and direction, and long ones aren't" {
  lines: List<(Pixel, Pixel)> = [
    ((1, 0), (2, 1)),
    ((2, 3), (50, 3)),
    ((2, 3), (2, 1)),
    ((0, 0), (1, 0)),
  ]
  expect join(lines, 10) == [[(0, 0), (1, 0), (2, 1), (2, 3)], [(2, 3), (50, 3)]]
}
