test "reads each kind of step, past comments and blank lines" {
  source = "\u{feff}# A tour\r\naim edge;; pass # through; and out\r\n\n\thold  3; pass over 9\ntravel to -1"
  expect parse(source)
    == [:aim(:edge), :pass(48), :glide(Motion {}, 3), :pass(9), :jump(Motion { destination: -1 })]
}

test "turns and travel can happen together" {
  turns: List<Turn> = [Turn { plane: :xw, degrees: 90 }, Turn { plane: :yz, degrees: -22.5 }]
  expect parse("turn xw 90 and travel to 0.5 and turn yz -22.5 over 24")
    == [:glide(Motion { turns, destination: 0.5 }, 24)]
}

test "a mistake is reported with its line and its step" {
  (step, problem) = each(
    ("spin xw 90", Problem.bad_step),
    ("over 3", Problem.bad_step),
    ("turn xw", Problem.bad_turn),
    ("turn xw nan", Problem.bad_turn),
    ("turn xw 1e999", Problem.bad_turn),
    ("turn xx 90", Problem.bad_plane),
    ("travel 1", Problem.bad_travel),
    ("travel to inf", Problem.bad_travel),
    ("travel to 1 and travel to 2", Problem.two_travels),
    ("turn xw 90 and", Problem.bad_and),
    ("turn xw 90 and and turn xy 1", Problem.bad_and),
    ("turn xw 90 and pass", Problem.bad_and),
    ("aim", Problem.bad_aim),
    ("aim high", Problem.bad_aim),
    ("pass 20", Problem.bad_pass),
    ("pass over", Problem.bad_frames),
    ("hold 0", Problem.bad_frames),
    ("hold 99999999999999999999", Problem.bad_frames),
    ("turn xw 90 over 2.5", Problem.bad_frames),
  )
  _ = parse("hold 1\n\naim cell; {step} # why") catch mistake {
    expect mistake == Mistake { line: 3, step, problem }
    return
  }

  expect false
}

table LineEnd | chars: Str {
  lf          | "\n"
  crlf        | "\r\n"
  cr          | "\r"
}

type LineKind = blank | comment | step | step_and_comment

test "every line is read and counted, however each one ends" (lines: List<(LineKind, LineEnd)>) {
  var source = "", expected = List<Step>()
  for index, (kind, end) in lines {
    // An empty line between a CR and an LF would make them one CRLF.
    if kind is :blank and source.ends_with("\r") and end is :lf { source.add(" ") }
    if kind is :step | :step_and_comment {
      source.add("hold {index + 1}")
      expected.push(:glide(Motion {}, index + 1))
    }

    if kind is :comment | :step_and_comment { source.add("# pass") }
    source.add(end.chars)
  }

  expect parse(source) == expected
  mistake = Mistake { line: lines.size + 1, step: "spin", problem: :bad_step }
  expect parse("{source}spin") fails mistake
}
