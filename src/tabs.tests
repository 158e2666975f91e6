import ./flat { point }
import ./samples { shape }

// The face is below this side, so its tab is above.
const side = Side { from: point(40, 0), to: point(0, 0) }

fn square() -> Shape { shape([(0, 0), (40, 0), (40, 40), (0, 40)]) }

test "a tab with room is 5 mm deep, with sloping shoulders" {
  expect grown(stubs(side, 1)[each(0..3)], square(), []).corners
    == shape([(0, 0), (40, 0), (35, 5), (5, 5)]).corners
}

test "a tab is trimmed to a wedge of paper, and keeps its whole base" {
  wedge = shape([(0, 0), (40, 2), (0, 30)])
  [stub] = stubs(side, 1).filter(stub => not stub.overlaps(wedge) and stub.corners[2].x > 20)
    else panic("one leans toward the wide end")
  tab = grown(stub, square(), [wedge])
  expect tab.side(0) == side.reversed() and not tab.overlaps(wedge)
  expect tab.area().is_near(40 * (2 / 1.05) / 2, 1e-9)
}

test "a tab doesn't stick out past the face that it's glued to" {
  mate = shape([(0, 0), (40, 0), (20, 4)])
  expect grown(stubs(side, 1)[0], mate, []).area().is_near(mate.area(), 1e-9)
}

expect is_needed(5 - 1e-9) and not is_needed(4.9)
