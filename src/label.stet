// One number as it's printed on a net, and the paper that it needs.
import ./flat { Point, Shape, Side }

// A number is this far above its edge, and is no nearer to any other border.
const gap: F64 = 0.45

// It keeps this much paper to itself, all round.
const padding: F64 = 0.2

// `foot` is the middle of its baseline, and `size` is its font's. `box` is the paper that it keeps
// to itself, and `clearing` is what no border may enter. If a fold or a pointer runs through the
// box, it needs a backing, or a 0 could be read as an 8.
pub data Label {
  number: Int,
  size: F64,
  foot: Point,
  direction: Point,
  dot: Dot?,
  box: Shape,
  clearing: Shape,
  pointer: Pointer? = none,
  needs_backing: Bool = false,
}

// It's drawn, since a font's own period is too small to print at these sizes.
pub data Dot { center: Point, radius: F64 }

// A sliver's two long sides look like one line. So a pointer's last stretch, from its elbow, is
// always square to the edge and outside its face, and that tells which side it means.
pub data Pointer { tail: Point, elbow: Point, tip: Point }

pub fn Pointer.sides(self) -> List<Side> {
  [Side { from: @tail, to: @elbow }, Side { from: @elbow, to: @tip }]
}

// Stands a number upright on a side, this far along it. A digit is about 0.56 of its font's size
// wide, and 0.72 of it tall.
pub fn Label.new(number: Int, size: F64, side: Side, along: F64) -> Label {
  (half_width, top) = (F64("{number}".size) * 0.28 * size, gap + 0.72 * size)
  (has_dot, radius) = (reads_upside_down(number), 0.08 + 0.04 * size)
  (left, right) = (along - half_width, along + half_width + if has_dot { 2.5 * radius } else { 0 })
  Label {
    number,
    size,
    foot: side.at(along, gap),
    direction: side.direction(),
    dot: if has_dot {
      Dot { center: side.at(right - radius, gap + radius), radius }
    } else {
      none
    },
    box: side.strip(left - padding, right + padding, gap - padding, top + padding),
    clearing: side.strip(left - gap, right + gap, 0, top + gap),
  }
}

// On a thin face, a 6 that stands on one side looks like a 9 on the other. A dot shows which it is.
fn reads_upside_down(number: Int) -> Bool {
  "{number}".bytes.all(digit => digit is '0' | '1' | '6' | '8' | '9')
}
