import ./extent { Extent }
import ./flat { Shape }

type Width = Int where 1 <= it <= 178
type Height = Int where 1 <= it <= 224

// It's a hair under size, because `pack` is only given pieces that fit despite rounding error.
fn rectangle(width: Width, height: Height) -> Shape {
  (x, y) = (F64(width) - 1e-9, F64(height) - 1e-9)
  Shape([point(0, 0), point(x, 0), point(x, y), point(0, y)])
}

fn pack_shapes(shapes: [Shape]) -> List<List<Placement>> {
  pack(shapes.map(shape => fit_of(Piece { extent: Extent().including(shape) }, 0)))
}

test "small pieces share a sheet" {
  expect pack_shapes(List.filled(13, rectangle(45, 45))).map(placed => placed.size) == [12, 1]
}

test "each piece is placed once, with a margin all round" (sizes: List<(Width, Height)>) {
  shapes = sizes.map(((width, height)) => rectangle(width, height).moved(point(1, 0), point(-9, 4)))
  sheets = pack_shapes(shapes)
  expect sheets.flat_map(placed => placed.map(placement => placement.piece)).sorted()
    == List.filled_by(shapes.size, piece => piece)

  for placements in sheets {
    laid = placements.map(at => Shape(shapes[at.piece].corners.map(corner => at.place(corner))))
    for at, shape in laid {
      expect shape.low.x > 5.99 and shape.low.y > 5.99
      expect shape.high.x < 184.01 and shape.high.y < 230.01
      for other in laid[..at] {
        gap = shape.low.max(other.low) - shape.high.min(other.high)
        expect max(gap.x, gap.y) > 11.99
      }
    }
  }
}

test "pieces' plots are upright, on their sheets and apart, however much they ask for" (
  pieces: List<(Width, Height, u8)>,
) {
  fits = pieces.map(((width, height, spare)) => {
    fit_of(Piece { extent: Extent().including(rectangle(width, height)) }, F64(spare))
  })

  for placements in pack(fits) {
    plots = placements.map(at => plot(fits[at.piece]).moved(at.turn, at.shift))
    for at, placed in plots {
      expect placed.side(0).direction().x.is_near(1, 1e-9)
      expect placed.low.x > 0 and placed.low.y > 0 and placed.high.x < 190 and placed.high.y < 236
      expect not plots[..at].any(other => other.overlaps(placed))
    }
  }
}
