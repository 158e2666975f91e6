import ./packing
import ./pose { Pose }
import ./slice
import ./solids { Solid }

test "a tab's base is a border that's folded, and every other border is cut" {
  :solid(cube) = slice.cut(Solid.regular(:tesseract).build(), Pose()) else panic("it's a cube")
  surface = Surface(cube, 50)
  net = unfold.of(surface, packing.room)
  [piece] = net.pieces else panic("it's in one piece")
  outline = Outline(surface, net, piece)
  (cuts, folds) = (outline.cuts(), outline.folds())

  // Five of the twelve edges are hinges. The rest have a bare half, and a tab with three outer
  // sides.
  expect folds.size == 5 + 7 and cuts.size == 7 + 7 * 3
  bases = piece.tabs.values().map(tab => tab.side(0))
  expect bases.all(base => folds.has(base))

  borders = outline.borders().map(line => line.side)
  expect borders.size == cuts.size + bases.size
  expect cuts.all(cut => borders.has(cut)) and bases.all(base => borders.has(base.reversed()))
}
