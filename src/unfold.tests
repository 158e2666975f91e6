import ./flat { point }
import ./measure { Radius }
import ./pose { Pose }
import ./samples { solid_named }
import ./slice

const page = point(178, 224)

fn surface_of(name: Str, degrees: F64, radius: Radius) -> Surface {
  solid = solid_named(name)
  pose = Pose().turned(:xw, degrees).turned(:yw, 2 * degrees).turned(:zw, 3 * degrees)
  :solid(shell) = slice.cut(solid, pose) else panic("the middle slice is solid")
  Surface(shell, radius)
}

test "a cube is one piece, until it's too large for a sheet" {
  expect of(surface_of("tesseract", 0, 50), page).pieces.size == 1
  expect of(surface_of("tesseract", 0, 80), page).pieces.size == 2
}

test "a round slice has some thin tabs, and isn't split to make room for deeper ones" {
  net = of(surface_of(each("600-cell", "14+15"), 11, 30), page)
  [piece] = net.pieces else panic("it's in one piece")
  expect piece.tabs.any((_, tab) => tab.area() / tab.side(0).length() < 0.5)
}

// Returns a piece's faces, and the tabs that it would still need if it were joined at `fold`.
fn paper_of(piece: Piece, fold: Half) -> List<Shape> {
  piece.faces.values() + piece.tabs.filter_map((half, tab) => if half == fold { none } else { tab })
}

// Returns true if the piece with this half's twin could be joined on here. They have to be well
// clear of what would stop that.
fn could_join(net: Net, surface: Surface, half: Half) -> Bool {
  twin = surface.twin(half)
  (kept, loose) = (net.pieces[net.home(half.face)], net.pieces[net.home(twin.face)])
  (now, wanted) = (net.shape_of(twin.face).side(twin.side), net.shape_of(half.face).side(half.side))
  turn = point(-now.direction().dot(wanted.direction()), -now.direction().cross(wanted.direction()))
  shift = wanted.to - now.from.rotate(turn)
  for shape in paper_of(loose, twin) {
    moved = shape.moved(turn, shift)
    if paper_of(kept, half).any(other => other.overlaps(moved)) { return false }
  }

  var extent = kept.extent
  for _, shape in loose.faces { extent = extent.including(shape.moved(turn, shift)) }
  extent.fit(page - point(4, 4)) is not none
}

test "each face is in one piece, and no two pieces could be one" {
  name = each("5-cell", "tesseract", "16-cell", "24-cell", "120-cell", "600-cell", "3x9", "5+7")
  surface = surface_of(name, each(0.0, 11.0), Radius(each(10, 50, 80)))
  net = of(surface, page)
  faces = net.pieces.flat_map(piece => piece.faces.keys())
  expect faces.sorted() == List.filled_by(surface.shapes.size, face => face)
  expect net.folds.size == 2 * (faces.size - net.pieces.size)

  for face in faces {
    for half in surface.halves_of(face) {
      if net.home(face) != net.home(surface.twin(half).face) {
        expect not could_join(net, surface, half)
      }
    }
  }
}

// Growing the tabs could hide a clash, as could choosing the best try. So this looks before either.
test "in every try, no stub overlaps a face or another stub" {
  surface = surface_of(each("120-cell", "600-cell", "9x12", "14+15"), each(4.0, 11.0, 25.0), 50)
  order = List.filled_by(surface.shapes.size, face => face)
  for piece in grow(surface, page, order, pulls[each(0..4)]).pieces {
    for half, stub in piece.tabs {
      expect piece.faces.all((_, face) => not face.overlaps(stub))
      expect piece.tabs.all((other, tab) => other == half or not tab.overlaps(stub))
    }
  }
}
