// The lines of a piece of a net: which are folded, which are cut, and which its numbers have to
// keep clear of.
import ./flat { Side }
import ./surface { Half, Surface }
import ./unfold { Net, Piece }

// A tab's base is where cuts and borders differ. It's drawn as a fold, since the tab stays on. But
// the model's edge is glued there and its face ends, so a number keeps clear of it as of a cut.
pub table Kind | is_cut: Bool | is_border: Bool {
  hinge        | false        | false
  tab_base     | false        | true
  rim          | true         | true
}

// A hinge joins two faces, and the rim goes round the piece and its tabs. `half` is the face's side
// that the line is on, or that its tab stands on.
pub data Line { kind: Kind, half: Half, side: Side }

pub type Outline { lines: List<Line> }

pub fn Outline.new(surface: Surface, net: Net, piece: Piece) -> Outline {
  var lines = List<Line>()
  for face, shape in piece.faces {
    for half in surface.halves_of(face) {
      side = shape.side(half.side)
      if piece.tabs.get(half) is some(tab) {
        lines.push(Line { kind: :tab_base, half, side })
        for outer in tab.sides()[1..] { lines.push(Line { kind: :rim, half, side: outer }) }
      } else if not net.folds.has(half) {
        lines.push(Line { kind: :rim, half, side })
      } else if face < surface.twin(half).face {
        lines.push(Line { kind: :hinge, half, side })  // Its two halves make one line.
      }
    }
  }

  Outline { lines }
}

pub fn Outline.cuts(self) -> List<Side> {
  @lines.filter(line => line.kind.is_cut).map(line => line.side)
}

// A tab's base is drawn the way that its tab runs, which is against its face.
pub fn Outline.folds(self) -> List<Side> {
  @lines.filter(line => not line.kind.is_cut).map(line => {
    if line.kind is :tab_base { line.side.reversed() } else { line.side }
  })
}

// Returns the lines where a face or a tab ends, which no number may cross.
pub fn Outline.borders(self) -> List<Line> { @lines.filter(line => line.kind.is_border) }
