// Lays a slice out on paper. It's unfolded into pieces, each piece gets its numbers and as much
// paper as they need, and the pieces are packed onto sheets.
import ./extent { Fit }
import ./label { Label }
import ./measure { Radius }
import ./numbering { Arrangement }
import ./outline { Line, Outline }
import ./packing { Placement }
import ./pointers { Style }
import ./shell { Shell }
import ./surface { Surface }
import ./unfold { Piece }

// A piece, and all that's drawn on it.
pub data Cutout { piece: Piece, outline: Outline, labels: List<Label> }

// Each sheet has the placements of some of the cutouts, which name them by their indexes.
pub data Layout { cutouts: List<Cutout>, sheets: List<List<Placement>> }

pub fn Layout.new(shell: Shell, radius: Radius) -> Layout {
  surface = Surface(shell, radius)
  net = unfold.of(surface, packing.room)
  numbers = numbering.number_edges(surface, net)
  var cutouts = List<Cutout>(), fits = List<Fit>()
  for piece in net.pieces {
    outline = Outline(surface, net, piece)
    borders = outline.borders()
    standing = numbering.stand_on_edges(surface, piece, numbers, borders)
    (fit, placed) = make_room(piece, borders, standing)
    cutouts.push(Cutout { piece, outline, labels: placed })
    fits.push(fit)
  }

  Layout { cutouts, sheets: packing.pack(fits) }
}

// These are tried in order, until all of a piece's numbers have places. Only a comb of a hundred
// slivers or so needs `spare` millimeters of paper on each side.
table Plan | spare: F64 | style: Style {
  usual    | 0          | :open
  roomy    | 25         | :open
  cramped  | 25         | :tight
}

// Finds paper for a piece that also holds the numbers which couldn't stand on their edges. Returns
// how the piece lies on it, and all of its labels.
fn make_room(piece: Piece, borders: [Line], standing: Arrangement) -> (Fit, List<Label>) {
  for plan in Plan.all {
    if plan.attempt(piece, borders, standing) is some(found) { return found }
  }

  panic("the last plan has room for every number")
}

fn Plan.attempt(self, piece: Piece, borders: [Line], standing: Arrangement) -> (Fit, List<Label>)? {
  fit = packing.fit_of(piece, @spare)
  (fit, try pointers.place_left_out(standing, piece, borders, packing.plot(fit), @style))
}
