import ./flat { Side, point }
import ./numbering { Target }
import ./surface { Half }

// No real net that's been tried needs the last plan, so this tries each by itself.
test "a plan for a comb keeps its numbers apart and on the piece's plot, and points at each edge" {
  var piece = Piece {}, targets = List<Target>()
  for at in 0..40 {
    side = Side { from: point(0, F64(at) / 2), to: point(9, F64(at) / 2) }
    face = side.strip(0, 9, 0, 0.1)
    piece.faces[at] = face
    piece.extent = piece.extent.including(face)
    targets.push(Target { number: 970 + at, half: Half { face: at, side: 0 }, side, face })
  }

  cuts = targets.map(target => Line { kind: :rim, half: target.half, side: target.side })
  plan = each(Plan.roomy, Plan.cramped)
  (fit, done) =
    plan.attempt(piece, cuts, Arrangement { left_out: targets }) else panic("there's room")
  expect done.map(placed => placed.number) == targets.map(target => target.number)
  for at, placed in done {
    expect placed.size >= 0.8 and packing.plot(fit).contains(placed.clearing)
    expect not piece.faces.any((_, face) => face.overlaps(placed.clearing))
    expect not done[..at].any(other => other.box.overlaps(placed.box))
    expect placed.pointer?.tip.y == targets[at].side.from.y
  }
}
