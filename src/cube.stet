// Tells a cube from other cuboids, by measuring it.
import ./shell { Shell }
import ./slice { Slice }

// Lengths are equal if the longest is at most this many times the shortest.
const max_ratio: F64 = 1.000001

pub fn is_cube(cut: Slice) -> Bool {
  :solid(shell) = cut else return false
  if shell.faces.size != 6 or shell.faces.any(face => face.corners.size != 4) { return false }
  are_equally_long(shell, shell.edges) and are_equally_long(shell, diagonals(shell))
}

// Every face has to have four corners.
fn diagonals(shell: Shell) -> List<(Int, Int)> {
  shell.faces.flat_map(face => {
    [(face.corners[0], face.corners[2]), (face.corners[1], face.corners[3])]
  })
}

fn are_equally_long(shell: Shell, lines: [(Int, Int)]) -> Bool {
  lengths = lines.map(((from, to)) => (shell.corners[to] - shell.corners[from]).length())
  lengths.all(length => lengths.all(other => length <= other * max_ratio))
}
