// How big a slice is when it's made of card.
import ./shell { Shell }

// How many millimeters the four-dimensional solid's radius stands for.
pub type Radius = Int where 10 <= it <= 80

pub const default_radius: Radius = 50

pub fn summary(shell: Shell, radius: Radius) -> Text {
  lengths = shell.edges
    .map(((from, to)) => (shell.corners[to] - shell.corners[from]).length() * F64(radius))
    .sorted_by(length => length)
  milliliters = volume(shell) * (F64(radius) / 10).powi(3)
  "edges {tenths(lengths[0])} to {tenths(lengths[lengths.size - 1])} mm, volume {tenths(milliliters)} ml"
}

// Adds up the tetrahedra between one corner and each triangle of the surface.
fn volume(shell: Shell) -> F64 {
  var total: F64 = 0
  for face in shell.faces {
    spokes = face.corners.map(corner => shell.corners[corner] - shell.corners[0])
    for at in 2..spokes.size {
      total += spokes[0].dot(spokes[at - 1].cross(spokes[at])).abs()
    }
  }

  total / 6
}

// A tie is rounded up whichever way rounding error leans, so that equal edges read the same.
fn tenths(amount: F64) -> Text { ((amount * 10 + 1e-9).round() / 10).to_fixed(1) }

expect tenths(each(6.25 - 1e-14, 6.25, 6.25 + 1e-14, 6.349)) == "6.3"
expect tenths(each(0.0, 1e-30, 0.049)) == "0.0"
