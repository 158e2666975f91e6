// The cells' colors. A color depends on the cell's index alone, so no turn or travel can change it.
import colors { Color }

// Hues go round by the golden angle, which keeps the first few far apart. Lightness drifts by
// another irrational step, to tell apart later cells that come back to nearly the same hue.
pub fn of_cell(cell: Int) -> Color {
  hue = (25 + F64(cell) * 137.50776).floor_mod(360).to_radians()
  lightness = 0.70 + 0.18 * (F64(cell) * F64(2).sqrt()).floor_mod(1)
  chroma: F64 = 0.125
  colors.oklab(lightness, chroma * hue.cos(), chroma * hue.sin())
}
