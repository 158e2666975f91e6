fn distance(a: Color, b: Color) -> F64 {
  ((l1, a1, b1), (l2, a2, b2)) = (a.to_oklab(), b.to_oklab())
  (l1 - l2).hypot(a1 - a2).hypot(b1 - b2)
}

test "the tesseract's cells are easy to tell apart" {
  for cell in 0..8 {
    for other in 0..cell { expect distance(of_cell(cell), of_cell(other)) > 0.07 }
  }
}

test "no two cells of a regular solid share a color" {
  expect Set.of(List.filled_by(600, cell => of_cell(cell).rgba)).size == 600
}
