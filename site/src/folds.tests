import ./specks { bands_in, column_of }

fn columns_of(pictures: [Str]) -> List<List<Speck>> { pictures.map(column_of) }

test "a half fold lays the right half upside down on the left" {
  expect folded(columns_of(["BB..", "mm.."]), :half) == columns_of(["B..m", "B..m"])
}

test "a letter fold stacks the middle, then the left, then the right" {
  flat = columns_of(["BBB...", "...BBB", "mmm..."])
  expect folded(flat, :letter) == columns_of([".B.B.m", ".B.B.m", ".B.B.m"])
}

test "a book fold tucks both ends inside, with their tips at the spine" {
  flat = columns_of(["B...", "....", "BBBB", "...m"])
  expect folded(flat, :book) == columns_of(["...B", "...B", "...B", ".BmB"])
}

test "neighboring rows go to neighboring strips, and a flap lands end for end" {
  expect folded(columns_of(["B..m", ".Bm."]), :half) == columns_of(["B..B", ".mm."])
}

test "a fold multiplies the layers by its panels" (fold: Fold) {
  flat = List.filled(6, column_of("....BBBB....BBBB...."))
  expect folded(flat, fold).all(column => bands_in(column).size == 2 * fold.panels)
}
