import ./specks { column_of }

fn lifts(columns: [List<Speck>]) -> List<Int> { puffs_in(columns).map(puffs => lift(puffs)) }

test "a sheet lifts most in its middle, and not at all at its edges" {
  sheet = List.filled(15, column_of(".B."))
  expect lifts(sheet) == [0, 3, 6, 9, 12, 15, 18, 18, 18, 15, 12, 9, 6, 3, 0]
}

test "a crack lets the steam out, and so does a smear" {
  var sheet = List.filled(9, column_of(".B."))
  sheet[3] = column_of(each("...", ".m."))
  expect lifts(sheet) == [0, 3, 0, 0, 0, 3, 6, 3, 0]
}

test "a sheet may slope, but it can't jump" {
  expect lifts(["B...", ".B..", "..B."].map(column_of)) == [0, 3, 0]
  expect lifts(["B...", ".B..", "...B"].map(column_of)) == [0, 0, 0]
}

test "each sheet in a column is sealed by its own edges" {
  puffs = puffs_in(["B....BBB", "B.BB.BBB", ".....BBB"].map(column_of))[1]
  expect puffs.map(puff => (puff.band.from, puff.lift())) == [(0, 0), (2, 0), (5, 5)]
}

test "a stub that branches off a sheet doesn't let its steam out" {
  sheet = List.filled(6, "..B") + ["BBB", "B.B"] + List.filled(5, "..B")
  expect puffs_in(sheet.map(column_of))[6].map(puff => puff.seal) == [6]
}

test "the same butter lifts more in two sheets than in one" {
  expect lifts(List.filled(3, column_of("BB.BB")))[1] == 8
  expect lifts(List.filled(3, column_of("BBBB.")))[1] == 6
}

test "the formula for even sheets gives what they really lift" {
  (sheets, thickness, width) = (each(1, 3), each(1, 9, 10, 11), each(12, 13, 30))
  column = column_of(("B".repeat(thickness) + "..").repeat(sheets))
  expect lifts(List.filled(width, column)).sum() == even_lift(sheets, sheets * thickness, width)
}

test "mixed butter lifts exactly as dough does" (columns: List<List<Speck>>) {
  plain =
    columns.map(column => column.map(speck => if speck == :mixed { Speck.dough } else { speck }))
  expect lifts(columns) == lifts(plain)
}
