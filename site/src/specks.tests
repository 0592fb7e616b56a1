// Reads a column in which "B" is butter, "m" is mixed butter and "." is dough.
pub fn column_of(picture: Str) -> List<Speck> {
  picture.bytes.map(letter => match letter {
    'B' => Speck.butter
    'm' => Speck.mixed
    else => Speck.dough
  })
}

test "each run of butter is one band, even at the top or the bottom" {
  expect bands_in(column_of("B..BBB.B"))
    == [Band { from: 0, to: 1 }, Band { from: 3, to: 6 }, Band { from: 7, to: 8 }]
}

test "mixed butter makes no band, and parts the butter on either side of it" {
  expect bands_in(column_of("")).is_empty()
  expect bands_in(column_of(".mmm.")).is_empty()
  expect bands_in(column_of("BmB")).size == 2
}

test "bands touch along a side or at a corner, but not across a gap" {
  band = Band { from: 4, to: 6 }
  expect band.touches(Band { from: 5, to: 9 })
  expect band.touches(Band { from: 6, to: 7 }) and band.touches(Band { from: 3, to: 4 })
  expect not band.touches(Band { from: 7, to: 8 }) and not band.touches(Band { from: 2, to: 3 })
}
