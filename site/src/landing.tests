test "a book fold tucks in its left end, then its right, and then closes from the right" {
  book = of(:book)
  expect book.hinges.map(hinge => (hinge.edge, hinge.outward)) == [(36, -1), (108, 1), (72, 1)]
  expect book.hinges.map(hinge => hinge.level) == [1, 1, 2]
  expect book.berths.map(berth => (berth.level, berth.is_overturned))
    == [(1, true), (0, false), (3, true), (2, false)]
  expect book.creased_ends == [:left, :left, :right]
}

test "a half fold is only creased at its right end, and a letter fold at both" {
  expect of(:half).creased_ends == [:right] and of(:letter).creased_ends == [:left, :right]
  expect of(:half).hinges == [Hinge { edge: 72, outward: 1, level: 1 }]
  expect of(:letter).hinges
    == [Hinge { edge: 48, outward: -1, level: 1 }, Hinge { edge: 96, outward: 1, level: 1.5 }]
}
