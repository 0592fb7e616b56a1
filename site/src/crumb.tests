fn bubble_at(x: F32, area: F32) -> Bubble {
  Bubble { at: vec2(x, 5), along: vec2(1, 0), gap: 1, area }
}

test "steam joins the pocket that it's in, and none goes to one that's far away" {
  pockets = gather([bubble_at(0, 1), bubble_at(1, 2), bubble_at(50, 4), bubble_at(51, 8)])
  expect pockets.sorted_by(pocket => pocket.at.x > 25).map(pocket => pocket.area) == [3, 12]
}

test "the steam from a scrap doesn't join a sheet's pocket, however near that is" {
  pockets = gather([bubble_at(0, 4), Bubble { ..bubble_at(0.1, 1), is_scrap: true }])
  expect pockets.map(pocket => pocket.area) == [4, 1]
}
