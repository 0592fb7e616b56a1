fn bubble_at(x: F32, area: F32) -> Bubble {
  Bubble { at: vec2(x, 5), along: vec2(1, 0), gap: 1, area }
}

test "steam joins the pocket that it's in, and none goes to one that's far away" {
  pockets = gather([bubble_at(0, 1), bubble_at(1, 2), bubble_at(50, 4), bubble_at(51, 8)])
  expect pockets.sorted_by(pocket => pocket.at.x > 25).map(pocket => pocket.area) == [3, 12]
}
