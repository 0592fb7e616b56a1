import ./folds { Fold }
import ./pastry { laminated, with_butter_mixed }

const three_turns: List<Fold> = [:letter, :letter, :letter]

fn height_after(folds: [Fold], celsius: F32) -> F32 { Loaf.of(laminated(folds, celsius)).size().y }

test "each of three folds makes a taller loaf, and a fourth makes a flat one" {
  heights = List.filled_by(5, turns => height_after(List.filled(turns, Fold.letter), 12))
  expect heights[4] < heights[0] < heights[1] < heights[2] < heights[3]
  expect heights[3] > 40
}

test "more folds never bring an overfolded pastry's sheets back" {
  (turns, fold) = each((5, Fold.book), (8, Fold.book), (12, Fold.letter))
  expect height_after(List.filled(turns, fold), 12) < 16
}

test "cold butter and warm butter both lose over half of the rise" {
  raw: F32 = 15
  expect height_after(three_turns, each(3, 25)) - raw < (height_after(three_turns, 12) - raw) / 2
}

test "a loaf rises and has pockets only where its sheets survived" {
  loaf = Loaf.of(with_butter_mixed(laminated(three_turns, 12), 72))
  expect loaf.ribs[58].head.y < 16 and loaf.ribs[86].head.y > 39
  expect loaf.pockets.size > 30 and loaf.pockets.all(pocket => pocket.at.x > 0)
}

test "with all its butter mixed in, a loaf doesn't rise at all" {
  loaf = Loaf.of(with_butter_mixed(laminated(three_turns, 12), column_count))
  expect loaf.pockets.is_empty() and loaf.growth == 1 and (loaf.size().y - 15).abs() < 0.2
}
