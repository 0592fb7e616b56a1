import ./folds { Fold }
import ./pastry { only_folded, with_butter_mixed }

test "the top is the layers that were folded, and one column that lacks any is a loss" {
  spoiled = each(0, 1, 144)
  chart = Chart.of(with_butter_mixed(only_folded([:book, :letter]), spoiled))
  expect chart.top() == 12 and chart.has_lost_layers() == (spoiled > 0)
}

test "an overfolded pastry has lost the layers that it had no butter for" {
  chart = Chart.of(only_folded(List.filled(4, Fold.letter)))
  expect chart.top() == 81 and chart.has_lost_layers()
}
