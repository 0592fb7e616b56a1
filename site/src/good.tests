import ./folds
import ./pastry { laminated }
import ./specks { Speck, bands_in, column_of }

fn good_in(columns: [List<Speck>]) -> List<Int> {
  count_good_layers(columns.map(column => bands_in(column)))
}

// A slow model, which asks the oven about a pastry that has six columns of solid butter at each
// end.
pub fn good_by_oven(columns: [List<Speck>]) -> List<Int> {
  past_end = List.filled(6, List.filled(216, Speck.butter))
  steam.puffs_in(past_end + columns + past_end)[6..6 + columns.size]
    .map(puffs => puffs.count(puff => puff.seal == 6))
}

test "a whole sheet is good right up to both ends, however short the pastry is" {
  width = each(0, 1, 2, 6, 7, 13, 30)
  expect good_in(List.filled(width, column_of(".B.B"))) == List.filled(width, 2)
}

test "a crack or a smear spoils its own sheet for six columns on each side" {
  var sheets = List.filled(17, column_of("B.B"))
  sheets[8] = column_of(each("B..", "B.m"))
  expect good_in(sheets) == [2, 2] + List.filled(13, 1) + [2, 2]
}

test "a scrap has to span 13 columns to be good anywhere, or 7 if it reaches an end" {
  (gap, length) = ([column_of(".")], each(1..16))
  scrap = List.filled(length, column_of("B"))
  expect good_in(gap + scrap + gap).sum() == max(length - 12, 0)
  expect good_in(scrap + gap).sum() == max(length - 6, 0)
  expect good_in(gap + scrap).sum() == max(length - 6, 0)
}

test "a sheet that stops one column short of an end doesn't run on past it" {
  sheet = ["B.."] + List.filled(8, "..B")
  expect good_in(sheet.map(column_of)) == [0, 0, 0, 0, 0, 0, 0, 1, 1]
}

test "a sheet runs on by its longest branch, and a stub isn't good" {
  (sheet, is_mirrored) = (each("..B", "B.."), each(false, true))
  columns = (List.filled(7, sheet) + ["BBB", "B.B"] + List.filled(7, sheet)).map(column_of)
  expect good_in(if is_mirrored { columns.reversed() } else { columns }) == List.filled(16, 1)
}

test "one layer that runs on only to the left, and one only to the right, make no good one" {
  sheets = List.filled(8, "B..") + ["B.B"] + List.filled(8, "..B")
  expect good_in(sheets.map(column_of))[8] == 0
}

test "the good layers are those that the oven finds sealed" (patch: [[Bool; 7]; 20]) {
  columns = patch.map(rows => rows.map(is_butter => if is_butter { Speck.butter } else { :dough }))
  expect good_in(columns) == good_by_oven(columns)
}

test "that goes for whole pastries too, cold, warm and overfolded" {
  set_time_limit(3m)
  pastry = laminated(List.filled(each(2, 3, 4), folds.Fold.letter), each(3, 12, 19))
  expect good_in(pastry.block.columns) == good_by_oven(pastry.block.columns)
}
