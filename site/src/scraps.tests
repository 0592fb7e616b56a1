import ./folds { Fold }
import ./pastry { Pastry, mixed_where, only_folded }
import ./specks { Speck, reach }

fn scraps_at(pastry: Pastry, column: Int) -> List<Bool> {
  find(steam.puffs_in(pastry.block.columns))[column]
}

test "a piece of 35 columns is a scrap, and one of 36 is a sheet" {
  span = each(35, 36)
  holed = mixed_where(Pastry(1), place => place.column == span)
  expect scraps_at(holed, 0) == [span == 35] and scraps_at(holed, 143) == [false]
}

test "a piece of up to 71 columns is a scrap too, where a short one lies within two bands" {
  span = each(71, 72)
  holed = mixed_where(only_folded([Fold.book]), place => {
    place.column == (if place.row < 54 { 10 } else { span })
  })

  expect scraps_at(holed, 5) == [true, span == 71, span == 71, false]
  expect scraps_at(holed, 30) == [false, false, false, false]
}

test "a piece spans as far as its sheet can be followed both ways" (grid: [[Speck; 6]; 9]) {
  puffs = steam.puffs_in(grid.map(column => column.map(speck => speck)))
  bands = puffs.map(column => column.map(puff => puff.band))
  for column, spans in spans_in(puffs) {
    expect spans == bands[column].map(band => {
      Int(reach(bands, column, band, -1, 9)) + 1 + reach(bands, column, band, 1, 9)
    })
  }
}
