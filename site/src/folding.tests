import ./block { Block, Place, row_count }

test "a fold starts from the slab as it lay" (fold: Fold) {
  flat = outline.of_slab(Slab(9))
  for edge, rib in Folding(fold, Slab(9), 12).ribs() {
    expect (rib.head - flat[edge].head).length() < 0.001
  }
}

test "a speck is seen to land where the fold really puts it" {
  fold = each(Fold.all)
  column = each(10, 40, 60, 85, 100, 130)
  var marked = Block()
  marked.mix_in(Place { column, row: 100 })
  marked.trade(Place { column, row: 100 }, Place { column, row: 20 })
  marked.fold(fold)
  new_column = marked.columns.find_where(specks => specks.has(:mixed)) else panic("it's lost")
  new_row = marked.columns[new_column].find(:mixed) else panic("it's lost")

  var folding = Folding(fold, Slab(9), 12)
  while not folding.is_done() { folding.step(0.1) }
  seen = speck_place(folding.ribs(), column, 20)
  expect (seen - speck_place(folding.stacked, new_column, new_row)).length() < 1
}

fn speck_place(ribs: [Rib], column: Int, row: Int) -> Vec2 {
  ribs[column].mix(ribs[column + 1], 0.5).at(F32(row) / F32(row_count))
}

test "a flap with a lump in it still lands on top" {
  var slab = Slab()
  for x in -30..70 { _ = slab.press(vec2(F32(x), 19), 10) }
  expect slab.thicknesses[72] < 10 and slab.thicknesses[135] == 22

  var folding = Folding(:half, slab, 12)
  folding.step(swing_seconds)
  expect folding.ribs()[130].head.y > 9
}
