pub fn block_after(folds: [Fold]) -> Block {
  var block = Block()
  for fold in folds { block.fold(fold) }
  block
}

pub fn distinct_layer_counts(block: Block) -> Set<Int> { Set.of(block.layer_counts()) }

test "a new block is one part of butter to three of dough, in a single layer" {
  block = Block()
  expect (block.count(:butter), block.count(:mixed), block.count(:dough)) == (7776, 0, 23_328)
  expect distinct_layer_counts(block) == Set.of([1])
}

test "the usual recipes give the layers that bakers say they do, from end to end" {
  expect distinct_layer_counts(block_after([:letter, :letter, :letter])) == Set.of([27])
  expect distinct_layer_counts(block_after([:book, :letter])) == Set.of([12])
  expect distinct_layer_counts(block_after([:book, :book, :half])) == Set.of([32])
}

test "a fourth letter fold can't make 81 layers, since there are too few specks to go round" {
  expect distinct_layer_counts(block_after([:letter, :letter, :letter, :letter])) == Set.of([54])
}

test "every column stays the same height in specks" (first: Fold, second: Fold, third: Fold) {
  expect block_after([first, second, third]).columns.all(column => column.size == row_count)
}
