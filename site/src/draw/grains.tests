import ../block { Block, block_after }

fn buffer_of(block: Block) -> gpu.Buffer<Speck> {
  gpu.Buffer.of(block.columns.flat_map(column => column))
}

test "no bond joins one sheet to the next, through the dough between them" {
  block = block_after([:book, :letter, :letter])
  (row, other_row) = (block.bands(70)[0].to - 1, block.bands(70)[1].from)
  expect other_row - row == 5
  expect not can_bond(buffer_of(block), 70, row, neighbor(70, row, 5).0, other_row)
}
