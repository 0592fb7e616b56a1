import ../block { Block, block_after }
import ../specks { bands_in }

fn buffer_of(block: Block) -> gpu.Buffer<Speck> {
  gpu.Buffer.of(block.columns.flat_map(column => column))
}

test "no bond joins one sheet to the next, through the dough between them" {
  block = block_after([:book, :letter, :letter])
  (row, other_row) = (block.bands(70)[0].to - 1, block.bands(70)[1].from)
  expect other_row - row == 5
  expect not can_bond(buffer_of(block), 70, row, neighbor(70, row, 5).0, other_row)
}

test "two specks of butter can bond exactly when their bands touch" (patch: [[Speck; 8]; 2]) {
  columns = patch.map(rows => List.filled_by(row_count, row => rows.get(row) else :dough))
  buffer = gpu.Buffer.of(columns.flat_map(column => column))
  for (here, there) in [(0, 0), (0, 1), (1, 0)] {
    for row in 0..8 {
      band =
        bands_in(columns[here]).first_where(found => found.from <= row < found.to) else continue
      for other_row in row..=row + 5 {
        other = bands_in(columns[there]).first_where(found => found.from <= other_row < found.to)
        expect can_bond(buffer, here, row, there, other_row) == (other?.touches(band) else false)
      }
    }
  }
}
