test "a plate is measured along its sheet, and not along a stub above or below it" {
  (gap, stub) = each((90, (81, 91)), (125, (125, 135)))
  var block = Block()
  block.mix_in(Place { column: 71, row: gap })
  for row in stub.0..stub.1 { block.mix_in(Place { column: 72, row }) }
  expect block.layers(71) == 2 and block.layers(72) == 1
  expect sheet_beside(block, 70, block.bands(70)[0], 1).size == 10
}
