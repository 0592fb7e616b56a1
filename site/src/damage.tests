import ./helpers { chill_to, chilled_turns, play, play_cold_turn }
import ./verdict
import ./world { World }

test "a plate is measured along its sheet, and not along a stub above or below it" {
  (gap, stub) = each((90, (81, 91)), (125, (125, 135)))
  var block = Block()
  block.mix_in(Place { column: 71, row: gap })
  for row in stub.0..stub.1 { block.mix_in(Place { column: 72, row }) }
  expect block.layers(71) == 2 and block.layers(72) == 1
  expect sheet_beside(block, 70, block.bands(70)[0], 1).size == 10
}

// ## Cold folds

test "a letter fold at 3 °C cracks both ends, and mixes nothing in" {
  var world = World()
  play_cold_turn(edit world, :letter, 3)
  counts = world.pastry.block.layer_counts()
  expect counts[24..120].all(layers => layers == 3)
  expect counts[..24].min() == 2 and counts[120..].min() == 2
  expect specks.Speck.all.map(kind => world.pastry.block.count(kind)) == [23_328, 7776, 0]
  expect verdict.judge(world.pastry) == :cracked_in_places
}

test "a half fold at 3 °C only cracks the right end" {
  var world = World()
  play(edit world, [:roll])
  chill_to(edit world, 3)
  play(edit world, [:fold(:half)])
  counts = world.pastry.block.layer_counts()
  expect counts[..120].all(layers => layers == 2) and counts[120..].min() == 1
}

test "butter that has warmed until it's pliable folds unharmed" {
  var world = World()
  play(edit world, [:roll, :roll])
  chill_to(edit world, 3)
  while not butter.reading(world.pastry.celsius).ends_with("pliable") { world.step(1.0 / 60.0) }
  play(edit world, [:fold(:letter)])
  expect world.pastry.block.layer_counts().all(layers => layers == 3)
  expect verdict.judge(world.pastry) == :heavy
}

test "a last fold that begins cold cracks a honeycomb, even if it ends pliable" {
  (celsius, temper) = each((F32(3), butter.Temper.brittle), (F32(9.6), butter.Temper.pliable))
  var world = chilled_turns(2)
  play_cold_turn(edit world, :letter, celsius)
  expect butter.temper(world.pastry.celsius) == temper
  expect world.pastry.block.layer_counts()[24..120].all(layers => layers == 27)
  expect verdict.judge(world.pastry) == :cracked_in_places
}
