import ./helpers {
  chill_to, chilled_turns, move_needle, pass_time, play, play_cold_turn, world_after,
}

test "a block has to be rolled out before it's folded" {
  var world = World()
  world.make(:fold(:letter))
  expect world.activity is :resting

  play(edit world, [:roll, :roll, :fold(:letter)])
  expect world.pastry.folds == [:letter] and world.pastry.block.layers(70) == 3
  expect world.pastry.slab.thicknesses.all(thickness => thickness == 22)
}

test "in the fridge the pastry cools, and is out of the pin's reach" {
  var world = World()
  world.make(:chill)
  world.point(vec2(0.5, 0.5), true)
  pass_time(edit world, 10)
  expect world.pastry.celsius < 6
    and world.pastry.slab.thicknesses.all(thickness => thickness == 22)
  expect world.allows(:take_out) and not world.allows(:roll)
}

test "once a pastry is baked, all that's left is to start over" {
  var world = World()
  world.make(:bake)
  pass_time(edit world, 9)
  expect world.activity is :served(_)
  expect not [Move.roll, :chill, :take_out, :bake, :fold(:half)].any(move => world.allows(move))
  world.make(:start_over)
  expect world.allows(:roll)
}

test "rolling throws up flour, which settles, and baking gives off steam" {
  var world = World()
  play(edit world, [:roll])
  expect world.dust.motes.count(mote => mote.stuff == :flour) > 50
  pass_time(edit world, 2)
  expect world.dust.motes.is_empty()
  world.make(:bake)
  pass_time(edit world, 4)
  expect world.dust.motes.count(mote => mote.stuff == :steam) > 20
}

test "a stroke can be cut short by another move" {
  var world = World()
  world.make(:roll)
  world.make(:chill)
  expect world.activity is :chilling
}

type Whim = make(Move) | point(x: u8, y: u8, is_pressing: Bool)

test "whatever a visitor does, the pastry stays whole and in order" (whims: [(Whim, u8); 12]) {
  set_time_limit(5m)
  var world = World()
  play(edit world, [:roll])
  for (whim, steps) in whims {
    match whim {
      :make(move) => world.make(move)
      :point(x, y, is_pressing) => world.point(vec2(F32(x), F32(y)) / 200 - 0.1, is_pressing)
    }

    for _ in 0..steps { world.step(1.0 / 60.0) }
    upright = world.upright_ribs()
    for edge in 1..upright.size { expect upright[edge - 1].foot.x <= upright[edge].foot.x }
    expect world.ribs().all(rib => rib.foot.y >= 0 and rib.head.y >= 0)
    expect world.pastry.slab.thicknesses.all(thickness => 8.99 < thickness <= 22)
    expect world.pastry.block.columns.all(column => column.size == 216)
  }
}

test "a letter fold at 3 °C cracks both ends, and mixes nothing in" {
  var world = World()
  play_cold_turn(edit world, :letter, 3)
  counts = world.pastry.block.layer_counts()
  expect counts[24..120].all(layers => layers == 3)
  expect counts[..24].min() == 2 and counts[120..].min() == 2
  expect specks.Speck.all.map(kind => world.pastry.block.count(kind)) == [23_328, 7776, 0]
  expect verdict.judge(world.pastry) == :cracked_in_places
}

test "a half fold at 3 °C only cracks the right end" {
  var world = World()
  play(edit world, [:roll])
  chill_to(edit world, 3)
  play(edit world, [:fold(:half)])
  counts = world.pastry.block.layer_counts()
  expect counts[..120].all(layers => layers == 2) and counts[120..].min() == 1
}

test "butter that has warmed until it's pliable folds unharmed" {
  var world = World()
  play(edit world, [:roll, :roll])
  chill_to(edit world, 3)
  while not butter.reading(world.pastry.celsius).ends_with("pliable") { world.step(1.0 / 60.0) }
  play(edit world, [:fold(:letter)])
  expect world.pastry.block.layer_counts().all(layers => layers == 3)
  expect verdict.judge(world.pastry) == :heavy
}

test "a last fold that begins cold cracks a honeycomb, even if it ends pliable" {
  (celsius, temper) = each((F32(3), butter.Temper.brittle), (F32(9.6), butter.Temper.pliable))
  var world = chilled_turns(2)
  play_cold_turn(edit world, :letter, celsius)
  expect butter.temper(world.pastry.celsius) == temper
  expect world.pastry.block.layer_counts()[24..120].all(layers => layers == 27)
  expect verdict.judge(world.pastry) == :cracked_in_places
}

// ## The needle in a fold

// Which sheet the loupe is in, counting from 0 at the counter.
fn sheet_in_loupe(world: World) -> Int? {
  row = world.probe.height * 216
  world.pastry.block.bands(world.probe.column)
    .find_where(band => F32(band.from) <= row < F32(band.to))
}

test "the needle and the loupe stay where the 11th column's butter comes down" {
  (fold, strokes, first, last, sheet) =
    each((Fold.letter, 2, 112, 114, 1), (Fold.half, 2, 21, 22, 0), (Fold.book, 3, 101, 104, 1))
  var world = World()
  play(edit world, List.filled(strokes, Move.roll))
  move_needle(edit world, 10)
  for _ in 0..each(0, 3) { world.nudge_probe(:down) }
  expect sheet_in_loupe(world) == 0
  play(edit world, [:fold(fold)])
  expect first <= world.probe.column + 1 <= last and sheet_in_loupe(world) == sheet
}

test "going back from a finished fold leaves the needle in the column that the fold took it to" {
  var world = world_after([:start_over, :roll, :roll])
  move_needle(edit world, 10)
  play(edit world, [:fold(:letter)])
  expect world.probe.column + 1 == 113
  play(edit world, [:go_back])
  expect world.pastry.folds.is_empty() and world.probe.column + 1 == 113
}

test "a half fold takes the needle from the right end to the left, unless it's abandoned" {
  var world = World()
  play(edit world, [:roll, :roll])
  move_needle(edit world, 143)
  before = world.probe
  world.make(:fold(:half))
  for _ in 0..30 { world.step(1.0 / 60.0) }
  move = each(none, some(Move.go_back), some(Move.start_over))
  if move is some(chosen) { world.make(chosen) }
  pass_time(edit world, 3)
  if move is none { expect world.probe.column is 0 | 1 } else { expect world.probe == before }
}

test "wherever it's pointed during any fold, the loupe ends where it was seen to land" (
  fold: folds.Fold,
  x: u8,
  y: u8,
  steps: u8,
) {
  set_time_limit(3m)
  var world = World()
  play(edit world, [:roll, :roll, :roll])
  world.make(:fold(fold))
  for _ in 0..steps % 100 { world.step(1.0 / 60.0) }
  world.point(vec2(0.1 + F32(x) / 320, 0.78 - F32(y) / 2000), false)

  before = world.probe
  var last_seen = world.ribs()
  while world.activity is :folding(_) {
    last_seen = world.ribs()
    world.step(1.0 / 60.0)
  }

  // The needle is inside its old column, as that was last drawn.
  now = world.probe.place(world.ribs())
  (one, other) = (last_seen[before.column].foot.x, last_seen[before.column + 1].foot.x)
  expect min(one, other) - 0.05 < now.x < max(one, other) + 0.05

  // The loupe is as high as it was, to within a speck. That can't be said of the 17 columns in each
  // rounded end, where neighboring columns' specks lie at different heights.
  if 17 <= world.probe.column < 127 { expect (now.y - before.place(last_seen).y).abs() < 0.1 }
}
