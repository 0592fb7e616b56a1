import shading { vec2 }
import ./helpers { move_needle, pass_time, play, world_after }
import ./slab { Slab }
import ./world { Move, World }

test "a probe is put where it's pointed, and not beside the pastry" {
  ribs = outline.of_slab(Slab(8.75))
  probe = Probe.near(vec2(10.5, 2), ribs) else panic("that's inside the pastry")
  expect probe.column == 82 and (probe.place(ribs) - vec2(10.5, 2)).length() < 0.01
  expect Probe.near(vec2(10.5, 40), ribs)?.column == 82
  expect Probe.near(vec2(-73, 2), ribs) is none and Probe.near(vec2(73, 2), ribs) is none
}

test "every column of a dented slab can be pointed at" {
  var slab = Slab()
  for x in -10..25 { _ = slab.press(vec2(F32(x), 20), 11) }
  ribs = outline.of_slab(slab)
  for column in 0..column_count {
    x = (ribs[column].head.x + ribs[column + 1].head.x) / 2
    expect Probe.near(vec2(x, 5), ribs)?.column == column
  }
}

// ## The needle in a fold

// Which sheet the loupe is in, counting from 0 at the counter.
fn sheet_in_loupe(world: World) -> Int? {
  row = world.probe.height * 216
  world.pastry.block.bands(world.probe.column)
    .find_where(band => F32(band.from) <= row < F32(band.to))
}

test "the needle and the loupe stay where the 11th column's butter comes down" {
  (fold, strokes, first, last, sheet) =
    each((Fold.letter, 2, 112, 114, 1), (Fold.half, 2, 21, 22, 0), (Fold.book, 3, 101, 104, 1))
  var world = World()
  play(edit world, List.filled(strokes, Move.roll))
  move_needle(edit world, 10)
  for _ in 0..each(0, 3) { world.nudge_probe(:down) }
  expect sheet_in_loupe(world) == 0
  play(edit world, [:fold(fold)])
  expect first <= world.probe.column + 1 <= last and sheet_in_loupe(world) == sheet
}

test "going back from a finished fold leaves the needle in the column that the fold took it to" {
  var world = world_after([:start_over, :roll, :roll])
  move_needle(edit world, 10)
  play(edit world, [:fold(:letter)])
  expect world.probe.column + 1 == 113
  play(edit world, [:go_back])
  expect world.pastry.folds.is_empty() and world.probe.column + 1 == 113
}

test "a half fold takes the needle from the right end to the left, unless it's abandoned" {
  var world = World()
  play(edit world, [:roll, :roll])
  move_needle(edit world, 143)
  before = world.probe
  world.make(:fold(:half))
  for _ in 0..30 { world.step(1.0 / 60.0) }
  move = each(none, some(Move.go_back), some(Move.start_over))
  if move is some(chosen) { world.make(chosen) }
  pass_time(edit world, 3)
  if move is none { expect world.probe.column is 0 | 1 } else { expect world.probe == before }
}

test "wherever it's pointed during any fold, the loupe ends where it was seen to land" (
  fold: Fold,
  x: u8,
  y: u8,
  steps: u8,
) {
  set_time_limit(3m)
  var world = World()
  play(edit world, [:roll, :roll, :roll])
  world.make(:fold(fold))
  for _ in 0..steps % 100 { world.step(1.0 / 60.0) }
  world.point(vec2(0.1 + F32(x) / 320, 0.78 - F32(y) / 2000), false)

  before = world.probe
  var last_seen = world.ribs()
  while world.activity is :folding(_) {
    last_seen = world.ribs()
    world.step(1.0 / 60.0)
  }

  // The needle is inside its old column, as that was last drawn.
  now = world.probe.place(world.ribs())
  (one, other) = (last_seen[before.column].foot.x, last_seen[before.column + 1].foot.x)
  expect min(one, other) - 0.05 < now.x < max(one, other) + 0.05

  // The loupe is as high as it was, to within a speck. That can't be said of the 17 columns in each
  // rounded end, where neighboring columns' specks lie at different heights.
  if 17 <= world.probe.column < 127 { expect (now.y - before.place(last_seen).y).abs() < 0.1 }
}
