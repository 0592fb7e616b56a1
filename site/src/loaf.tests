import ./folds { Fold }
import ./helpers { chilled_turns, play, turn, unchilled_recipe, world_after }
import ./pastry { laminated, mixed_where, only_folded, roll_at, roll_to, with_butter_mixed }
import ./world { World }

const three_turns: List<Fold> = [:letter, :letter, :letter]

fn height_after(folds: [Fold], celsius: F32) -> F32 { Loaf.of(laminated(folds, celsius)).size().y }

test "each of three folds makes a taller loaf, and a fourth makes a flat one" {
  heights = List.filled_by(5, turns => height_after(List.filled(turns, Fold.letter), 12))
  expect heights[4] < heights[0] < heights[1] < heights[2] < heights[3]
  expect heights[3] > 40
}

test "more folds never bring an overfolded pastry's sheets back" {
  (turns, fold) = each((5, Fold.book), (8, Fold.book), (12, Fold.letter))
  expect height_after(List.filled(turns, fold), 12) < 16
}

test "cold butter and warm butter both lose over half of the rise" {
  raw: F32 = 15
  expect height_after(three_turns, each(3, 25)) - raw < (height_after(three_turns, 12) - raw) / 2
}

test "a loaf rises and has pockets only where its sheets survived" {
  loaf = Loaf.of(with_butter_mixed(laminated(three_turns, 12), 72))
  expect loaf.ribs[72].head.y < 15.2 and loaf.ribs[86].head.y > 32 and loaf.ribs[108].head.y > 39
  expect loaf.pockets.size > 30 and loaf.pockets.all(pocket => pocket.at.x > 0)
}

test "with all its butter mixed in, a loaf doesn't rise at all" {
  loaf = Loaf.of(with_butter_mixed(laminated(three_turns, 12), column_count))
  expect loaf.pockets.is_empty() and loaf.growth == 1 and (loaf.size().y - 15).abs() < 0.2
}

test "a thin slab with all its butter mixed in comes out as thin as it went in" {
  var pastry = Pastry(1)
  roll_at(edit pastry, 12)
  expect (Loaf.of(with_butter_mixed(pastry, column_count)).size().y - 9).abs() < 0.05
}

// Its one sheet opens a gap of 6 × 12 × 0.04.
test "a block that was never rolled rises by its one sheet" {
  expect (Loaf.of(Pastry(1)).size().y - (22 + 2.88)).abs() < 0.01
}

test "a narrow patch of mixed butter isn't lifted by the sheets beside it" {
  loaf = Loaf.of(mixed_where(only_folded(three_turns), place => 70 <= place.column < 74))
  expect (loaf.ribs[72].head.y - 22).abs() < 0.01
}

test "whatever its shape, a pastry rises wherever a sheet survived, and nowhere else" (
  recipe: [Fold?; 3],
  dents: [(i8, u8); 6],
  patches: [(u8, u8); 2],
) {
  var shaped = only_folded(recipe.filter_map(fold => fold))
  for (x, gap) in dents { _ = shaped.press(vec2(F32(x) / 3, 20 + F32(gap % 13)), 11) }
  pastry = mixed_where(shaped, place => patches.any(((from, width)) => {
    0 <= place.column - from < width % 40
  }))

  (raw, loaf) = (outline.of_slab(pastry.slab), Loaf.of(pastry))
  lifts = steam.puffs_in(pastry.block.columns).map(puffs => steam.lift(puffs))
  for edge in 1..column_count {
    rise = loaf.ribs[edge].head.y - raw[edge].head.y
    expect if min(lifts[edge - 1], lifts[edge]) > 0 { rise > 0 } else { rise == 0 }
  }
}

test "a sound loaf's growth is within 5% of what its top shows" {
  var pastry = only_folded(three_turns[..each(0..=3)])
  roll_to(edit pastry, each(9, 15, 22))
  loaf = Loaf.of(pastry)
  expect 0.95 < loaf.growth * pastry.slab.mean_thickness() / loaf.size().y <= 1
}

// The block is 57.27 long and 22 high. Each of 27 bands is 2 specks thick, and adds 6 × 4 × 0.04 to
// that. The six columns at each end add less.
test "a sound loaf stands as high as its sheets lift it" {
  loaf = Loaf.of(only_folded(three_turns))
  expect (loaf.size() - vec2(57.27, 47.92)).length() < 0.01
  expect (loaf.growth - 2.121).abs() < 0.001
}

test "a patch of mixed butter has no pockets, and is only as high as its dough" {
  recipe = three_turns[..each(0..=3)]
  (from, to) = each((40, 70), (66, 104))
  sound = Loaf.of(only_folded(recipe))
  loaf = Loaf.of(mixed_where(only_folded(recipe), place => from <= place.column < to))

  // The sheets' last columns hold no steam either.
  (left, right) = (loaf.ribs[from - 1].foot.x, loaf.ribs[to + 1].foot.x)
  expect not loaf.pockets.any(pocket => left <= pocket.at.x <= right)
  expect loaf.pockets.any(pocket => pocket.at.x < left)
  expect loaf.pockets.any(pocket => pocket.at.x > right)

  for edge in from - 1..=to + 1 { expect (loaf.ribs[edge].head.y - 22).abs() < 0.01 }

  // This edge is nearer to the loaf's end than to the patch.
  far_edge = if from < 50 { 108 } else { 32 }
  expect loaf.ribs[far_edge].head.y > sound.ribs[far_edge].head.y - 0.01
}

test "pockets open at the level of the one sheet that's left" {
  sheet = each(0..3)
  loaf = Loaf.of(mixed_where(only_folded([:letter]), place => place.row / 72 != sheet))
  middle = loaf.pockets.filter(pocket => pocket.at.x.abs() < 15)

  // The sheets lie 1, 3 and 5 sixths of the way up the dough, and open a gap of 2.88.
  level = 22 * F32(2 * sheet + 1) / 6 + 1.44
  expect middle.size >= 3 and middle.all(pocket => (pocket.at.y - level).abs() < 0.01)
}

test "each sheet's pockets are carried up by the sheets below it" {
  middle = Loaf.of(only_folded([:letter])).pockets.filter(pocket => pocket.at.x.abs() < 12)
  sheet = each(0..3)
  level = 22 * F32(2 * sheet + 1) / 6 + 2.88 * F32(sheet) + 1.44
  expect middle.any(pocket => (pocket.at.y - level).abs() < 0.01)
}

test "the pockets of an open loaf hold all that it rose by, and a denser one's hold less" {
  expect 0.6 < hollow_share(laminated(three_turns, 12)) < 0.635
  expect 0.47 < hollow_share(only_folded(three_turns)) < 0.5
  expect 0 < hollow_share(only_folded([])) < 0.05
}

fn hollow_share(pastry: Pastry) -> F32 {
  loaf = Loaf.of(pastry)
  var area: F32 = 0
  for column in 0..column_count {
    middle = loaf.ribs[column].mix(loaf.ribs[column + 1], 0.5)
    area += (loaf.ribs[column + 1].foot.x - loaf.ribs[column].foot.x)
      * (middle.head.y - middle.foot.y)
  }

  loaf.pockets.sum(pocket => pocket.area) / area
}

test "three chilled turns bake into large pockets all through" {
  var world = chilled_turns(2)
  play(edit world, turn + [:roll])
  pockets = Loaf.of(world.pastry).pockets
  expect pockets.size == 205 and pockets.count(pocket => pocket.area > 3) == 195
  expect (pockets.sum(pocket => pocket.area) - 1928.43).abs() < 0.01
}

test "three turns with no chilling bake into a close crumb, whichever block it is" {
  var world = World()
  for _ in 0..each(0..4) { world.make(:start_over) }
  play(edit world, unchilled_recipe)
  pockets = Loaf.of(world.pastry).pockets
  expect pockets.count(pocket => pocket.area < 1) > 450
  expect pockets.count(pocket => pocket.area > 3) < 30
  expect hollow_share(world.pastry) < 0.17
}

test "a close crumb stands as high as its lift takes it" {
  loaf = Loaf.of(world_after(unchilled_recipe).pastry)
  expect (loaf.growth - 1.9228).abs() < 0.0001 and (loaf.size().y - 33.3054).abs() < 0.0001
}

test "one loaf is close where its sheets are scraps, and open where they run on" {
  recipe: List<Fold> = each([Fold.book, :letter], three_turns, three_turns + [:half])
  sound = laminated(recipe, 12)
  loaf = Loaf.of(mixed_where(sound, place => place.column <= 72 and place.column % 18 == 0))
  holes = loaf.pockets.filter(pocket => pocket.at.x < 0)
  expect holes.size > 150 and holes.all(hole => hole.area < 1)

  // The scraps take nothing from the other half, whose pockets are many times their size.
  pockets = loaf.pockets.filter(pocket => pocket.at.x > 0)
  area = pockets.sum(pocket => pocket.area)
  expect area >= Loaf.of(with_butter_mixed(sound, 73)).pockets.sum(pocket => pocket.area)
  expect area / F32(pockets.size) > 7
}
