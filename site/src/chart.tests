import ./baker { Baker, Lesson }
import ./folds { Fold }
import ./good { good_by_oven }
import ./helpers {
  chilled_turns, pass_time, play, play_cold_turn, step_lesson, turn, unchilled_recipe, world_after,
}
import ./pastry { mixed_where, only_folded, recipes, roll_at, with_butter_mixed }
import ./world { World }

test "the top is the layers that were folded, and one column that lacks any is a loss" {
  spoiled = each(0, 1, 144)
  chart = Chart.of(with_butter_mixed(only_folded([:book, :letter]), spoiled))
  expect chart.top() == 12 and chart.has_red() == (spoiled > 0)
}

test "an overfolded pastry has lost the layers that it had no butter for" {
  chart = Chart.of(only_folded(List.filled(4, Fold.letter)))
  expect chart.top() == 81 and chart.has_red()
}

fn is_gold_to(chart: Chart, layers: Int) -> Bool {
  chart.gold == List.filled(144, layers) and chart.top() == layers and not chart.has_red()
}

fn gold_share(chart: Chart) -> F64 { F64(chart.gold.sum()) / F64(144 * chart.top()) }

// Pliable work is proved to move no speck but by folding, so these are all the pastries it can
// make.
test "all 76 recipes of up to 54 layers have no red, even at their ends" {
  set_time_limit(3m)
  expect recipes(54).size == 76
  for recipe in recipes(54) {
    pastry = only_folded(recipe)
    expect is_gold_to(Chart.of(pastry), pastry.hoped_layers())
  }
}

test "rolling from 10 °C, and folding at 10 or 18, leaves even 54 layers with no red" {
  var pastry = Pastry(1)
  began_at = each(F32(10), 18)
  for fold in [Fold.letter, :half, :letter, :letter] {
    roll_at(edit pastry, 10)
    pastry.fold(fold, began_at)
    expect is_gold_to(Chart.of(pastry), pastry.hoped_layers())
  }

  roll_at(edit pastry, 15)
  expect 17 < pastry.celsius <= 18 and is_gold_to(Chart.of(pastry), 54)
}

test "a sheet that's broken is red, though no column has lost a layer" {
  pastry =
    mixed_where(Pastry(1), place => (place.column < 70) == (place.row < 108) or place.row == 108)
  chart = Chart.of(pastry)
  expect chart.counts == List.filled(144, 1) and chart.has_red()
  expect chart.gold == List.filled(64, 1) + List.filled(12, 0) + List.filled(68, 1)
}

test "a new block is gold to 1" { expect is_gold_to(Chart.of(World().pastry), 1) }

test "three chilled turns are gold to 27, raw and baked" {
  var world = chilled_turns(3)
  play(edit world, [:roll])
  expect is_gold_to(Chart.of(world.pastry), 27)
  world.make(:bake)
  pass_time(edit world, 9)
  expect is_gold_to(Chart.of(world.pastry), 27)
}

test "three turns with no chilling are about half red before the oven, and going back mends that" {
  var world = world_after(unchilled_recipe)
  raw = Chart.of(world.pastry)
  expect raw.top() == 27 and 0.25 < gold_share(raw) < 0.6 and raw.has_red()

  world.make(:bake)
  pass_time(edit world, 9)
  expect world.activity is :served(bake) and bake.verdict == :bready and bake.percent_kept == 56
  expect Chart.of(world.pastry) == raw
  world.make(:go_back)
  expect gold_share(Chart.of(world.pastry)) > 0.95
}

test "a cold half fold is gold to 1 over its gap and six columns each side, and to 2 elsewhere" {
  var world = World()
  play_cold_turn(edit world, :half, 3)
  chart = Chart.of(world.pastry)
  first = chart.counts.find(1) else panic("there's a gap")
  last = chart.counts.find_last_where(count => count == 1) else panic("there's a gap")
  expect first >= 120 and chart.counts[first..=last].all(count => count == 1)
  expect chart.gold == List.filled_by(144, at => if first - 6 <= at <= last + 6 { 1 } else { 2 })
}

test "a fourth letter turn leaves hardly any gold, and picking it gives back all 27 layers" {
  var world = chilled_turns(3)
  play(edit world, turn)
  chart = Chart.of(world.pastry)
  expect chart.top() == 81 and gold_share(chart) < 0.01
  world.make(:pick(3))
  expect is_gold_to(Chart.of(world.pastry), 27)
}

test "all through each lesson, the gold is what the oven finds sealed, and a fold holds it still" {
  set_time_limit(5m)
  var world = World()
  var baker = Baker.begin(each(Lesson.all), edit world)
  while not world.is_baked() {
    before = Chart.of(world.pastry)
    was_folding = world.activity is :folding(_)
    for _ in 0..60 { step_lesson(edit baker, edit world) }

    chart = Chart.of(world.pastry)
    expect chart.gold == good_by_oven(world.pastry.block.columns)
    if was_folding and world.activity is :folding(_) { expect chart == before }
  }
}
