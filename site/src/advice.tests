import shading { vec2 }
import ./folds { Fold }
import ./good { good_by_oven }
import ./helpers {
  advice_for, chill_to, chilled_turns, cracked_at_first, move_needle, pass_time, play,
  play_cold_turn, serve, turn, unchilled_recipe, warm_to, world_after,
}
import ./pastry { mixed_where, only_folded }
import ./readiness { is_ready_to_bake }
import ./verdict
import ./world { Move }

// ## What to do next

test "the advice follows a turn, and warns of a long chill" {
  var world = World()
  expect advice_for(world).starts_with("Drag the pin")
  play(edit world, [:roll, :roll])
  expect advice_for(world).starts_with("It's thin enough")
  world.make(:chill)
  expect advice_for(world).starts_with("Let it cool")
  pass_time(edit world, 2)
  expect advice_for(world).ends_with("Take it out.")
  pass_time(edit world, 5)
  expect advice_for(world).starts_with("It's too cold")
  world.make(:take_out)
  expect advice_for(world).contains("will snap")
}

test "brittle butter gets a warning of folding, and a fold that begins so promises nothing" {
  var world = World()
  play(edit world, [:roll, :roll, :roll])
  chill_to(edit world, each(3, 9.9))
  expect advice_for(world).contains("will snap under the pin or in a fold")
  world.make(:chill)
  expect advice_for(world).contains("too hard to roll or fold")
  world.make(:take_out)

  fold = each(Fold.all)
  world.make(:fold(fold))
  while world.pastry.folds.is_empty() {
    expect advice_for(world) == "{fold.label}: the cold butter may crack where it bends."
    world.step(0.1)
  }
}

test "a fold promises more sheets up to 54 layers, and no further" {
  var world = chilled_turns(2)
  play(edit world, [:roll, :roll])
  world.make(:fold(:letter))
  expect advice_for(world) == "Letter fold: every sheet of butter becomes 3."
  while world.activity is :folding(_) { world.step(1.0 / 60.0) }
  chill_to(edit world, 12)

  play(edit world, [:roll, :roll])
  world.make(:fold(:half))
  pass_time(edit world, 1)
  expect advice_for(world) == "Half fold: every sheet of butter becomes 2."

  play(edit world, [:go_back])
  chill_to(edit world, 12)
  play(edit world, [:roll, :roll])
  world.make(:fold(:letter))
  expect advice_for(world) == "Letter fold: there isn't enough butter for so many sheets."
}

test "butter that's left on the counter gets a warning" {
  var world = World()
  pass_time(edit world, 100)
  expect advice_for(world).contains("will smear")
}

test "a pastry that's folded until no layer is left isn't told that it has plenty" {
  var world = World()
  for _ in 0..7 {
    play(edit world, [:roll, :roll, :fold(:letter), :chill])
    pass_time(edit world, 2)
    world.make(:take_out)
  }

  expect figure(world) == "0 layers here"
  expect advice_for(world).starts_with("That's too many folds")
}

// ## Whether it's ready

const ready = "That's plenty of layers. It's ready to bake."
const not_ready = "That's enough folds, but it has lost layers on the way. Bake it and see."

fn would_bake_well(pastry: Pastry) -> Bool {
  good_by_oven(pastry.block.columns).all(layers => layers >= 24)
    and (Baking(pastry).percent_kept else 0) >= 67
}

test "the advice promises only the layers that can then be counted" {
  set_time_limit(3m)
  var world = World()
  celsius = each(F32(4), 12, 25)
  world.bring_new_block(celsius)
  for fold in [Fold.book, each(Fold.half, :letter), each(Fold.all), :half] {
    play(edit world, [:roll, :roll, :roll])
    before = world.pastry.block.layer_counts().sum()
    world.make(:fold(fold))
    promise = advice_for(world)
    while world.activity is :folding(_) { world.step(0.1) }
    counts = world.pastry.block.layer_counts()
    if celsius == 12 {
      expect promise.contains("every sheet") == (counts.sum() == before * fold.panels)
    }

    chill_to(edit world, 12)
    warm_to(edit world, 10)
    is_plenty = would_bake_well(world.pastry)
    expect advice_for(world).contains("plenty") == is_plenty
  }
}

test "a pastry that has 24 bands in every column, but hardly any good ones, isn't called ready" {
  var world = World()
  play(edit world, turn + turn + turn + [:roll, :fold(:half)])
  chill_to(edit world, 12)
  expect world.pastry.block.layer_counts().all(layers => layers >= 24)
  expect advice_for(world) == not_ready
  serve(edit world)
  expect advice_for(world).cut_text(" of the lift").0.ends_with("It kept 21%")
}

test "three chilled turns are ready, even if the first fold was cold" {
  expect advice_for(chilled_turns(3)) == ready
  var world = cracked_at_first()
  chill_to(edit world, 12)
  expect Chart.of(world.pastry).has_red() and advice_for(world) == ready
}

test "however its sheets are holed, a pastry is only ready if the oven agrees" (
  has_54: Bool,
  rows: u8,
  spacing: u8,
) {
  set_time_limit(3m)
  sound = only_folded(List.filled(3, Fold.letter) + if has_54 { [Fold.half] } else { [] })
  pastry = mixed_where(sound, place => {
    place.row < rows / 2 and (place.column + place.row / 8 * 5) % (Int(spacing % 40) + 1) == 0
  })

  said = on_counter(pastry, is_ready_to_bake(pastry))
  expect said == if would_bake_well(pastry) { ready } else { not_ready }
  if said == ready { expect verdict.judge(pastry) is not :shattered | :bready }
}

test "it takes 24 good layers and 67% of the lift, and neither will do alone" {
  (folds, columns, rows, expected) = each(
    (3, 1, 24, (24, 100, ready)),
    (3, 1, 32, (23, 100, not_ready)),
    (4, 144, 72, (36, 67, ready)),
    (4, 144, 76, (35, 65, not_ready)),
  )
  sound = only_folded([Fold.letter, :letter, :letter, :half][..folds])
  pastry = mixed_where(sound, place => place.column < columns and place.row < rows)
  (least, kept) = (Chart.of(pastry).gold.min() else 0, Baking(pastry).percent_kept else 0)
  expect (least, kept, on_counter(pastry, is_ready_to_bake(pastry))) == expected
}

// ## The figure under the needle

fn figure(world: World) -> Text { layers_here(world, Chart.of(world.pastry)) }

fn figure_at(take world: World, column: Int) -> Text {
  move_needle(edit world, column)
  figure(world)
}

// The bands that an upright line passes through at x, wherever the columns are drawn just now.
fn bands_drawn_at(world: World, x: F32) -> Int {
  ribs = world.ribs()
  var bands = 0
  for at, column in world.pastry.block.columns {
    if (ribs[at].at(0.5).x <= x) == (ribs[at + 1].at(0.5).x <= x) { continue }
    for row, speck in column {
      if speck == :butter and column.get(row - 1) != :butter { bands += 1 }
    }
  }

  bands
}

test "the label counts the bands that are drawn above it, or says when it counted them" (
  moves: [(Move, u8, u8); 6],
) {
  set_time_limit(3m)
  var world = World()
  world.bring_new_block(5)
  play(edit world, [:roll, :roll, :roll])
  for (move, x, steps) in moves {
    world.make(move)
    world.point(vec2(F32(x) / 255, 0.7), false)
    for _ in 0..steps { world.step(1.0 / 60.0) }

    said = figure(world)
    (label, of_them_good) = said.cut_text(", ")
    gold = good_by_oven(world.pastry.block.columns)[world.probe.column]
    if gold == world.layers_at_probe() {
      expect of_them_good is none
    } else {
      expect of_them_good == "{gold} good"
    }

    expect label.ends_with("before baking") == world.is_baked()
    if world.is_baked() { continue }
    if world.activity is :folding(_) and label.ends_with("before folding") { continue }
    drawn = bands_drawn_at(world, world.camera.place_at(vec2(world.probe_across(), 0)).x)
    expect label == "{drawn.with_noun("layer", "layers")} here"
  }
}

test "an unspoiled pastry's figure is just its layers, in the middle and at both ends" {
  var world = chilled_turns(3)
  play(edit world, [:roll])
  for column in [0, 72, 143] {
    expect figure_at(World(), column) == "1 layer here"
    expect figure_at(world, column) == "27 layers here"
  }

  world.make(:bake)
  for column in [0, 72, 143] {
    expect figure_at(world, column) == "27 layers here before baking"
  }
}

test "beside a gap, the figure counts both layers and says that one is good" {
  var world = World()
  play_cold_turn(edit world, :half, 3)
  expect world.pastry.block.layer_counts()[129..135] == [2, 1, 1, 1, 1, 2]
  expect [72, 123, 140].all(column => figure_at(world, column) == "2 layers here")
  expect [124, 129, 134, 139].all(column => figure_at(world, column) == "2 layers here, 1 good")
  expect figure_at(world, 130) == "1 layer here"
}

test "a smeared pastry's figure gives its good layers, flat, folding and baked" {
  var world = world_after(unchilled_recipe)
  move_needle(edit world, 84)
  expect figure(world) == "27 layers here, 11 good"
  (move, moment) = each((Move.fold(:half), "folding"), (Move.bake, "baking"))
  world.make(move)
  pass_time(edit world, 1)
  expect figure(world) == "27 layers here before {moment}, 11 good"
}

// ## What's said of a loaf

test "one fold keeps all of its lift if the butter has warmed first, and less if it hasn't" {
  var cold = World()
  play(edit cold, [:roll, :roll])
  chill_to(edit cold, 3)
  var warmed = copy cold
  warm_to(edit warmed, 10)
  play(edit cold, [:fold(:letter)])
  play(edit warmed, [:fold(:letter)])
  serve(edit cold)
  serve(edit warmed)
  expect advice_for(cold).cut_text(" of the lift").0
    == "Cracked in places, at 1.4× its height. It kept 95%"
  expect advice_for(warmed).cut_text(" of the lift").0 == "Heavy, at 1.4× its height. It kept 100%"
}

test "a cold last fold costs a honeycomb a little of its lift" {
  var world = chilled_turns(2)
  play_cold_turn(edit world, :letter, 3)
  serve(edit world)
  expect advice_for(world).cut_text(" of the lift").0
    == "Cracked in places, at 2.1× its height. It kept 95%"
}

test "three chilled turns keep all of their lift" {
  var world = chilled_turns(2)
  play(edit world, turn + [:roll])
  serve(edit world)
  expect advice_for(world).cut_text(" of the lift").0
    == "Open honeycomb, at 2.6× its height. It kept 100%"
}

test "three turns with no chilling are told their height, their share and the reason" {
  var world = world_after(unchilled_recipe)
  serve(edit world)
  expect advice_for(world)
    == "Bready, at 1.9× its height. It kept 56% of the lift that these folds can give. "
      + "Warm butter smeared into the dough, where it gives no lift. The last rolling did the most harm."
}

test "an overfolded loaf is told its height, and no share" {
  var world = World()
  for _ in 0..3 {
    chill_to(edit world, 12)
    play(edit world, [:roll, :roll, :roll, :fold(:book)])
  }

  serve(edit world)
  expect advice_for(world)
    == "Overfolded, at 1.2× its height. The sheets were folded thinner than a speck, and fell apart. "
      + "Turn 3 did the most harm."
}
