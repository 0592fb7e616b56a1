import ./folds { Fold }
import ./helpers { chill_to, outcome, pass_time, play, serve, turn, world_after }
import ./loaf { Loaf }
import ./pastry {
  laminated, mixed_where, only_folded, recipes, roll_at, whole_lift, with_butter_mixed,
  with_sound_specks,
}
import ./world { Move, World }

test "sound sheets are judged by how many there are" {
  expect judge(laminated([:letter], 12)) == :heavy
  expect judge(laminated([:book, :letter], 12)) == :coarse
  expect judge(laminated([:letter, :letter, :letter], 12)) == :honeycomb
  expect judge(laminated([:book, :book, :letter], 12)) == :honeycomb
  expect judge(laminated([:half, :letter, :letter, :letter], 12)) == :honeycomb
  expect judge(laminated([:letter, :letter, :letter, :letter], 12)) == :overfolded
}

test "16 layers are just enough for a honeycomb, and 6 for coarse flakes" {
  book_turn: List<Move> = [:roll, :roll, :roll, :fold(:book)]
  (first, second, layers, title) = each(
    (book_turn, book_turn, 16, "Open honeycomb"),
    (book_turn, List<Move>(), 4, "Heavy"),
    ([Move.roll, :fold(:half)].list(), turn, 6, "Coarse flakes"),
  )
  var world = world_after(first)
  chill_to(edit world, 12)
  play(edit world, second)
  serve(edit world)
  expect world.layers_at_probe() == layers and outcome(world) == (title, "")
  expect world.activity is :served(bake) and bake.percent_kept == 100
}

test "spoiled sheets are blamed on what spoiled them" {
  expect judge(laminated([:letter, :letter, :letter], 3)) == :shattered
  expect judge(laminated([:letter, :letter, :letter], 24)) == :bready
}

test "warmth that tore no sheet isn't blamed for the cold's cracks" {
  var pastry = Pastry(1)
  roll_at(edit pastry, 25)
  pastry.fold(:letter, pastry.celsius)
  expect judge(pastry) == :heavy
  roll_at(edit pastry, 8)
  expect judge(pastry) == :shattered
}

test "a pastry that lost layers in every column isn't told that its sheets held" {
  var world = World()
  for (seconds, fold) in [(9, Fold.book), (2, Fold.half), (3, Fold.book)] {
    world.make(:chill)
    pass_time(edit world, seconds)
    play(edit world, [:take_out, :roll, :roll, :roll, :fold(fold)])
  }

  counts = world.pastry.block.layer_counts()
  expect (counts.min(), counts.max(), world.pastry.hoped_layers()) == (some(17), some(29), 32)
  expect judge(world.pastry) == :cracked_in_places
}

test "one hole in one sheet is noticed, even at an end" {
  column = each(0, 70, 143)
  holed = mixed_where(only_folded([:letter]), place => place.column == column and place.row < 72)
  expect judge(holed) == :smeared_in_places
}

test "a sheet that has sheared apart hasn't held, though every column still counts it" {
  sheared = mixed_where(Pastry(1), place => if place.column < 70 {
    place.row < 110
  } else {
    place.row > 105
  })

  expect sheared.block.layer_counts().all(layers => layers == 1)
    and judge(sheared) == :smeared_in_places
}

test "a warm pastry that kept its sheets and its rise isn't called bready" {
  warm = laminated([:letter], 25)
  expect warm.block.count(:mixed) > 2000
  expect Loaf.of(warm).growth > Loaf.of(laminated([:letter], 12)).growth - 0.02
  expect judge(warm) == :heavy
}

test "a loaf is called spoiled once it has lost a third of its rise" {
  sound = only_folded(List.filled(each(0..=3), Fold.letter))
  (columns, expected) = each((45, Verdict.smeared_in_places), (46, Verdict.bready))
  spoiled = with_butter_mixed(sound, columns)
  share = (Loaf.of(spoiled).growth - 1) / (Loaf.of(sound).growth - 1)
  expect judge(spoiled) == expected and (share < 2.0 / 3.0) == (expected == :bready)
  expect percent_kept(spoiled) == (if expected == :bready { 66 } else { 67 })
}

test percent_of {
  0, 3000    => 0
  1694, 3000 => 56
  1695, 3000 => 57
  1999, 3000 => 66
  2000, 3000 => 67
  2984, 3000 => 99
  2985, 3000 => 100
  3100, 3000 => 100
}

test "pliable butter survives every recipe of up to 54 layers" {
  set_time_limit(3m)
  for recipe in recipes(54) {
    pastry = only_folded(recipe)
    expect (recipe, judge(pastry)) is (_, :honeycomb | :coarse | :heavy)
    for column in 0..144 { expect pastry.block.layers(column) == pastry.hoped_layers() }

    expect (recipe, percent_kept(pastry)) == (recipe, some(100))

    lift = whole_lift(pastry)
    expect (lift - sound_lift(pastry.hoped_layers())).abs() * 100 < lift
  }
}

test "cold butter's plates are thick, so they keep a little lift when they're overfolded" {
  (celsius, percent) = each((F32(8), 25), (F32(12), 10))
  var pastry = Pastry(1)
  for _ in 0..3 {
    roll_at(edit pastry, celsius)
    pastry.fold(:book, pastry.celsius)
  }

  expect judge(pastry) == :overfolded and whole_lift(pastry) * 100 / sound_lift(54) == percent
}

// These crowd around the ends of the pliable range, where a pastry is only partly spoiled.
table Warmth | celsius: F32 {
  hard       | 3
  cold       | 8
  chilly     | 9.3
  ideal      | 12
  tepid      | 17
  warm       | 19
  hot        | 25
}

test "a verdict agrees with the layers counted, the rise and the thermometer" (
  turns: [(Warmth, Fold?); 3],
) {
  set_time_limit(3m)
  var pastry = Pastry(1)
  for (warmth, fold) in turns {
    roll_at(edit pastry, warmth.celsius)
    if fold is some(chosen) { pastry.fold(chosen, pastry.celsius) }
  }

  (verdict, loaf) = (judge(pastry), Loaf.of(pastry))
  expect loaf.pockets.all(pocket => 0 < pocket.area < 1000 and 0 < pocket.at.y < loaf.size().y)
  if verdict == :overfolded {
    expect whole_lift(pastry) * 2 < sound_lift(54)
    return
  }

  // A sound pastry of the same shape shows how far this one could have risen.
  share = (loaf.growth - 1) / (Loaf.of(with_sound_specks(pastry)).growth - 1)
  expect if verdict is :shattered | :bready { share < 0.675 } else { share > 0.66 }
  expect percent_kept(pastry) is some(percent) and (F32(percent) - share * 100).abs() < 1

  counts = pastry.block.layer_counts()
  expect counts.all(layers => layers <= pastry.hoped_layers())
  if verdict.reason.starts_with("The sheets held") { expect counts.min() == pastry.hoped_layers() }
  if verdict.reason.starts_with("Cold") { expect turns.any(((warmth, _)) => warmth.celsius < 10) }
  if verdict.reason.starts_with("Warm") { expect turns.any(((warmth, _)) => warmth.celsius > 12) }
}

// The share of the folded layers that can't be counted.
fn share_lost(pastry: Pastry) -> F64 {
  1 - F64(pastry.block.layer_counts().sum()) / F64(144 * pastry.hoped_layers())
}

test "the mistake that's blamed is the one that lost more layers" (turns: [(Warmth, Fold?); 3]) {
  set_time_limit(3m)
  var pastry = Pastry(1), by_cold = 0.0
  for (warmth, fold) in turns {
    before = share_lost(pastry)
    roll_at(edit pastry, warmth.celsius)
    if warmth.celsius < 10 { by_cold += share_lost(pastry) - before }

    // A fold's loss is the cold's only where pliable butter would have been spared it.
    chosen = fold else continue
    var pliable = copy pastry
    pliable.fold(chosen, 12)
    pastry.fold(chosen, pastry.celsius)
    by_cold += share_lost(pastry) - share_lost(pliable)
  }

  by_warmth = share_lost(pastry) - by_cold
  match judge(pastry) {
    :cracked_in_places | :shattered => expect by_cold > by_warmth
    :smeared_in_places | :bready => expect by_warmth > by_cold - 1e-9
    else => {}
  }
}

test "a cold fold's cracks are put down to the cold, though some butter had mixed in" {
  var pastry = Pastry(1)
  roll_at(edit pastry, 25)
  pastry.fold(each(Fold.all), 3)
  expect pastry.block.count(:mixed) > 1000 and judge(pastry) == :cracked_in_places
}

test "sheets that were worn too thin for a fold are put down to the warmth" {
  var pastry = Pastry(1)
  for (warmth, fold) in [
    (Warmth.chilly, Fold.book),
    (Warmth.warm, Fold.letter),
    (Warmth.chilly, Fold.book),
  ] {
    roll_at(edit pastry, warmth.celsius)
    pastry.fold(fold, pastry.celsius)
  }

  expect pastry.lost_to_cold > 0 and judge(pastry) == :smeared_in_places
}
