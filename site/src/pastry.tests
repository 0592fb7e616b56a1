import ./specks
import ./steam

// Rolls the pastry from end to end, in a few strokes.
pub fn roll_to(edit pastry: Pastry, thickness: F32) {
  while pastry.slab.mean_thickness() > thickness + 0.2 {
    gap = max(pastry.slab.mean_thickness() * 0.7, thickness)
    var x = pastry.slab.left - 10
    while x < pastry.slab.right() + 2 {
      _ = pastry.press(vec2(x, gap + 10), 10)
      x += 1.5
    }
  }
}

pub fn roll_at(edit pastry: Pastry, celsius: F32) {
  pastry.celsius = celsius
  roll_to(edit pastry, 9)
}

// Gives the pastry its folds and a last rolling, and starts each rolling at this temperature.
pub fn laminated(folds: [Fold], celsius: F32) -> Pastry {
  var pastry = Pastry(1, celsius)
  for fold in folds {
    roll_to(edit pastry, 9)
    pastry.fold(fold)
    pastry.celsius = celsius
  }

  roll_to(edit pastry, 15)
  pastry
}

// A pastry that has been folded but never rolled, so it's sound, and still 22 thick.
pub fn only_folded(folds: [Fold]) -> Pastry {
  var pastry = Pastry(1)
  for fold in folds { pastry.fold(fold) }
  pastry
}

pub fn with_sound_specks(pastry: Pastry) -> Pastry {
  Pastry { ..pastry, block: only_folded(pastry.folds).block }
}

// Mixes in all the butter of the first `columns` columns.
pub fn with_butter_mixed(take pastry: Pastry, columns: Int) -> Pastry {
  mixed_where(pastry, place => place.column < columns)
}

pub fn mixed_where(take pastry: Pastry, is_mixed: fn(block.Place) -> Bool) -> Pastry {
  for column in 0..column_count {
    for row in 0..block.row_count {
      place = block.Place { column, row }
      if is_mixed(place) { pastry.block.mix_in(place) }
    }
  }

  pastry
}

pub fn layer_counts(pastry: Pastry) -> List<Int> {
  List.filled_by(column_count, column => pastry.block.layers(column))
}

pub fn whole_lift(pastry: Pastry) -> Int { steam.whole_lift(steam.puffs_in(pastry.block.columns)) }

test "pliable butter stays in unbroken sheets through three turns" {
  pastry = laminated([:letter, :letter, :letter], 12)
  expect layer_counts(pastry).all(layers => layers == 27)
  expect pastry.hoped_layers() == 27 and pastry.block.count(:mixed) == 0
}

test "cold butter snaps into plates, which stay thick, and none of it mixes in" {
  var pastry = Pastry(1, 3)
  roll_to(edit pastry, 9)
  plates = layer_counts(pastry)
    .map(layers => "{layers}")
    .join("")
    .split('0')
    .list()
    .filter(run => not run.is_empty())

  expect plates.size >= 8 and plates.all(plate => plate.size >= 5)
  expect pastry.block.count(:mixed) == 0
  expect every_band_is(pastry, band => band.thickness() >= 54)
}

test "a crack leaves no slivers behind, even where a plate has grown to the pastry's skin" {
  var pastry = Pastry(1)
  for fold in [Fold.half, :letter] {
    roll_at(edit pastry, 3)
    pastry.fold(fold)
  }

  roll_at(edit pastry, 3)
  expect not every_band_is(pastry, band => 0 < band.from and band.to < block.row_count)
  expect layer_counts(pastry).all(layers => layers <= 6)
}

test "warm butter smears into the dough, which wears its sheet thin" {
  var pastry = Pastry(1, 25)
  roll_to(edit pastry, 9)
  expect pastry.block.count(:mixed) > 1000
  expect every_band_is(pastry, band => band.thickness() < 54)
}

fn every_band_is(pastry: Pastry, is_right: fn(specks.Band) -> Bool) -> Bool {
  pastry.block.columns.all(column => specks.bands_in(column).all(is_right))
}

test "either mistake loses most of the lift, but not one speck" {
  turns = [Fold.letter, :letter, :letter]
  spoiled = laminated(turns, each(3, 25))
  expect whole_lift(spoiled) * 3 < whole_lift(laminated(turns, 12))
  expect spoiled.block.count(:butter) + spoiled.block.count(:mixed) == 7776
  expect spoiled.block.count(:dough) == 23_328
}

test "the kitchen and the pin warm a pastry, and the fridge cools it" {
  var rested = Pastry(1), rolled = Pastry(1), chilled = Pastry(1)
  rested.rest(:kitchen, 1)
  roll_to(edit rolled, 9)
  chilled.rest(:fridge, 1)
  expect chilled.celsius < 11 and 12 < rested.celsius < 12.2 and 14 < rolled.celsius < 15
}

test "a fold with more panels needs a thinner slab" {
  var pastry = Pastry(1)
  expect not Fold.all.any(fold => pastry.can_fold(fold))
  roll_to(edit pastry, 11)
  expect Fold.all.filter(fold => pastry.can_fold(fold)) == [:half, :letter]
}
