import ./steam

// ## Helpers

// Other tests share these. They're here because only this file can set a pastry's private fields.

// Rolls the pastry from end to end, in a few strokes.
pub fn roll_to(edit pastry: Pastry, thickness: F32) {
  while pastry.slab.mean_thickness() > thickness + 0.2 {
    gap = max(pastry.slab.mean_thickness() * 0.7, thickness)
    var x = pastry.slab.left - 10
    while x < pastry.slab.right() + 2 {
      _ = pastry.press(vec2(x, gap + 10), 10)
      x += 1.5
    }
  }
}

pub fn roll_at(edit pastry: Pastry, celsius: F32) {
  pastry.celsius = celsius
  roll_to(edit pastry, 9)
}

// Gives the pastry its folds and a last rolling, and starts each rolling at this temperature.
pub fn laminated(folds: [Fold], celsius: F32) -> Pastry {
  var pastry = Pastry(1, celsius)
  for fold in folds {
    roll_to(edit pastry, 9)
    pastry.fold(fold, pastry.celsius)
    pastry.celsius = celsius
  }

  roll_to(edit pastry, 15)
  pastry
}

// A pastry that has been folded but never rolled, so it's sound, and still 22 thick.
pub fn only_folded(folds: [Fold]) -> Pastry {
  var pastry = Pastry(1)
  for fold in folds { pastry.fold(fold, pastry.celsius) }
  pastry
}

pub fn with_sound_specks(pastry: Pastry) -> Pastry {
  Pastry { ..pastry, block: only_folded(pastry.folds).block }
}

// Mixes in all the butter of the first `columns` columns.
pub fn with_butter_mixed(take pastry: Pastry, columns: Int) -> Pastry {
  mixed_where(pastry, place => place.column < columns)
}

pub fn mixed_where(take pastry: Pastry, is_mixed: fn(block.Place) -> Bool) -> Pastry {
  for column in 0..column_count {
    for row in 0..block.row_count {
      place = block.Place { column, row }
      if is_mixed(place) { pastry.block.mix_in(place) }
    }
  }

  pastry
}

// Whether two pastries are alike in every way, down to their next luck.
pub fn are_alike(take one: Pastry, take other: Pastry) -> Bool {
  (one.block, one.slab, one.celsius) == (other.block, other.slab, other.celsius)
    and (one.folds, one.lost_to_cold) == (other.folds, other.lost_to_cold)
    and one.rng.float() == other.rng.float()
}

pub fn whole_lift(pastry: Pastry) -> Int { steam.whole_lift(steam.puffs_in(pastry.block.columns)) }

// Every order of folds that makes no more than this many layers.
pub fn recipes(layers: Int) -> List<List<Fold>> {
  var found: List<List<Fold>> = [[]]
  for fold in Fold.all {
    if fold.panels > layers { continue }
    for rest in recipes(layers / fold.panels) { found.push(rest + [fold]) }
  }

  found
}

// ## Rolling

test "pliable butter stays in unbroken sheets through three turns" {
  pastry = laminated([:letter, :letter, :letter], 12)
  expect pastry.block.layer_counts().all(layers => layers == 27)
  expect pastry.hoped_layers() == 27 and pastry.block.count(:mixed) == 0
}

test "cold butter snaps into plates, which stay thick, and none of it mixes in" {
  var pastry = Pastry(1, 3)
  roll_to(edit pastry, 9)
  plates = pastry.block.layer_counts()
    .map(layers => "{layers}")
    .join("")
    .split('0')
    .list()
    .filter(run => not run.is_empty())

  expect plates.size >= 8 and plates.all(plate => plate.size >= 5)
  expect pastry.block.count(:mixed) == 0
  expect every_band_is(pastry, band => band.thickness() >= 54)
}

test "a crack leaves no slivers behind, even where a plate has grown to the pastry's skin" {
  var pastry = Pastry(1)
  for fold in [Fold.half, :letter] {
    roll_at(edit pastry, 3)
    pastry.fold(fold, pastry.celsius)
  }

  roll_at(edit pastry, 3)
  expect not every_band_is(pastry, band => 0 < band.from and band.to < block.row_count)
  expect pastry.block.layer_counts().all(layers => layers <= 6)
}

test "warm butter smears into the dough, which wears its sheet thin" {
  var pastry = Pastry(1, 25)
  roll_to(edit pastry, 9)
  expect pastry.block.count(:mixed) > 1000
  expect every_band_is(pastry, band => band.thickness() < 54)
}

fn every_band_is(pastry: Pastry, is_right: fn(specks.Band) -> Bool) -> Bool {
  pastry.block.columns.all(column => specks.bands_in(column).all(is_right))
}

test "either mistake loses most of the lift, but not one speck" {
  turns = [Fold.letter, :letter, :letter]
  spoiled = laminated(turns, each(3, 25))
  expect whole_lift(spoiled) * 3 < whole_lift(laminated(turns, 12))
  expect spoiled.block.count(:butter) + spoiled.block.count(:mixed) == 7776
  expect spoiled.block.count(:dough) == 23_328
}

test "the kitchen and the pin warm a pastry, and the fridge cools it" {
  var rested = Pastry(1), rolled = Pastry(1), chilled = Pastry(1)
  rested.rest(:kitchen, 1)
  roll_to(edit rolled, 9)
  chilled.rest(:fridge, 1)
  expect chilled.celsius < 11 and 12 < rested.celsius < 12.2 and 14 < rolled.celsius < 15
}

test "a fold with more panels needs a thinner slab" {
  var pastry = Pastry(1)
  expect not Fold.all.any(fold => pastry.can_fold(fold))
  roll_to(edit pastry, 11)
  expect Fold.all.filter(fold => pastry.can_fold(fold)) == [:half, :letter]
}

// ## Folding cold butter

// A sound pastry whose last fold began at this temperature.
fn creased_at(earlier: [Fold], fold: Fold, celsius: F32, seed: Int) -> Pastry {
  var pastry = Pastry { ..only_folded(earlier), rng: random.new(seed) }
  pastry.fold(fold, celsius)
  pastry
}

// Each crease's first column, the panel that it holds and its flap, counted up from the counter.
fn bends_of(fold: Fold) -> List<(Int, Int, Int)> {
  match fold {
    :half => [(120, 0, 1)]
    :letter => [(0, 0, 1), (120, 0, 2)]
    :book => [(0, 0, 1), (0, 3, 2), (120, 0, 3)]
  }
}

fn layers_in_panel(column: [specks.Speck], fold: Fold, panel: Int) -> Int {
  rows = 216 / fold.panels
  specks.bands_in(column[panel * rows..(panel + 1) * rows]).size
}

test "at 6 °C or less, any recipe's last fold breaks a sheet at each crease, and nowhere else" {
  set_time_limit(3m)
  (fold, celsius) = (each(Fold.all), each(F32(6), 1))
  for seed, earlier in recipes(54 / fold.panels) {
    pastry = creased_at(earlier, fold, celsius, seed)
    (counts, hoped) = (pastry.block.layer_counts(), pastry.hoped_layers())
    for (from, held, flap) in bends_of(fold) {
      expect pastry.block.columns[from..from + 24].any(column => {
        layers_in_panel(column, fold, held) + layers_in_panel(column, fold, flap)
          < 2 * hoped / fold.panels
      })
    }

    expect counts[(if fold == :half { 0 } else { 24 })..120].all(layers => layers == hoped)
    expect counts.max() == hoped and pastry.block.count(:mixed) == 0
    expect pastry.lost_to_cold == 144 * hoped - counts.sum()
  }
}

test "the colder a fold begins, the more layers it loses" {
  set_time_limit(3m)
  fold = each(Fold.all)
  losses = [F32(10), 9.5, 8.5, 7, 6, 5, 3, 1].map(celsius => {
    [1, 2, 3, 4].sum(seed => creased_at([:letter, :letter], fold, celsius, seed).lost_to_cold)
  })

  expect losses[0] == 0
  for at in 1..losses.size { expect losses[at - 1] < losses[at] }
}

test "a cold fold breaks what sound sheet a spoiled pastry has left at its creases" (
  turns: [(u8, Fold); 2],
  fold: Fold,
  seed: u8,
) {
  set_time_limit(3m)
  var cold = Pastry(seed)
  for (warmth, earlier) in turns {
    roll_at(edit cold, F32(warmth % 26 + 1))
    cold.fold(earlier, cold.celsius)
  }

  var pliable = copy cold
  cold.fold(fold, 6)
  pliable.fold(fold, 10)
  (cracked, whole) = (cold.block.layer_counts(), pliable.block.layer_counts())
  for column in 0..144 { expect cracked[column] <= whole[column] }

  bands = pliable.block.columns.map(column => specks.bands_in(column))
  for (from, _, flap) in bends_of(fold) {
    (tip, step) = if from == 0 { (0, 1) } else { (143, -1) }
    has_sound_sheet = bands[tip].any(band => {
      band.from * fold.panels / 216 == flap and specks.reach(bands, tip, band, step, 5) == 5
    })

    if has_sound_sheet {
      expect cracked[from..from + 24].sum() < whole[from..from + 24].sum()
    }
  }
}
