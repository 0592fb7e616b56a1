// A raw pastry: its specks, its shape and its temperature, and all that a baker can do to it.
import random { Rng }
import shading { Vec2, noise, sqrt, vec2 }
import ./block { Block, column_count, most_layers }
import ./butter
import ./damage
import ./folds { Fold, stack_at, tally }
import ./slab { Slab }
import ./specks { all_crossings }

// `pull` is the share of the difference in temperature that a pastry takes up in a second.
pub table Air | celsius: F32 | pull: F32 {
  kitchen     | 26           | 0.007
  fridge      | 1            | 0.11
}

// Working the dough warms it by this many degrees, for each unit of stretch.
const rolling_heat: F32 = 2.8

// `lost_to_cold` is how many bands the cold has cost it, over all its columns.
pub type Pastry {
  pub readonly block: Block,
  pub readonly slab: Slab,
  pub readonly celsius: F32,
  pub readonly folds: List<Fold> = [],
  pub readonly lost_to_cold: Int = 0,
  rng: Rng,
}

pub fn Pastry.new(seed: Int, celsius: F32 = butter.ideal) -> Pastry {
  Pastry { block: Block(), slab: Slab(), celsius, rng: random.new(seed) }
}

// Presses the pastry under a pin, and returns how much that stretched it as a whole.
pub fn Pastry.press(edit self, center: Vec2, radius: F32) -> F32 {
  // Pliable butter comes to no harm, and only warm butter mixes in.
  claim if not (old @celsius < 10 or old @celsius > 18) { identical(@block, old @block) }
  claim if old @celsius <= 18 {
    tally(@block.columns, :mixed) == tally(old @block.columns, :mixed)
  }

  // No mixed butter goes back into a sheet.
  claim tally(@block.columns, :mixed) >= tally(old @block.columns, :mixed)

  // Nothing is put down to the cold unless the butter was cold.
  claim if old @celsius >= 10 { @lost_to_cold == old @lost_to_cold }

  var whole: F32 = 0
  for column, stretch in @slab.press(center, radius) {
    if stretch > 0 { @strain(column, stretch) }
    whole += stretch / F32(column_count)
  }

  @celsius += whole * rolling_heat
  whole
}

fn Pastry.strain(edit self, column: Int, stretch: F32) {
  claim if not (old @celsius < 10 or old @celsius > 18) { identical(@block, old @block) }
  claim tally(@block.columns, :mixed) >= tally(old @block.columns, :mixed)

  match butter.temper(@celsius) {
    :brittle => {
      strain = stretch * butter.brittleness(@celsius)
      @lost_to_cold += damage.crack(edit @block, column, strain, edit @rng)
    }
    :soft => {
      // Butter never warms evenly, so it gives way in patches.
      patch = 0.3 + 1.4 * noise(vec2(F32(column) / 14, F32(@folds.size) * 3))
      damage.smear(edit @block, column, stretch * butter.softness(@celsius) * patch, edit @rng)
    }
    :pliable => {}
  }
}

// Whether it has been rolled thin enough for this fold.
pub fn Pastry.can_fold(self, fold: Fold) -> Bool {
  @slab.mean_thickness() <= thickest_to_fold(fold)
}

table thickest_to_fold(fold: Fold) -> F32 {
  :half   => 15.5
  :letter => 11.5
  :book   => 9.6
}

// A pastry warms as it's folded, and it's the temperature that it `began_at` that counts.
pub fn Pastry.fold(edit self, fold: Fold, began_at: F32) {
  claim @folds == old @folds + [fold]
  claim tally(@block.columns, :mixed) >= tally(old @block.columns, :mixed)

  // Up to 54 layers, each speck is just where the fold laid it, unless the butter was cold.
  claim if began_at >= 10 and @hoped_layers() <= 54 {
    every at, column in @block.columns { column == stack_at(old @block.columns, fold, at) }
  }

  // However cold it was, that goes for all but the 24 columns at each creased end.
  claim if @hoped_layers() <= 54 {
    every at in (if fold == :half { 0 } else { 24 })..120 {
      @block.columns[at] == stack_at(old @block.columns, fold, at)
    }
  }

  // Its cracks mix nothing in, and each layer that they lose is put down to the cold.
  claim if @hoped_layers() <= 54 {
    tally(@block.columns, :mixed) == tally(old @block.columns, :mixed)
      and @lost_to_cold
        == old @lost_to_cold * fold.panels
          + all_crossings(folds.folded(old @block.columns, fold))
          - all_crossings(@block.columns)
  }

  // With any number of layers, only a fold that began cold can crack them.
  claim if began_at >= 10 { damage.crack_creases never called }

  @block.fold(fold)
  @slab = @slab.stacked(fold.panels)
  @folds.push(fold)
  if @hoped_layers() > most_layers {
    damage.crumble(edit @block, 1 - F64(most_layers) / F64(@hoped_layers()), edit @rng)
  } else {
    // A fold multiplies the gaps in the sheets along with the sheets.
    @lost_to_cold *= fold.panels
  }

  if butter.temper(began_at) == :brittle {
    @lost_to_cold += damage.crack_creases(edit @block, fold, began_at, edit @rng)
  }
}

pub fn Pastry.rest(edit self, air: Air, seconds: F32) {
  // A thin slab warms and cools sooner than a thick one.
  @celsius += (air.celsius - @celsius) * air.pull * sqrt(20 / @slab.mean_thickness()) * seconds
}

pub fn Pastry.recenter(edit self, share: F32) { @slab.recenter(share) }

// The layers that its folds would have made, had nothing gone wrong.
pub fn Pastry.hoped_layers(self) -> Int {
  claim result >= 1
  claim result == min(panels_multiplied(@folds), Int.max_value())

  var layers = 1
  for fold in @folds {
    layers = layers.checked_mul(fold.panels) else Int.max_value()
  }

  layers
}

spec fn panels_multiplied(recipe: [Fold]) -> Int {
  claim result >= 1

  last = recipe.last() else return 1
  before = panels_multiplied(recipe[..recipe.size - 1])
  match last {
    :half => before * 2
    :letter => before * 3
    :book => before * 4
  }
}
