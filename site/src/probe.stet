// The spot in the pastry that's being looked at. It stays with its specks as they move.
import shading { Vec2, clamp }
import ./block { Block, Place, column_count, row_count }
import ./folds { Fold }
import ./landing
import ./outline { Rib }

// `height` runs from 0 at the column's first speck to 1 at its last.
pub data Probe { column: Int = 84, height: F32 = 0.62 }

// The probe in the column that's above or below a place, if there is one. The ribs are upright.
pub fn Probe.near(place: Vec2, ribs: [Rib]) -> Probe? {
  claim if result is some(probe) {
    ribs[probe.column].foot.x <= place.x and not (ribs[probe.column + 1].foot.x <= place.x)
  }

  column = ribs.partition_point(rib => rib.foot.x <= place.x) - 1
  if not (0 <= column < column_count) { return none }
  rib = Probe { column }.needle(ribs)
  height = (place.y - rib.foot.y) / (rib.head.y - rib.foot.y)
  if 0 <= height <= 1 { Probe { column, height } } else { Probe { column } }
}

// What an arrow key does to a probe.
pub table Nudge | columns: Int | height: F32 {
  left          | -1           | 0
  right         | 1            | 0
  up            | 0            | 0.04
  down          | 0            | -0.04
}

pub fn Probe.nudged(self, nudge: Nudge) -> Probe {
  Probe {
    column: (@column + nudge.columns).clamp(0, column_count - 1),
    height: clamp(@height + nudge.height, 0, 1),
  }
}

// The row of the speck that's in the middle of the loupe.
pub fn Probe.row(self) -> Int { (@height * F32(row_count)).to_int_clamped(0, row_count - 1) }

// The probe that's over the same speck, once a fold has landed.
pub fn Probe.after(self, fold: Fold) -> Probe {
  require 0 <= @column < column_count
  claim 0 <= result.column < column_count
  claim every block: Block { result.follows(self, block, fold) }

  place = landing.of_speck(Place { column: @column, row: @row() }, fold)
  landed = Probe { column: place.column, height: (F32(place.row) + 0.5) / F32(row_count) }

  // Rounding takes no row's middle out of that row.
  prove landed.row() == place.row by { cases place.row }
  landed
}

// Whether folding a block lays, under this probe, the speck that was under the one `before`.
pub spec fn Probe.follows(self, before: Probe, block: Block, fold: Fold) -> Bool {
  require 0 <= @column < column_count and 0 <= before.column < column_count

  folds.stack_at(block.columns, fold, @column).get(@row())
    == some(block.columns[before.column][before.row()])
}

// The line up the middle of its column, along which the layers are counted.
pub fn Probe.needle(self, ribs: [Rib]) -> Rib { ribs[@column].mix(ribs[@column + 1], 0.5) }

pub fn Probe.place(self, ribs: [Rib]) -> Vec2 { @needle(ribs).at(@height) }
