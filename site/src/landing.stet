// Where a fold puts its panels, worked out from `Fold.creases` as the page is built. Each answer is
// checked against an account that's written apart from it: the berths by the claim on `of_speck`,
// the creased ends by `bends_of` in pastry.tests, and the hinges by landing.tests.
import ./block { Block, Place, column_count, row_count }
import ./folds { Fold, Side }

// `edge` is the rib that a flap turns about, and `level` is the height of its pivot, counted in
// panels. `outward` is 1 if the flap is on the right, and -1 if it's on the left.
pub data Hinge { edge: Int, outward: Int, level: F32 }

// How a panel comes to lie. `level` is how many panels are under it. One that's overturned is both
// upside down and end for end.
pub data Berth { level: Int = 0, is_overturned: Bool = false }

// `hinges` are in the order that they swing, and `berths` has one for each panel, from the left.
// `creased_ends` has the end of the stack at which each panel is bent, from the second lowest up.
pub data Landing { hinges: List<Hinge>, berths: List<Berth>, creased_ends: List<Side> }

const landings: List<Landing> = Fold.all.map(work_out)

pub fn of(fold: Fold) -> read Landing { landings[Int(fold)] }

// Makes the fold with numbered panels. Each pile lists its panels from the counter upward.
fn work_out(fold: Fold) -> Landing {
  var piles: List<List<Int>> = List.filled_by(fold.panels, panel => [panel])
  var berths = List.filled(fold.panels, Berth {}), hinges = List<Hinge>()
  for side in fold.creases() {
    flap = piles.remove(if side == :left { 0 } else { piles.size - 1 })
    edit pile = piles[if side == :left { 0 } else { piles.size - 1 }]
    hinges.push(Hinge {
      edge: max(flap[0], pile[0]) * column_count / fold.panels,
      outward: if side == :left { -1 } else { 1 },
      level: F32(flap.size + pile.size) / 2,
    })

    for panel in reverse flap {
      berths[panel] = Berth { level: pile.size, is_overturned: not berths[panel].is_overturned }
      pile.push(panel)
    }
  }

  // A panel is bent at the end that faced the lowest one, and overturning it swaps its ends.
  stack = piles[0]
  creased_ends = stack[1..].map(panel => {
    if (panel < stack[0]) == berths[panel].is_overturned { Side.left } else { :right }
  })

  Landing { hinges, berths, creased_ends }
}

// Where a fold lays the speck that's in this place.
pub fn of_speck(place: Place, fold: Fold) -> Place {
  require 0 <= place.column < column_count and 0 <= place.row < row_count
  claim result.is_inside()
  claim every block: Block {
    folds.stack_at(block.columns, fold, result.column).get(result.row) == some(block.at(place))
  }

  // Each column is dealt out, a row at a time, into as many strips as there are panels. So this
  // speck lies `up` rows up this strip, in a pastry that's now that many times as long and thin.
  strip = place.column * fold.panels + place.row % fold.panels
  up = place.row / fold.panels

  // That's cut into panels, which are each as long as a block, and `rows` high.
  (panel, along, rows) = (strip / column_count, strip % column_count, row_count / fold.panels)
  berth = of(fold).berths[panel]
  if berth.is_overturned {
    Place { column: column_count - 1 - along, row: berth.level * rows + rows - 1 - up }
  } else {
    Place { column: along, row: berth.level * rows + up }
  }
}
