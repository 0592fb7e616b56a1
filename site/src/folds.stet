// Folding, as it moves the specks. A pastry always has the same number of columns, so a fold first
// deals each column into thin strips that lie side by side, and then stacks the strips up again.
import ./specks { Speck }

part folds/lemmas

pub type Side = left | right

// A fold divides the pastry into equal panels, and leaves them in one stack.
pub table Fold | panels: Int | label: Str {
  half         | 2           | "Half fold"
  letter       | 3           | "Letter fold"
  book         | 4           | "Book fold"
}

// The end that's turned over at each of a fold's creases, in order. The code has no other account
// of a fold's shape: `folded` moves the specks by it, and landing.stet works out the rest from it.
pub fn Fold.creases(self) -> List<Side> {
  match self {
    :half => [:right]
    :letter => [:left, :right]
    :book => [:left, :right, :right]
  }
}

pub spec fn tally(columns: [List<Speck>], kind: Speck) -> Int {
  columns.sum(column => column.count(speck => speck == kind))
}

pub fn folded(columns: [List<Speck>], fold: Fold) -> List<List<Speck>> {
  claim result.size == columns.size
  claim every kind: Speck { tally(result, kind) == tally(columns, kind) }
  claim every at, column in result { column == stack_at(columns, fold, at) }

  var strips = List<List<Speck>>()
  for at, column in columns {
    invariant strips.size == at * fold.panels
    invariant every place, strip in strips { strip == strip_at(columns, place, fold.panels) }

    strips.append(deal(column, fold.panels))
  }

  spec flat = strips
  for done, side in fold.creases() {
    invariant strips.size == (fold.panels - done) * columns.size
    invariant strips == creased(flat, fold.creases(), done, columns.size)

    if side == :left { strips.reverse() }
    turn_over_end(edit strips, columns.size)
    if side == :left { strips.reverse() }
  }

  prove every at, column in strips { column == stack_at(columns, fold, at) } by {
    creases_make_stack(columns, flat, fold, at)
  }

  strips
}

// Deals a column out as one would cards, so that each strip is a thinner copy of it.
fn deal(column: [Speck], strip_count: Int) -> List<List<Speck>> {
  require 1 <= strip_count <= 4
  claim result.size == strip_count
  claim every kind: Speck { tally(result, kind) == column.count(speck => speck == kind) }
  claim every first, strip in result { strip == strip_of(column, first, strip_count) }

  var strips = List.filled(strip_count, List<Speck>())
  for row, speck in column {
    invariant every first, strip in strips {
      every nth, dealt in strip { dealt == column[nth * strip_count + first] }
    }

    strips[row % strip_count].push(speck)
  }

  strips
}

// Lays the last `width` strips upside down on the ones before them.
fn turn_over_end(edit strips: List<List<Speck>>, width: Size) {
  require width <= strips.size / 2
  claim strips.size == old strips.size - width
  claim every kind: Speck { tally(strips, kind) == tally(old strips, kind) }
  claim strips == with_end_turned(old strips, width)

  for landing in strips.size - 2 * width..strips.size - width {
    invariant strips.size == 2 * (old strips.size - width) - landing
    invariant every at in 0..landing { strips[at] == with_end_turned(old strips, width)[at] }
    invariant every at in landing..strips.size { strips[at] == (old strips)[at] }

    flap = strips.pop() else panic("each strip of the flap has one to land on")
    strips[landing].append(flap.reversed())
  }
}

// ## Where each speck belongs

// These say again what each fold does, and don't use `creases`, so that they can check it.

// The specks that a column gives to one of its strips: every `strip_count`th one, from row `first`.
spec fn strip_of(column: [Speck], first: Int, strip_count: Int) -> [Speck] {
  require 0 <= first < strip_count <= 4

  range_list(0, (column.size - first + strip_count - 1) / strip_count)
    .map(nth => column[nth * strip_count + first])
}

// The strip at a place along the pastry, once every column has been dealt out.
spec fn strip_at(columns: [List<Speck>], place: Int, panels: Int) -> [Speck] {
  require 1 <= panels <= 4, 0 <= place < columns.size * panels

  strip_of(columns[place / panels], place % panels, panels)
}

// What a panel lays in column `at` of the stack, if it ends up the way that it lay. The panels are
// numbered from the left.
spec fn upright(columns: [List<Speck>], panels: Int, panel: Int, at: Int) -> [Speck] {
  require 0 <= panel < panels <= 4, 0 <= at < columns.size

  strip_at(columns, panel * columns.size + at, panels)
}

// The same for a panel that ends up turned over, which is both upside down and end for end.
spec fn overturned(columns: [List<Speck>], panels: Int, panel: Int, at: Int) -> [Speck] {
  require 0 <= panel < panels <= 4, 0 <= at < columns.size

  upright(columns, panels, panel, columns.size - 1 - at).reversed()
}

// Column `at` of the stack that a baker means by each fold, from the counter upward.
pub spec fn stack_at(columns: [List<Speck>], fold: Fold, at: Int) -> [Speck] {
  require 0 <= at < columns.size

  match fold {
    :half => upright(columns, 2, 0, at) + overturned(columns, 2, 1, at)
    :letter =>
      upright(columns, 3, 1, at) + overturned(columns, 3, 0, at) + overturned(columns, 3, 2, at)
    :book => upright(columns, 4, 1, at)
      + overturned(columns, 4, 0, at)
      + upright(columns, 4, 3, at)
      + overturned(columns, 4, 2, at)
  }
}
