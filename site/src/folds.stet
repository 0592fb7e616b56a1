// Folding, as it moves the specks. A pastry always has the same number of columns, so a fold first
// deals each column into thin strips that lie side by side, and then stacks the strips up again.
import ./specks { Speck }

pub type Side = left | right

// A fold divides the pastry into equal panels, and leaves them in one stack.
pub table Fold | panels: Int | label: Str {
  half         | 2           | "Half fold"
  letter       | 3           | "Letter fold"
  book         | 4           | "Book fold"
}

// The end from which a panel is turned over, at each of a fold's creases.
pub fn Fold.creases(self) -> List<Side> {
  match self {
    :half => [:right]
    :letter => [:left, :right]
    :book => [:left, :right, :right]
  }
}

pub spec fn tally(columns: [List<Speck>], kind: Speck) -> Int {
  columns.sum(column => column.count(speck => speck == kind))
}

pub fn folded(columns: [List<Speck>], fold: Fold) -> List<List<Speck>> {
  claim result.size == columns.size
  claim every kind: Speck { tally(result, kind) == tally(columns, kind) }

  var strips = List<List<Speck>>()
  for column in columns { strips.append(deal(column, fold.panels)) }
  for side in fold.creases() {
    if side == :left { strips.reverse() }
    turn_over_end(edit strips, columns.size)
    if side == :left { strips.reverse() }
  }

  strips
}

// Deals a column out as one would cards, so that each strip is a thinner copy of it.
fn deal(column: [Speck], strip_count: Int) -> List<List<Speck>> {
  require 1 <= strip_count <= 4
  claim result.size == strip_count
  claim every kind: Speck { tally(result, kind) == column.count(speck => speck == kind) }

  var strips = List.filled(strip_count, List<Speck>())
  for row, speck in column { strips[row % strip_count].push(speck) }
  strips
}

// Lays the last `width` strips upside down on the ones before them.
fn turn_over_end(edit strips: List<List<Speck>>, width: Size) {
  require width <= strips.size / 2
  claim strips.size == old strips.size - width
  claim every kind: Speck { tally(strips, kind) == tally(old strips, kind) }

  for landing in strips.size - 2 * width..strips.size - width {
    flap = strips.pop() else panic("each strip of the flap has one to land on")
    strips[landing].append(flap.reversed())
  }
}
