// All the specks of one pastry. Other modules can only change a Block through these methods, so its
// rules hold whatever the pin, the folds and the temperature do to it.
import ./folds { Fold, tally }
import ./specks { Band, Speck }

// Both numbers divide by 2, 3 and 4, so that every fold comes out even.
pub const column_count = 144
pub const row_count = 216

// A quarter of the pastry is butter, as in most recipes for croissants.
pub const butter_rows = 54
const dough_rows = row_count - butter_rows

pub const butter_specks = column_count * butter_rows
pub const dough_specks = column_count * dough_rows

// With more layers than this, there isn't a speck of butter for each in every column.
pub const most_layers = butter_rows

pub data Place { column: Int, row: Int }

pub spec fn Place.is_inside(self) -> Bool { 0 <= @column < column_count and 0 <= @row < row_count }

// No speck of butter or of dough is ever made or lost.
pub type Block { pub readonly columns: List<List<Speck>> }
  claim @columns.size == column_count
  claim every column in @columns { column.size == row_count }
  claim tally(@columns, :butter) + tally(@columns, :mixed) == butter_specks
  claim tally(@columns, :dough) == dough_specks
  // The number of mixed specks never falls.
  claim every method { tally(@columns, :mixed) >= tally(old @columns, :mixed) }

// These are the numbers that visitors are told.
claim (column_count, row_count, butter_specks, dough_specks) == (144, 216, 7776, 23_328)

// One slab of butter, between two of dough.
pub fn Block.new() -> Block {
  dough = List.filled(dough_rows / 2, Speck.dough)
  butter = List.filled(butter_rows, Speck.butter)
  Block { columns: List.filled(column_count, dough + butter + dough) }
}

pub fn Block.at(self, place: Place) -> Speck { @columns[place.column][place.row] }

pub fn Block.count(self, kind: Speck) -> Int {
  claim result == tally(@columns, kind)

  var total = 0
  for column in @columns { total += column.count(speck => speck == kind) }
  total
}

pub fn Block.bands(self, column: Int) -> List<Band> { specks.bands_in(@columns[column]) }

pub fn Block.layers(self, column: Int) -> Int {
  claim result == specks.crossings(@columns[column], @columns[column].size)

  @bands(column).size
}

// The bands in each column, whether or not they make good layers.
pub fn Block.layer_counts(self) -> List<Int> {
  claim result == @columns.map(column => specks.crossings(column, column.size))

  List.filled_by(column_count, column => @layers(column))
}

pub fn Block.fold(edit self, fold: Fold) {
  claim every kind: Speck { tally(@columns, kind) == tally(old @columns, kind) }
  claim every at, column in @columns { column == folds.stack_at(old @columns, fold, at) }

  // Each panel brings an equal share of the rows, so the columns keep their height.
  prove every at in 0..column_count { folds.stack_at(@columns, fold, at).size == row_count }

  @columns = folds.folded(@columns, fold)
}

// Two specks trade places.
pub fn Block.trade(edit self, here: Place, there: Place) {
  claim @at(here) == old @at(there) and @at(there) == old @at(here)
  claim every place: Place {
    if place.is_inside() and place != here and place != there { @at(place) == old @at(place) }
  }

  claim every kind: Speck { tally(@columns, kind) == tally(old @columns, kind) }

  (first, second) = (@at(here), @at(there))
  @columns[here.column][here.row] = second
  @columns[there.column][there.row] = first
}

// A speck of butter loses its bonds to the sheet, and there's no way to make them again.
pub fn Block.mix_in(edit self, place: Place) {
  spec was_butter = old @at(place) == :butter
  claim @at(place) == (if was_butter { Speck.mixed } else { old @at(place) })
  claim tally(@columns, :mixed) == tally(old @columns, :mixed) + Int(was_butter)
  claim every other: Place {
    if other.is_inside() and other != place { @at(other) == old @at(other) }
  }

  if @at(place) == :butter { @columns[place.column][place.row] = :mixed }
}
