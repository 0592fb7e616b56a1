// What the pastry is made of, and how its layers are counted. A column is a stack of specks, which
// is listed from the counter upward.

// A `mixed` speck is butter that has been worked into the dough. It still counts as butter on the
// scales, but it's no longer part of any sheet.
pub type Speck = dough | butter | mixed

// An unbroken run of butter in one column, from row `from` up to the row before `to`.
pub data Band { from: Size, to: Size }

pub fn Band.thickness(self) -> Int { @to - @from }

// Bands in neighboring columns are bonded into one sheet if they touch, even at a corner.
pub fn Band.touches(self, other: Band) -> Bool { @from <= other.to and other.from <= @to }

// How often a needle that's pushed up through the first `rows` specks goes into butter.
pub spec fn crossings(column: [Speck], rows: Int) -> Int {
  range_list(0, rows)
    .count(row => column[row] == :butter and (row == 0 or column[row - 1] != :butter))
}

pub spec fn all_crossings(columns: [List<Speck>]) -> Int {
  columns.sum(column => crossings(column, column.size))
}

// The separate bands of butter in a column, from the lowest to the highest.
pub fn bands_in(column: [Speck]) -> List<Band> {
  claim result.size == crossings(column, column.size)

  // A band is pure butter all the way through, and goes as far as the butter does.
  claim every band in result { is_whole_band(column, band) }

  // No band is listed twice, and no butter is left out.
  claim are_in_order(result)
  claim every row, speck in column { (speck == :butter) == is_in_band(result, row) }

  var bands = List<Band>(), from = 0
  for row, speck in column {
    invariant 0 <= from <= row and (from == 0 or column[from - 1] != :butter)
    invariant every below in from..row { column[below] == :butter }
    invariant bands.size + Int(from < row < column.size and column[row] == :butter)
      == crossings(column, row)
    invariant every below in 0..row {
      if column[below] == :butter and (below < from or column.get(row) != :butter) {
        is_in_band(bands, below)
      }
    }

    if speck != :butter {
      from = row + 1
    } else if row + 1 == column.size or column[row + 1] != :butter {
      bands.push(Band { from, to: row + 1 })
    }
  }

  bands
}

pub spec fn is_whole_band(column: [Speck], band: Band) -> Bool {
  band.from < band.to <= column.size
    and (every row in band.from..band.to { column[row] == :butter })
    and (band.from == 0 or column[band.from - 1] != :butter)
    and (band.to == column.size or column[band.to] != :butter)
}

// Each band lies above all the ones before it, with a gap between them.
pub spec fn are_in_order(bands: [Band]) -> Bool {
  every upper in 0..bands.size {
    every lower in 0..upper { bands[lower].to < bands[upper].from }
  }
}

pub spec fn is_in_band(bands: [Band], row: Int) -> Bool {
  any band in bands { band.from <= row < band.to }
}

// For how many columns, up to `most`, a band's sheet can be followed along its longest branch.
pub fn reach(bands: [List<Band>], column: Int, band: Band, step: Int, most: Size) -> Size {
  claim result <= most
  claim every distance in 0..=most {
    (result >= distance) == runs_on(bands, column, band, step, distance)
  }

  neighbors = bands.get(column + step) else return 0
  var longest: Size = 0
  for at, next in neighbors {
    invariant every distance in 1..=most {
      (longest >= distance) == any tried in 0..at {
        neighbors[tried].touches(band)
          and runs_on(bands, column + step, neighbors[tried], step, distance - 1)
      }
    }

    if longest < most and next.touches(band) {
      longest = max(longest, 1 + reach(bands, column + step, next, step, most - 1))
    }
  }

  longest
}

// Whether some line of touching bands leads on from this one for `distance` columns, going `step`
// columns at a time. `bands` has the bands of each column.
pub spec fn runs_on(
  bands: [List<Band>],
  column: Int,
  band: Band,
  step: Int,
  distance: Int,
) -> Bool {
  if distance <= 0 { return true }
  0 <= column + step < bands.size and any next in bands[column + step] {
    next.from <= band.to
      and band.from <= next.to
      and runs_on(bands, column + step, next, step, distance - 1)
  }
}

// Whether two columns would be alike if all their mixed butter were dough.
pub spec fn have_same_butter(one: [Speck], other: [Speck]) -> Bool {
  one.size == other.size
    and every row in 0..one.size { (one[row] == :butter) == (other[row] == :butter) }
}

pub proof fn same_butter_makes_same_bands(one: [Speck], other: [Speck]) {
  require have_same_butter(one, other)
  claim bands_in(one) == bands_in(other)

  spec (ones, others) = (bands_in(one), bands_in(other))
  prove every band in ones { others.has(band) } by { whole_band_is_listed(other, band) }

  // The same goes the other way, and two ordered lists of the same bands are equal.
  prove every band in others { ones.has(band) } by { whole_band_is_listed(one, band) }
  same_members_sorted(ones, others, (lower, upper) => lower.from < upper.from)
}

proof fn whole_band_is_listed(column: [Speck], band: Band) {
  require is_whole_band(column, band)
  claim bands_in(column).has(band)

  prove column[band.from] == :butter
}
