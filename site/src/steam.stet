// What lifts the pastry in the oven. A sheet of butter holds the steam under the dough above it,
// and the steam leaks out wherever the sheet has an edge.
import ./specks { Band, Speck, reach, runs_on }

// A band holds all of its steam if its sheet goes on for this many columns to both sides.
pub const full_seal = 6

pub type Seal = Int where 0 <= it <= full_seal

// A band of butter in the oven. `seal` counts the columns to the nearer edge of its sheet.
pub data Puff { band: Band, seal: Seal }

// A thick band lifts only a little more than a thin one, which is why it pays to fold.
pub fn Puff.lift(self) -> Int { @seal * min(@band.thickness() + 2, 12) }

pub fn lift(puffs: [Puff]) -> Int { puffs.sum(puff => puff.lift()) }

pub fn whole_lift(columns: [List<Puff>]) -> Int { columns.sum(puffs => lift(puffs)) }

// The whole lift that `rows` of butter would give as even sheets, each `width` columns long.
pub fn even_lift(sheets: Int, rows: Int, width: Int) -> Int {
  // Between them, a sheet's two ends leak the steam of `full_seal + 1` columns.
  (width - full_seal - 1) * full_seal * min(rows + 2 * sheets, 12 * sheets)
}

// The puffs in each column of a pastry.
pub fn puffs_in(columns: [List<Speck>]) -> List<List<Puff>> {
  claim result.size == columns.size
  claim every at, puffs in result {
    puffs.size == specks.crossings(columns[at], columns[at].size)
  }

  claim every at, puffs in result {
    every puff in puffs { specks.is_whole_band(columns[at], puff.band) }
  }

  // Each band makes one puff, so none lifts twice, and none is left out.
  claim every puffs in result { specks.are_in_order(puffs.map(puff => puff.band)) }
  claim every at, puffs in result { puffs.map(puff => puff.band) == specks.bands_in(columns[at]) }

  bands = columns.map(column => specks.bands_in(column))
  List.filled_by(columns.size, column => puffs_at(bands, column))
}

fn puffs_at(bands: [List<Band>], column: Size) -> List<Puff> {
  claim result.size == bands[column].size
  claim every at, puff in result { puff.band == bands[column][at] }

  // A band holds some steam exactly when its sheet has survived on both sides of it.
  claim every puff in result {
    (puff.seal > 0)
      == (goes_on(bands, column - 1, puff.band) and goes_on(bands, column + 1, puff.band))
  }

  // Its seal is as far as its sheet runs on to both sides, by any branch.
  claim every puff in result {
    every distance in 0..=full_seal {
      (puff.seal >= distance)
        == (runs_on(bands, column, puff.band, -1, distance)
          and runs_on(bands, column, puff.band, 1, distance))
    }
  }

  bands[column].map(band => Puff {
    band,
    seal: min(reach(bands, column, band, -1, full_seal), reach(bands, column, band, 1, full_seal)),
  })
}

spec fn goes_on(bands: [List<Band>], column: Int, band: Band) -> Bool {
  0 <= column < bands.size
    and bands[column].any(other => other.from <= band.to and band.from <= other.to)
}

pub proof fn mixed_butter_gives_no_lift(columns: [List<Speck>], at: Size) {
  require at < columns.size

  // No speck of mixed butter is ever part of a puff.
  claim every puff in puffs_in(columns)[at] {
    every row in puff.band.from..puff.band.to { columns[at][row] != :mixed }
  }

  // So a column whose butter has all been mixed in has no lift, however much butter that is.
  claim if not columns[at].has(:butter) { lift(puffs_in(columns)[at]) == 0 }
}

pub proof fn sealed_sheets_give_lift(columns: [List<Speck>], at: Size) {
  require at < columns.size

  spec bands = columns.map(column => specks.bands_in(column))
  claim every puff in puffs_in(columns)[at] {
    (puff.lift() > 0) == (goes_on(bands, at - 1, puff.band) and goes_on(bands, at + 1, puff.band))
  }
}

// Whether two pastries' specks would be alike if all their mixed butter were dough.
pub spec fn have_same_sheets(one: [List<Speck>], other: [List<Speck>]) -> Bool {
  one.size == other.size and every at in 0..one.size { specks.have_same_butter(one[at], other[at]) }
}

// Mixed butter does no more than dough would to thicken a sheet, bridge its gaps or seal its edges.
pub proof fn mixed_butter_seals_as_dough_does(one: [List<Speck>], other: [List<Speck>]) {
  require have_same_sheets(one, other)
  claim puffs_in(one) == puffs_in(other)

  prove every at in 0..one.size { specks.bands_in(one[at]) == specks.bands_in(other[at]) } by {
    specks.same_butter_makes_same_bands(one[at], other[at])
  }
}
