// The layers that are worth having. They're the ones that the oven would find fully sealed, except
// that a sheet which reaches an end of the pastry counts as running on past it.
import ./specks { Band, Speck, are_in_order, runs_on }
import ./steam { Seal, full_seal }

pub spec fn layers_at(bands: [List<Band>], column: Int) -> Int {
  require 0 <= column < bands.size

  bands[column].count(band => is_good(bands, column, band))
}

spec fn is_good(bands: [List<Band>], column: Int, band: Band) -> Bool {
  lasts(bands, column, band, -1, 6) and lasts(bands, column, band, 1, 6)
}

// Whether a band's sheet runs on to one side for `distance` columns, or as far as the pastry does.
spec fn lasts(bands: [List<Band>], column: Int, band: Band, step: Int, distance: Int) -> Bool {
  to_end = if step < 0 { column } else { bands.size - 1 - column }
  runs_on(bands, column, band, step, min(distance, to_end))
}

// The good layers in each column. `bands` has the bands of each column, from the lowest up.
pub fn count_good_layers(bands: [List<Band>]) -> List<Int> {
  proved require every found in bands { are_stacked(found) }
  claim result.size == bands.size
  claim every column, layers in result { layers == layers_at(bands, column) }

  (left, right) = (runs_toward(bands, -1), runs_toward(bands, 1))
  List.filled_by(bands.size, column => sealed_at(bands, column, left[column], right[column]))
}

spec fn are_stacked(bands: [Band]) -> Bool {
  are_in_order(bands) and every band in bands { band.from < band.to }
}

fn sealed_at(bands: [List<Band>], column: Size, left: [Seal], right: [Seal]) -> Int {
  proved require column < bands.size
  proved require are_runs(bands, column, -1, left) and are_runs(bands, column, 1, right)
  claim result == layers_at(bands, column)

  var sealed = 0
  for at in 0..bands[column].size {
    if left[at] == full_seal and right[at] == full_seal { sealed += 1 }
  }

  sealed
}

// How far each band's sheet runs on to one side. The chart needs this on every frame, so each
// column builds on the one beside it, where the oven's `reach` follows every sheet afresh.
fn runs_toward(bands: [List<Band>], step: Int) -> List<List<Seal>> {
  require step == -1 or step == 1
  proved require every found in bands { are_stacked(found) }
  claim result.size == bands.size
  claim every column, runs in result { are_runs(bands, column, step, runs) }

  var runs = List.filled(bands.size, List<Seal>())
  for from_end in 0..bands.size {
    invariant every done in 0..bands.size {
      if (if step == -1 { done < from_end } else { done >= bands.size - from_end }) {
        are_runs(bands, done, step, runs[done])
      }
    }

    column = if step == -1 { from_end } else { bands.size - 1 - from_end }
    runs[column] = if from_end == 0 {
      List.filled(bands[column].size, Seal(full_seal))
    } else {
      runs_through(bands[column], bands[column + step], runs[column + step])
    }
  }

  runs
}

spec fn are_runs(bands: [List<Band>], column: Int, step: Int, runs: [Seal]) -> Bool {
  require 0 <= column < bands.size

  runs.size == bands[column].size and every at, run in runs {
    every distance in 0..=6 {
      (run >= distance) == lasts(bands, column, bands[column][at], step, distance)
    }
  }
}

// The runs of one column's bands, given those of its neighbors. Both lists of bands are in order,
// so a neighbor that's below one band is below all the rest.
fn runs_through(bands: [Band], neighbors: [Band], onward: [Seal]) -> List<Seal> {
  proved require are_stacked(bands) and are_stacked(neighbors) and onward.size == neighbors.size
  claim result.size == bands.size
  claim every at, run in result {
    is_longest(run, bands[at], neighbors, onward, neighbors.size)
  }

  var runs = List<Seal>(), lowest = 0
  for done, band in bands {
    invariant if done < bands.size {
      every below in 0..lowest { neighbors[below].to < bands[done].from }
    }

    while lowest < neighbors.size and neighbors[lowest].to < band.from { lowest += 1 }

    var longest: Seal = 0
    for at in lowest..neighbors.size {
      invariant is_longest(longest, band, neighbors, onward, at)

      if not neighbors[at].touches(band) { break }
      longest = max(longest, min(onward[at] + 1, full_seal))
    }

    runs.push(longest)
  }

  runs
}

// Whether a run is one more than the longest among the first `tried` neighbors that touch the band.
spec fn is_longest(run: Int, band: Band, neighbors: [Band], onward: [Seal], tried: Int) -> Bool {
  require 0 <= tried <= neighbors.size == onward.size

  every distance in 1..=6 {
    (run >= distance)
      == any at in 0..tried { neighbors[at].touches(band) and onward[at] >= distance - 1 }
  }
}

// The chart neither flatters a pastry nor runs it down.
pub proof fn agrees_with_oven(columns: [List<Speck>], column: Size) {
  require column < columns.size

  spec bands = columns.map(found => specks.bands_in(found))

  // Six columns or more from the ends, a layer is good exactly when it holds all of its steam.
  claim if 6 <= column < columns.size - 6 {
    every puff in steam.puffs_in(columns)[column] {
      is_good(bands, column, puff.band) == (puff.seal == 6)
    }
  }

  // Nearer to them, it holds as much as a sheet can that ends where the pastry does.
  claim every puff in steam.puffs_in(columns)[column] {
    if is_good(bands, column, puff.band) {
      puff.seal >= min(6, min(column, columns.size - 1 - column))
    }
  }
}
