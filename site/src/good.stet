// The layers that are worth having. They're the ones that the oven would find fully sealed, except
// that a sheet which reaches an end of the pastry counts as running on past it.
import ./specks { Band }
import ./steam { Seal, full_seal }

// The good layers in each column. `bands` has the bands of each column, from the lowest up.
pub fn layer_counts(bands: [List<Band>]) -> List<Int> {
  (left, right) = (runs_toward(bands, -1), runs_toward(bands, 1))
  List.filled_by(bands.size, column => sealed_both_ways(left[column], right[column]))
}

fn sealed_both_ways(left: [Seal], right: [Seal]) -> Int {
  var sealed = 0
  for at, run in left {
    if run == full_seal and right[at] == full_seal { sealed += 1 }
  }

  sealed
}

// How far each band's sheet runs on to one side. The chart needs this on every frame, so each
// column builds on the one beside it, where the oven's `reach` follows every sheet afresh.
fn runs_toward(bands: [List<Band>], step: Int) -> List<List<Seal>> {
  require step == -1 or step == 1

  var runs = List.filled(bands.size, List<Seal>())
  for from_end in 0..bands.size {
    column = if step == -1 { from_end } else { bands.size - 1 - from_end }
    runs[column] = if from_end == 0 {
      List.filled(bands[column].size, Seal(full_seal))
    } else {
      runs_through(bands[column], bands[column + step], runs[column + step])
    }
  }

  runs
}

// The runs of one column's bands, given those of its neighbors. Both lists of bands are in order,
// so a neighbor that's below one band is below all the rest.
fn runs_through(bands: [Band], neighbors: [Band], onward: [Seal]) -> List<Seal> {
  var runs = List<Seal>(), lowest = 0
  for band in bands {
    while lowest < neighbors.size and neighbors[lowest].to < band.from { lowest += 1 }

    var longest: Seal = 0
    for at in lowest..neighbors.size {
      if not neighbors[at].touches(band) { break }
      longest = max(longest, min(onward[at] + 1, full_seal))
    }

    runs.push(longest)
  }

  runs
}
