// Where the sheets are worn to scraps. That sets the look of the crumb, and not the lift.
import ./block { column_count }
import ./steam { Puff }

// A piece of sheet that spans fewer columns than this is always a scrap.
const shortest_sheet = column_count / 4

// One that spans this many never is. Any other is a scrap only where a short piece lies within
// `nearby_bands` above or below it, or chance would leave large pockets all through a worn patch.
const long_sheet = column_count / 2
const nearby_bands = 2

// For each puff of each column, whether it's part of a scrap.
pub fn find(columns: [List<Puff>]) -> List<List<Bool>> {
  spans_in(columns).map(spans => List.filled_by(spans.size, at => is_scrap(spans, at)))
}

fn is_scrap(spans: [Int], at: Int) -> Bool {
  nearby = spans[max(at - nearby_bands, 0)..min(at + nearby_bands + 1, spans.size)]
  spans[at] < long_sheet and nearby.any(span => span < shortest_sheet)
}

// How many columns each puff's piece of sheet spans.
fn spans_in(columns: [List<Puff>]) -> List<List<Int>> {
  (left, right) = (runs_behind(columns), runs_behind(columns.reversed()).reversed())
  List.filled_by(columns.size, column => {
    List.filled_by(columns[column].size, at => left[column][at] + 1 + right[column][at])
  })
}

// For how many of the earlier columns each puff's sheet runs on, by its longest branch. Each column
// builds on the last, since `reach` would be too slow over such distances.
fn runs_behind(columns: [List<Puff>]) -> List<List<Int>> {
  var runs = columns.map(puffs => List.filled(puffs.size, 0))
  for column in 1..columns.size {
    for at, puff in columns[column] {
      for other, earlier in columns[column - 1] {
        if earlier.band.touches(puff.band) {
          runs[column][at] = max(runs[column][at], runs[column - 1][other] + 1)
        }
      }
    }
  }

  runs
}
