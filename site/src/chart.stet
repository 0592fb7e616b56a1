// The chart under the pastry. Its bars and its words both come from here, so that they agree.
import ./good
import ./pastry { Pastry }
import ./specks

// `counts` has the layers in each column, `gold` has how many of those are good, and `hoped` is how
// many were folded.
pub data Chart { counts: List<Int>, gold: List<Int>, hoped: Int }

pub fn Chart.of(pastry: Pastry) -> Chart {
  spec columns = pastry.block.columns
  claim result.gold.size == columns.size and result.hoped == pastry.hoped_layers()
  claim result.counts == pastry.block.layer_counts()

  // The gold in each bar is exactly that column's good layers.
  claim every at, height in result.gold {
    height == good.layers_at(columns.map(column => specks.bands_in(column)), at)
  }

  // It never shows a layer that the needle wouldn't cross.
  claim every at, height in result.gold {
    0 <= height <= specks.crossings(columns[at], columns[at].size)
  }

  bands = pastry.block.columns.map(column => specks.bands_in(column))
  Chart {
    counts: bands.map(found => found.size),
    gold: good.count_good_layers(bands),
    hoped: pastry.hoped_layers(),
  }
}

// The number of layers that its top stands for.
pub fn Chart.top(self) -> Int { max(@counts.max() else 0, @hoped) }

pub fn Chart.has_red(self) -> Bool { @gold.any(height => height < @hoped) }
