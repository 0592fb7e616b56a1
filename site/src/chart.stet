// The chart under the pastry. Its bars and its words both come from here, so that they agree.
import ./pastry { Pastry }

// `counts` has the layers in each column, and `hoped` is how many were folded.
pub data Chart { counts: List<Int>, hoped: Int }

pub fn Chart.of(pastry: Pastry) -> Chart {
  Chart { counts: pastry.block.layer_counts(), hoped: pastry.hoped_layers() }
}

// The number of layers that its top stands for.
pub fn Chart.top(self) -> Int { max(@counts.max() else 0, @hoped) }

pub fn Chart.has_lost_layers(self) -> Bool { @counts.any(count => count < @hoped) }
