// Whether a pastry is ready to bake.
import ./chart { Chart }
import ./good
import ./pastry { Pastry }
import ./specks
import ./verdict

pub const enough_layers = 24
const enough_percent = 67

pub fn is_ready_to_bake(pastry: Pastry) -> Bool {
  spec bands = pastry.block.columns.map(column => specks.bands_in(column))
  claim result
    == ((every at in 0..144 { good.layers_at(bands, at) >= 24 })
      and verdict.percent_kept(pastry) is some(percent)
      and percent >= 67)

  // Nobody is told to bake a pastry that would then be a failure.
  claim if result {
    verdict.judge(pastry) is not :shattered | :bready | :overfolded
  }

  Chart.of(pastry).gold.all(layers => layers >= enough_layers)
    and verdict.percent_kept(pastry) is some(kept)
    and kept >= enough_percent
}
