// Where the pastry's columns appear in the picture.
part of world

pub fn World.resize(edit self, aspect: F32) { @camera.aspect = aspect }

pub fn World.ribs(self) -> List<Rib> {
  match @activity {
    :folding(folding) => folding.ribs()
    else => @upright_ribs()
  }
}

// The same, except that during a fold they stay where they were before it.
pub fn World.upright_ribs(self) -> List<Rib> {
  if @activity.bake() is some(bake) { bake.ribs() } else { outline.of_slab(@pastry.slab) }
}

// The same as `ribs`, except that they don't rise in the oven.
pub fn World.raw_ribs(self) -> List<Rib> {
  if @is_baked() { outline.of_slab(@pastry.slab) } else { @ribs() }
}

// How far across the picture the probe's column stands, from 0 to 1.
pub fn World.probe_across(self) -> F32 { @camera.across(@probe.place(@upright_ribs())) }

// The same for the pastry's left end, where the chart starts.
pub fn World.left_end_across(self) -> F32 { @camera.across(@upright_ribs()[0].foot) }
