// The kitchen, and what's going on in it. It's all plain values, which the files in draw/ show.
// This file has the World's rules, and the parts in world/ have most of its methods.
import shading { Vec2, vec2 }
import ./activity { Activity }
import ./baking { Baking, Outcome }
import ./blame
import ./block { column_count }
import ./butter
import ./camera { Camera }
import ./card { Card }
import ./dust { Dust }
import ./folding { Folding }
import ./folds { Fold, tally }
import ./line { Line }
import ./loaf { Loaf }
import ./outline { Rib }
import ./pastry { Pastry }
import ./pin { Hand, Pin }
import ./pointer { Pointer }
import ./probe { Nudge, Probe }
import ./shelf { Shelf }
import ./specks
import ./sweep { Sweep }
import ./verdict

part world/moves, world/time, world/places

// `last_try` is the latest bake of this block that the baker went back from. `block_number` counts
// the blocks so far. It's also the seed of each one's luck, which decides where it cracks or
// smears.
pub type World {
  pub readonly pastry: Pastry,
  pub readonly card: Card,
  pub readonly last_try: Outcome? = none,
  pub readonly activity: Activity = :resting,
  pub readonly pin: Pin,
  pub readonly pointer: Pointer = Pointer(),
  pub readonly probe: Probe = Probe {},
  pub readonly shelf: Shelf = Shelf(),
  pub readonly dust: Dust,
  pub readonly camera: Camera,
  pub readonly time: F64 = 0,
  block_number: Int,
}
  // There's always a column whose layers can be counted.
  claim 0 <= @probe.column < column_count
  // Nothing is pressing on a block as it arrives.
  claim every method {
    if @block_number != old @block_number { not @pin.is_pressing() and @pointer.hand() is none }
  }
  // While it's the same block, no later work changes a finished turn's line or how a turn began.
  claim every method {
    if @block_number == old @block_number { @card.agrees_with(old @card) }
  }
  // No speck has moved since this turn began, unless the card says so.
  claim @card.is_cracked()
    or @card.is_smeared()
    or @pastry.block.columns == @card.start().pastry.block.columns
  // Only the pointer can begin a firm grip, or end a press.
  claim every method except [point] {
    @pointer.grip == old @pointer.grip or (old @pointer.grip == :firm and @pointer.grip == :spent)
  }
  // A loaf only ever leaves for the front of the shelf.
  claim every method {
    if old @activity.bake() is some(bake) and not @is_baked() {
      @shelf.loaves.size > 0 and identical(@shelf.loaves[0], bake.loaf)
    }
  }

pub fn World.new() -> World {
  block_number = 1
  (pastry, pin) = (Pastry(block_number), Pin(-40))
  World { pastry, card: Card(pastry, pin), pin, dust: Dust(), camera: Camera(), block_number }
}

// ## Pointing

// `uv` runs from (0, 0) to (1, 1) across the picture.
pub fn World.point(edit self, uv: Vec2, is_down: Bool) {
  // The pin is only ever taken by a press that begins at the counter's top or above it.
  spec was = old @pointer.grip
  claim (@pointer.grip == :firm)
    == (is_down and (was == :firm or (was == :open and not (uv.y > camera.horizon))))
  claim (@pointer.grip == :open) == not is_down
  claim if @pointer.grip != :firm { identical(@activity, old @activity) }

  at = @camera.place_at(uv)
  @pointer.move_to(at, is_down, uv.y > camera.horizon)
  @probe = Probe.near(at, @upright_ribs()) else @probe
  if @pointer.grip == :firm and @activity is :rolling(_) { @activity = :resting }
}

pub fn World.nudge_probe(edit self, nudge: Nudge) { @probe = @probe.nudged(nudge) }

// ## What there is to read

pub fn World.is_baked(self) -> Bool { @activity.bake() is not none }

pub fn World.lines(self) -> List<Line> {
  claim result.size == @card.turns.size + Int(@card.rolling is not none)
  claim every at, line in @card.turns { identical(result[at], line) }
  claim if @card.rolling is some(line) { result[@card.turns.size].harm() == line.harm() }

  @card.lines(@activity.bake()?.percent_kept)
}

// The position of the line that the verdict names, once there's a verdict to read.
pub fn World.blamed(self) -> Int? {
  claim if result is some(at) { @lines()[at].harm() != :unharmed }

  :served(bake) = @activity else return none
  blame.most_harmful(@lines(), bake.verdict, bake.percent_kept)
}

pub fn World.layers_at_probe(self) -> Int {
  spec column = @pastry.block.columns[@probe.column]
  claim result == specks.crossings(column, column.size)

  @pastry.block.layers(@probe.column)
}
