// The kitchen, and what's going on in it. It's all plain values, which the files in draw/ show.
import shading { Vec2, vec2 }
import ./activity { Activity }
import ./baking { Baking, Outcome }
import ./blame
import ./block { column_count }
import ./butter
import ./camera { Camera }
import ./card { Card }
import ./dust { Dust }
import ./folding { Folding }
import ./folds { Fold, tally }
import ./line { Line }
import ./loaf { Loaf }
import ./outline { Rib }
import ./pastry { Pastry }
import ./pin { Hand, Pin }
import ./pointer { Pointer }
import ./probe { Nudge, Probe }
import ./shelf { Shelf }
import ./specks
import ./sweep { Sweep }
import ./verdict

// `pick` has the position of a line on the card, and `go_back` picks the last.
pub type Move = roll | fold(Fold) | chill | take_out | bake | start_over | pick(Int) | go_back

// `last_try` is the latest bake of this block that the baker went back from. `block_number` counts
// the blocks so far. It's also the seed of each one's luck, so no two crack or smear alike.
pub type World {
  pub readonly pastry: Pastry,
  pub readonly card: Card,
  pub readonly last_try: Outcome? = none,
  pub readonly activity: Activity = :resting,
  pub readonly pin: Pin,
  pub readonly pointer: Pointer = Pointer(),
  pub readonly probe: Probe = Probe {},
  pub readonly shelf: Shelf = Shelf(),
  pub readonly dust: Dust,
  pub readonly camera: Camera,
  pub readonly time: F64 = 0,
  block_number: Int,
}
  // There's always a column whose layers can be counted.
  claim 0 <= @probe.column < column_count
  // Nothing is pressing on a block as it arrives.
  claim every method {
    if @block_number != old @block_number { not @pin.is_pressing() and @pointer.hand() is none }
  }
  // While it's the same block, no later work changes a finished turn's line or how a turn began.
  claim every method {
    if @block_number == old @block_number { @card.agrees_with(old @card) }
  }
  // No speck has moved since this turn began, unless the card says so.
  claim @card.is_cracked()
    or @card.is_smeared()
    or @pastry.block.columns == @card.start().pastry.block.columns
  // Only the pointer can begin a firm grip, or end a press.
  claim every method except [point] {
    @pointer.grip == old @pointer.grip or (old @pointer.grip == :firm and @pointer.grip == :spent)
  }
  // A loaf only ever leaves for the front of the shelf.
  claim every method {
    if old @activity.bake() is some(bake) and not @is_baked() {
      @shelf.loaves.size > 0 and identical(@shelf.loaves[0], bake.loaf)
    }
  }

pub fn World.new() -> World {
  block_number = 1
  (pastry, pin) = (Pastry(block_number), Pin(-40))
  World { pastry, card: Card(pastry, pin), pin, dust: Dust(), camera: Camera(), block_number }
}

// ## Input

pub fn World.resize(edit self, aspect: F32) { @camera.aspect = aspect }

// `uv` runs from (0, 0) to (1, 1) across the picture.
pub fn World.point(edit self, uv: Vec2, is_down: Bool) {
  // The pin is only ever taken by a press that begins at the counter's top or above it.
  spec was = old @pointer.grip
  claim (@pointer.grip == :firm)
    == (is_down and (was == :firm or (was == :open and not (uv.y > camera.horizon))))
  claim (@pointer.grip == :open) == not is_down
  claim if @pointer.grip != :firm { identical(@activity, old @activity) }

  at = @camera.place_at(uv)
  @pointer.move_to(at, is_down, uv.y > camera.horizon)
  @probe = Probe.near(at, @upright_ribs()) else @probe
  if @pointer.grip == :firm and @activity is :rolling(_) { @activity = :resting }
}

pub fn World.nudge_probe(edit self, nudge: Nudge) { @probe = @probe.nudged(nudge) }

pub fn World.allows(self, move: Move) -> Bool {
  match move {
    :roll => @activity is :resting
    :fold(fold) => @activity.is_under_pin() and @pastry.can_fold(fold)
    :chill => @activity.is_under_pin()
    :take_out => @activity is :chilling
    :bake => @activity.is_under_pin() or @activity is :chilling
    :start_over => true
    :pick(at) => 0 <= at <= @last_line()
    :go_back => @last_line() >= 0
  }
}

// The position of the card's last line, or -1 if it has none. A fold that's under way has a line.
fn World.last_line(self) -> Int {
  is_under_way = @card.rolling is not none or @activity is :folding(_)
  if is_under_way { @card.turns.size } else { @card.turns.size - 1 }
}

// A move that isn't allowed does nothing.
pub fn World.make(edit self, move: Move) {
  claim if move is not :start_over | :pick(_) | :go_back or not old @allows(move) {
    identical(@pastry, old @pastry) and identical(@card, old @card)
  }

  // Any line can be picked at any time. Going back picks the last, or abandons a fold.
  spec was_folding = old @activity is :folding(_)
  spec line_count = old @card.turns.size + Int(old @card.rolling is not none)
  claim if move is :pick(at) and 0 <= at < line_count { @is_back_at(at, old self) }
  claim if move == :go_back and was_folding { @is_back_at(old @card.turns.size, old self) }
  claim if move == :go_back and not was_folding and line_count > 0 {
    @is_back_at(line_count - 1, old self)
  }

  claim if move == :bake and old @allows(move) {
    @activity is :baking(bake)
      and identical(bake.loaf, Loaf.of(@pastry))
      and bake.verdict == verdict.judge(@pastry)
      and bake.percent_kept == verdict.percent_kept(@pastry)
  }

  claim if move is :fold(fold) and old @allows(move) {
    @activity is :folding(folding)
      and folding.fold == fold
      and identical(folding.began_at, @pastry.celsius)
  }

  if not @allows(move) { return }
  @pointer.leave_pin()
  match move {
    :roll => @activity = :rolling(Sweep(@pin))
    :fold(fold) => @activity = :folding(Folding(fold, @pastry.slab, @pastry.celsius))
    :chill => @activity = :chilling
    :take_out => @activity = :resting
    :bake => @activity = :baking(Baking(@pastry))
    :start_over => @bring_new_block(butter.ideal)
    :pick(at) => @go_back_to(at)
    :go_back => @go_back_to(@last_line())
  }
}

// The counter has the very pastry that began this turn, and the card has only the lines before it.
spec fn World.is_back_at(self, at: Int, before: World) -> Bool {
  0 <= at < before.card.starts.size
    and identical(@pastry, before.card.starts[at].pastry)
    and @card.turns.size == at
    and @card.rolling is none
    and @activity is :resting
    and @pointer.grip != :firm
}

pub fn World.bring_new_block(edit self, celsius: F32) {
  claim @card.turns.is_empty() and @card.rolling is none and @last_try is none
  claim identical(@card.start().pastry, @pastry)

  @clear_counter()
  @block_number += 1
  @pastry = Pastry(@block_number, celsius)
  @card = Card(@pastry, @pin)
  @last_try = none
}

fn World.go_back_to(edit self, at: Int) {
  if @activity.bake() is some(bake) { @last_try = bake.outcome() }
  @clear_counter()
  start = @card.go_back_to(at)
  @pastry = start.pastry
  @pin = start.pin
  @pointer.spend_grip()
}

fn World.clear_counter(edit self) {
  if @activity.bake() is some(bake) { @shelf.put(bake.loaf) }
  @activity = :resting
  @pointer.leave_pin()
  @pin.end_stroke()
}

// ## Moving

pub fn World.step(edit self, seconds: F32) {
  // Once it's in the oven, the loaf, its verdict and the specks that they came from stay as they
  // are.
  claim if old @activity.bake() is some(before) {
    identical(@pastry.block, old @pastry.block)
      and @activity.bake() is some(after)
      and identical(after.loaf, before.loaf)
      and after.verdict == before.verdict
      and after.percent_kept == before.percent_kept
  }

  // No speck moves in the fridge, however long it stays there.
  claim if old @activity is :chilling { identical(@pastry.block, old @pastry.block) }

  // A fold goes by the temperature at which it began, however the pastry warms meanwhile.
  claim if old @activity is :folding(before) and @activity is :folding(after) {
    after.fold == before.fold and identical(after.began_at, before.began_at)
  }

  // The needle keeps its place until a fold ends, and then it's over the speck that it was over.
  claim if old @activity is :folding(folding) and @activity is not :folding(_) {
    @probe.follows(old @probe, old @pastry.block, folding.fold)
  } else {
    identical(@probe, old @probe)
  }

  // It takes going back to strike out a line, or to return mixed butter to a sheet.
  claim @card.turns.size >= old @card.turns.size
  claim tally(@pastry.block.columns, :mixed) >= tally(old @pastry.block.columns, :mixed)

  // It takes a firm grip for the pointer to press anything.
  claim if old @activity is :resting and old @pointer.grip != :firm {
    identical(@pastry.block, old @pastry.block)
      and identical(@pastry.slab.thicknesses, old @pastry.slab.thicknesses)
  }

  @time += seconds
  if not @is_baked() {
    @pastry.rest(if @activity is :chilling { :fridge } else { :kitchen }, seconds)
  }

  @carry_on(seconds)
  if not @activity.is_under_pin() {
    @pin.set_aside(@pastry.slab, -@upright_ribs()[0].foot.x, seconds)
  }

  @pastry.recenter(seconds * 1.5)
  @give_off_steam(seconds)
  @dust.step(seconds)
  @camera.slide_to(@activity.room(), seconds)
  @camera.follow(@ribs(), seconds)
}

fn World.carry_on(edit self, seconds: F32) {
  claim tally(@pastry.block.columns, :mixed) >= tally(old @pastry.block.columns, :mixed)
  claim if old @activity is :folding(before) and @activity is :folding(after) {
    after.fold == before.fold and identical(after.began_at, before.began_at)
  }

  match edit @activity {
    :resting => @use_pin(@pointer.hand() else Hand { at: @pin.center }, seconds)
    :rolling(sweep) => {
      if sweep.guide(@pin, @pastry.slab) is some(hand) {
        @use_pin(hand, seconds)
      } else {
        @activity = :resting
      }
    }
    :folding(folding) => {
      folding.step(seconds)
      if folding.is_done() { @finish_fold(folding.fold, folding.began_at) }
    }
    :baking(bake) => {
      bake.step(seconds)
      if bake.is_done() { @activity = :served(bake) }
    }
    :chilling | :served(_) => {}
  }
}

fn World.use_pin(edit self, hand: Hand, seconds: F32) {
  claim tally(@pastry.block.columns, :mixed) >= tally(old @pastry.block.columns, :mixed)
  claim if not hand.is_pressing { identical(@pastry, old @pastry) }

  @pin.follow(hand, @pastry.slab, seconds)
  if not @pin.is_pressing() { return }
  stretch = @card.press(edit @pastry, @pin.center, pin.radius)
  @dust.throw(:flour, @pin.center - vec2(0, pin.radius), stretch * 700)
}

fn World.finish_fold(edit self, fold: Fold, began_at: F32) {
  proved require @activity is :folding(folding) and identical(folding.began_at, began_at)
  claim @card.turns.size == old @card.turns.size + 1 and identical(@card.start().pastry, @pastry)
  claim @activity is :resting

  @card.fold(edit @pastry, fold, began_at, @pin)
  @probe = @probe.after(fold)
  @activity = :resting
  for rib in @ribs() { @dust.throw(:flour, rib.head, 1.5) }
}

fn World.give_off_steam(edit self, seconds: F32) {
  :baking(bake) = @activity else return
  rate = bake.doneness().melted * (1 - bake.doneness().browned) * 0.4
  for rib in bake.ribs() { @dust.throw(:steam, rib.head, rate * seconds) }
}

// ## What there is to see

pub fn World.ribs(self) -> List<Rib> {
  match @activity {
    :folding(folding) => folding.ribs()
    else => @upright_ribs()
  }
}

// The same, except that during a fold they stay where they were before it.
pub fn World.upright_ribs(self) -> List<Rib> {
  if @activity.bake() is some(bake) { bake.ribs() } else { outline.of_slab(@pastry.slab) }
}

// The same as `ribs`, except that they don't rise in the oven.
pub fn World.raw_ribs(self) -> List<Rib> {
  if @is_baked() { outline.of_slab(@pastry.slab) } else { @ribs() }
}

pub fn World.is_baked(self) -> Bool { @activity.bake() is not none }

pub fn World.lines(self) -> List<Line> {
  claim result.size == @card.turns.size + Int(@card.rolling is not none)
  claim every at, line in @card.turns { identical(result[at], line) }
  claim if @card.rolling is some(line) { result[@card.turns.size].harm() == line.harm() }

  @card.lines(@activity.bake()?.percent_kept)
}

// The position of the line that the verdict names, once there's a verdict to read.
pub fn World.blamed(self) -> Int? {
  claim if result is some(at) { @lines()[at].harm() != :unharmed }

  :served(bake) = @activity else return none
  blame.most_harmful(@lines(), bake.verdict, bake.percent_kept)
}

pub fn World.layers_at_probe(self) -> Int {
  spec column = @pastry.block.columns[@probe.column]
  claim result == specks.crossings(column, column.size)

  @pastry.block.layers(@probe.column)
}

// How far across the picture the probe's column stands, from 0 to 1.
pub fn World.probe_across(self) -> F32 { @across(@probe.place(@upright_ribs())) }

// The same for the pastry's left end, where the chart starts.
pub fn World.left_end_across(self) -> F32 { @across(@upright_ribs()[0].foot) }

fn World.across(self, place: Vec2) -> F32 { 0.5 + place.x / @camera.view().size.x }
