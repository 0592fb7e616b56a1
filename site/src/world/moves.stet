// The moves that a visitor or the baker can make, including going back.
part of world

// `pick` has the position of a line on the card, and `go_back` picks the last.
pub type Move = roll | fold(Fold) | chill | take_out | bake | start_over | pick(Int) | go_back

pub fn World.allows(self, move: Move) -> Bool {
  match move {
    :roll => @activity is :resting
    :fold(fold) => @activity.is_under_pin() and @pastry.can_fold(fold)
    :chill => @activity.is_under_pin()
    :take_out => @activity is :chilling
    :bake => @activity.is_under_pin() or @activity is :chilling
    :start_over => true
    :pick(at) => 0 <= at <= @last_line()
    :go_back => @last_line() >= 0
  }
}

// The position of the card's last line, or -1 if it has none. A fold that's under way has a line.
fn World.last_line(self) -> Int {
  is_under_way = @card.rolling is not none or @activity is :folding(_)
  if is_under_way { @card.turns.size } else { @card.turns.size - 1 }
}

// A move that isn't allowed does nothing.
pub fn World.make(edit self, move: Move) {
  claim if move is not :start_over | :pick(_) | :go_back or not old @allows(move) {
    identical(@pastry, old @pastry) and identical(@card, old @card)
  }

  // Any line can be picked at any time. Going back picks the last, or abandons a fold.
  spec was_folding = old @activity is :folding(_)
  spec line_count = old @card.turns.size + Int(old @card.rolling is not none)
  claim if move is :pick(at) and 0 <= at < line_count { @is_back_at(at, old self) }
  claim if move == :go_back and was_folding { @is_back_at(old @card.turns.size, old self) }
  claim if move == :go_back and not was_folding and line_count > 0 {
    @is_back_at(line_count - 1, old self)
  }

  claim if move == :bake and old @allows(move) {
    @activity is :baking(bake)
      and identical(bake.loaf, Loaf.of(@pastry))
      and bake.verdict == verdict.judge(@pastry)
      and bake.percent_kept == verdict.percent_kept(@pastry)
  }

  claim if move is :fold(fold) and old @allows(move) {
    @activity is :folding(folding)
      and folding.fold == fold
      and identical(folding.began_at, @pastry.celsius)
  }

  if not @allows(move) { return }
  @pointer.leave_pin()
  match move {
    :roll => @activity = :rolling(Sweep(@pin))
    :fold(fold) => @activity = :folding(Folding(fold, @pastry.slab, @pastry.celsius))
    :chill => @activity = :chilling
    :take_out => @activity = :resting
    :bake => @activity = :baking(Baking(@pastry))
    :start_over => @bring_new_block(butter.ideal)
    :pick(at) => @go_back_to(at)
    :go_back => @go_back_to(@last_line())
  }
}

// The counter has the very pastry that began this turn, and the card has only the lines before it.
spec fn World.is_back_at(self, at: Int, before: World) -> Bool {
  0 <= at < before.card.starts.size
    and identical(@pastry, before.card.starts[at].pastry)
    and @card.turns.size == at
    and @card.rolling is none
    and @activity is :resting
    and @pointer.grip != :firm
}

pub fn World.bring_new_block(edit self, celsius: F32) {
  claim @card.turns.is_empty() and @card.rolling is none and @last_try is none
  claim identical(@card.start().pastry, @pastry)

  @clear_counter()
  @block_number += 1
  @pastry = Pastry(@block_number, celsius)
  @card = Card(@pastry, @pin)
  @last_try = none
}

fn World.go_back_to(edit self, at: Int) {
  if @activity.bake() is some(bake) { @last_try = bake.outcome() }
  @clear_counter()
  start = @card.go_back_to(at)
  @pastry = start.pastry
  @pin = start.pin
  @pointer.spend_grip()
}

fn World.clear_counter(edit self) {
  if @activity.bake() is some(bake) { @shelf.put(bake.loaf) }
  @activity = :resting
  @pointer.leave_pin()
  @pin.end_stroke()
}
