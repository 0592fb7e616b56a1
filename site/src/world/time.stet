// What happens as time passes: the pin rolls, a fold lands, and a loaf bakes.
part of world

pub fn World.step(edit self, seconds: F32) {
  // Once it's in the oven, the loaf, its verdict and the specks that they came from stay as they
  // are.
  claim if old @activity.bake() is some(before) {
    identical(@pastry.block, old @pastry.block)
      and @activity.bake() is some(after)
      and identical(after.loaf, before.loaf)
      and after.verdict == before.verdict
      and after.percent_kept == before.percent_kept
  }

  // No speck moves in the fridge, however long it stays there.
  claim if old @activity is :chilling { identical(@pastry.block, old @pastry.block) }

  // A fold goes by the temperature at which it began, however the pastry warms meanwhile.
  claim if old @activity is :folding(before) and @activity is :folding(after) {
    after.fold == before.fold and identical(after.began_at, before.began_at)
  }

  // The needle keeps its place until a fold ends, and then it's over the speck that it was over.
  claim if old @activity is :folding(folding) and @activity is not :folding(_) {
    @probe.follows(old @probe, old @pastry.block, folding.fold)
  } else {
    identical(@probe, old @probe)
  }

  // It takes going back to strike out a line, or to return mixed butter to a sheet.
  claim @card.turns.size >= old @card.turns.size
  claim tally(@pastry.block.columns, :mixed) >= tally(old @pastry.block.columns, :mixed)

  // It takes a firm grip for the pointer to press anything.
  claim if old @activity is :resting and old @pointer.grip != :firm {
    identical(@pastry.block, old @pastry.block)
      and identical(@pastry.slab.thicknesses, old @pastry.slab.thicknesses)
  }

  @time += seconds
  if not @is_baked() {
    @pastry.rest(if @activity is :chilling { :fridge } else { :kitchen }, seconds)
  }

  @carry_on(seconds)
  if not @activity.is_under_pin() {
    @pin.set_aside(@pastry.slab, -@upright_ribs()[0].foot.x, seconds)
  }

  @pastry.recenter(seconds * 1.5)
  @give_off_steam(seconds)
  @dust.step(seconds)
  @camera.slide_to(@activity.room(), seconds)
  @camera.follow(@ribs(), seconds)
}

fn World.carry_on(edit self, seconds: F32) {
  claim tally(@pastry.block.columns, :mixed) >= tally(old @pastry.block.columns, :mixed)
  claim if old @activity is :folding(before) and @activity is :folding(after) {
    after.fold == before.fold and identical(after.began_at, before.began_at)
  }

  // Without this, `step`'s claim about the needle takes a long search to prove.
  claim if old @activity is :folding(folding) and @activity is not :folding(_) {
    @probe.follows(old @probe, old @pastry.block, folding.fold)
  } else {
    identical(@probe, old @probe)
  }

  match edit @activity {
    :resting => @use_pin(@pointer.hand() else Hand { at: @pin.center }, seconds)
    :rolling(sweep) => {
      if sweep.guide(@pin, @pastry.slab) is some(hand) {
        @use_pin(hand, seconds)
      } else {
        @activity = :resting
      }
    }
    :folding(folding) => {
      folding.step(seconds)
      if folding.is_done() { @finish_fold(folding.fold, folding.began_at) }
    }
    :baking(bake) => {
      bake.step(seconds)
      if bake.is_done() { @activity = :served(bake) }
    }
    :chilling | :served(_) => {}
  }
}

fn World.use_pin(edit self, hand: Hand, seconds: F32) {
  claim tally(@pastry.block.columns, :mixed) >= tally(old @pastry.block.columns, :mixed)
  claim if not hand.is_pressing { identical(@pastry, old @pastry) }

  @pin.follow(hand, @pastry.slab, seconds)
  if not @pin.is_pressing() { return }
  stretch = @card.press(edit @pastry, @pin.center, pin.radius)
  @dust.throw(:flour, @pin.center - vec2(0, pin.radius), stretch * 700)
}

fn World.finish_fold(edit self, fold: Fold, began_at: F32) {
  proved require @activity is :folding(folding) and identical(folding.began_at, began_at)
  claim @card.turns.size == old @card.turns.size + 1 and identical(@card.start().pastry, @pastry)
  claim @activity is :resting

  @card.fold(edit @pastry, fold, began_at, @pin)
  @probe = @probe.after(fold)
  @activity = :resting
  for rib in @ribs() { @dust.throw(:flour, rib.head, 1.5) }
}

fn World.give_off_steam(edit self, seconds: F32) {
  :baking(bake) = @activity else return
  rate = bake.doneness().melted * (1 - bake.doneness().browned) * 0.4
  for rib in bake.ribs() { @dust.throw(:steam, rib.head, rate * seconds) }
}
