import shading { vec2 }
import ./baker { Baker, Lesson }
import ./baking { Baking }
import ./block { distinct_layer_counts }
import ./helpers {
  chill_to, chilled_turns, cracked_at_first, harms, outcome, pass_time, play, serve, shares,
  smeared_at_first, step_lesson, turn, unchilled_recipe, warm_to, world_after,
}
import ./line { Harm }
import ./pastry { are_alike }
import ./world { Move, World }

test "three chilled turns are unharmed, and the last rolling gets its share in the oven" {
  var world = chilled_turns(3)
  expect world.lines().map(line => (line.fold, line.layers))
    == [(some(Fold.letter), 3), (some(Fold.letter), 9), (some(Fold.letter), 27)]
  play(edit world, [:roll])
  expect harms(world) == List.filled(4, Harm.unharmed) and world.lines()[3].fold is none
  expect world.lines().all(line => 10 <= line.coldest < line.warmest <= 18)
  expect shares(world) == [100, 100, 100, none]
  world.make(:bake)
  expect shares(world) == [100, 100, 100, 100]
}

test "with no chilling, the third turn and the last rolling are smeared" {
  world = world_after(unchilled_recipe + [:bake])
  expect harms(world) == [:unharmed, :unharmed, :smeared, :smeared]
  expect world.lines().map(line => line.warmest > 18) == [false, false, true, true]
  expect shares(world) is [some(100), some(100), some(90..=100), some(56)]
}

test "a smeared turn can read 100%, and its loss show in an unharmed one" {
  world = smeared_at_first()
  expect harms(world) == [:smeared, :unharmed, :unharmed, :unharmed]
  expect shares(world) == [100, 91, 94, 37]
}

test "a cold fold cracks its own turn, and no later one" {
  world = cracked_at_first()
  expect harms(world) == [:cracked, :unharmed, :unharmed]
  expect 2.9 < world.lines()[0].coldest <= 3 and world.lines()[1].coldest >= 12
}

test "every line from the first fold past 54 layers is overfolded, and has no share" {
  var world = chilled_turns(5)
  play(edit world, [:roll, :bake])
  expect harms(world) == List.filled(3, Harm.unharmed) + List.filled(3, Harm.overfolded)
  expect shares(world) == [100, 100, 100, none, none, none] and world.lines()[3].layers == 81
}

test "one turn can be both cracked and smeared, in either order" {
  var world = World()
  is_cold_first = each(true, false)
  for is_cold in [is_cold_first, not is_cold_first] {
    if is_cold { chill_to(edit world, 4) } else { warm_to(edit world, 22) }
    play(edit world, [:roll])
    if is_cold == is_cold_first {
      expect harms(world) == [if is_cold { :cracked } else { :smeared }]
    }
  }

  expect harms(world) == [:both]
}

test "waiting, chilling and a pin that stretches nothing don't count" {
  var world = World()
  world.point(vec2(0, 0.5), false)
  pass_time(edit world, 2)
  world.point(vec2(0, 0.5), true)
  pass_time(edit world, 2)
  expect world.pin.is_pressing() and world.lines().is_empty()

  play(edit world, [:roll, :roll])
  rolled = world.lines()[0]
  warm_to(edit world, 22)
  chill_to(edit world, 3)
  warm_to(edit world, 13.5)
  play(edit world, [:fold(:letter)])
  expect world.lines() == [Line { ..rolled, fold: :letter, layers: 3, share: 100 }]
}

test "butter that's too cold or too warm is unharmed until a speck has moved" {
  var pastry = Pastry(1, each(9.5, 18.1))
  var card = Card(pastry, Pin(0))
  for dent in 1..=500 {
    _ = card.press(edit pastry, vec2(F32(dent % 50) - 25, 32 - F32(dent) / 40), 10)
    is_whole = pastry.block == Pastry(1).block
    expect card.lines(none).all(line => line.harm() == :unharmed) == is_whole
    if not is_whole {
      expect dent > 5
      return
    }
  }

  expect false
}

test "a lesson fills the card, and a new block starts an empty one" {
  var world = chilled_turns(1)
  var baker = Baker.begin(Lesson.quick, edit world)
  expect world.lines().is_empty()
  while not world.is_baked() { step_lesson(edit baker, edit world) }

  expect world.lines().map(line => line.fold) == [:book, :letter, none]
  world.make(:start_over)
  expect world.lines().is_empty()
}

// ## Going back

test "going back from a bready loaf shelves it, and a chill then saves the third turn's share" {
  var world = World()
  play(edit world, turn + turn + turn)
  third = copy world
  play(edit world, [:roll])
  serve(edit world)
  play(edit world, [:go_back])
  expect world.shelf.loaves.size == 1 and world.lines() == third.lines()
  expect are_alike(world.pastry, third.pastry) and world.pastry.block.count(:mixed) > 0
  expect butter.temper(world.pastry.celsius) == :soft

  chill_to(edit world, 12)
  play(edit world, [:roll])
  serve(edit world)
  expect shares(world)[3] == shares(third)[2]
  expect outcome(world) == ("Open honeycomb", "Turn 3 did the most harm. Last try: Bready, 56%.")
}

test "picking the first turn gives the block as it came, and not as it had warmed" {
  var world = smeared_at_first()
  serve(edit world)
  play(edit world, [:pick(0)])
  expect world.lines().is_empty() and distinct_layer_counts(world.pastry.block) == Set.of([1])
  expect world.pastry.block.count(:mixed) == 0 and world.pastry.celsius == 12
}

test "picking the turn after a cold fold keeps its cracks, its share and its blame" {
  var world = cracked_at_first()
  first = shares(world)[0]
  serve(edit world)
  play(edit world, [:pick(1)])
  expect distinct_layer_counts(world.pastry.block).has(2) and world.pastry.lost_to_cold > 0
  serve(edit world)
  expect outcome(world).0 == "Cracked in places" and world.blamed() == 0
  expect world.activity is :served(bake) and bake.percent_kept == first
}

test "picking the fold too many gives back a honeycomb" {
  var world = chilled_turns(4)
  serve(edit world)
  expect outcome(world) == ("Overfolded", "Turn 4 did the most harm.")
  play(edit world, [:pick(3)])
  serve(edit world)
  expect outcome(world) == ("Open honeycomb", "Last try: Overfolded.")
  expect world.activity is :served(bake) and bake.percent_kept == 100
}

test "the last try is the latest bake, even one that was cut short, until there's a new block" {
  var world = chilled_turns(2)
  serve(edit world)
  play(edit world, [:go_back, :roll, :go_back])
  serve(edit world)
  expect outcome(world) == ("Heavy", "Last try: Coarse flakes, 100%.")

  play(edit world, [:go_back])
  chill_to(edit world, 3)
  play(edit world, [:roll, :bake])
  share = shares(world)[0] else panic("it's in the oven")
  play(edit world, [:go_back])
  serve(edit world)
  expect outcome(world) == ("Heavy", "Last try: Shattered, {share}%.")
    and world.shelf.loaves.size == 3

  if each(true, false) { world.make(:start_over) } else { _ = Baker.begin(:classic, edit world) }
  serve(edit world)
  expect outcome(world) == ("Heavy", "")
}

test "going back abandons a fold, and then goes on to the new block and no further" {
  var world = World()
  play(edit world, turn)
  first = copy world
  chill_to(edit world, 12)
  play(edit world, [:roll, :roll])
  world.make(:fold(:letter))
  pass_time(edit world, 1)
  play(edit world, [:go_back])
  expect are_alike(world.pastry, first.pastry) and world.lines() == first.lines()
  pass_time(edit world, 3)
  expect distinct_layer_counts(world.pastry.block) == Set.of([3])

  play(edit world, [:go_back])
  expect are_alike(world.pastry, World().pastry) and not world.allows(:go_back)
  expect not [-1, 0, 1].any(at => world.allows(:pick(at)))
}

test "the same moves do the same harm, each time that they're tried" {
  var world = World()
  world.bring_new_block(each(4, 21))
  moves: List<Move> = [:roll, :roll, :roll, :fold(:book)]
  play(edit world, moves + moves)
  first = copy world
  play(edit world, [:roll])
  at = each(0, 1)
  play(edit world, [:pick(at)])
  for _ in at..2 { play(edit world, moves) }
  expect are_alike(world.pastry, first.pastry) and world.lines() == first.lines()
  expect not harms(world).has(:unharmed)
}

// Waits are in steps of a tenth of a second.
type Errand = turn(Fold) | begin(Move, steps: u8) | wait(steps: u8) | pick(u8)

test "whatever was done since, a line keeps its share and gives back the pastry that began it" (
  celsius: u8,
  errands: [Errand; 8],
) {
  set_time_limit(5m)
  var world = World()
  world.bring_new_block(F32(celsius % 26))
  var starts: List<Pastry> = [world.pastry]
  for errand in errands {
    var move: Move? = none, steps = 0
    match errand {
      :turn(fold) => {
        if not world.allows(:roll) { continue }
        while not world.allows(:fold(fold)) { play(edit world, [:roll]) }
        (move, steps) = (Move.fold(fold), 45)
      }
      :begin(chosen, count) => (move, steps) = (chosen, count % 50)
      :wait(count) => steps = count
      :pick(at) => move = :pick(at % 3)
    }

    if move is some(chosen) and world.allows(chosen) {
      picked = match chosen {
        :pick(at) => some(at)
        :go_back => some(world.lines().size - 1)
        else => none
      }

      world.make(chosen)
      if chosen == :start_over { starts = [world.pastry] }
      if picked is some(at) {
        starts.truncate(at + 1)
        expect world.lines().size == at and world.allows(:roll)

        // `starts` saw each fold at the end of its step, by when the slab had been recentered.
        var restored = copy world.pastry
        if at > 0 { restored.recenter(F32(0.1) * 1.5) }
        expect are_alike(restored, starts[at])
      }
    }

    for _ in 0..steps {
      world.step(0.1)
      if world.pastry.folds.size == starts.size { starts.push(world.pastry) }
    }

    expect world.card.turns.map(line => line.share)
      == starts[1..].map(pastry => Baking(pastry).percent_kept)
  }
}
