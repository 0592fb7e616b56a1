import ../baker { Baker }
import ../block { distinct_layer_counts }
import ../helpers {
  chill_to, chilled_turns, cracked_at_first, harms, outcome, pass_time, play, serve, shares,
  smeared_at_first, turn,
}
import ../pastry { are_alike }

test "a block has to be rolled out before it's folded" {
  var world = World()
  world.make(:fold(:letter))
  expect world.activity is :resting

  play(edit world, [:roll, :roll, :fold(:letter)])
  expect world.pastry.folds == [:letter] and world.pastry.block.layers(70) == 3
  expect world.pastry.slab.thicknesses.all(thickness => thickness == 22)
}

test "a stroke can be cut short by another move" {
  var world = World()
  world.make(:roll)
  world.make(:chill)
  expect world.activity is :chilling
}

test "in the fridge the pastry cools, and is out of the pin's reach" {
  var world = World()
  world.make(:chill)
  world.point(vec2(0.5, 0.5), true)
  pass_time(edit world, 10)
  expect world.pastry.celsius < 6
    and world.pastry.slab.thicknesses.all(thickness => thickness == 22)
  expect world.allows(:take_out) and not world.allows(:roll)
}

test "a baked pastry can't be rolled, folded, chilled or baked again, and a new block can" {
  var world = World()
  world.make(:bake)
  pass_time(edit world, 9)
  expect world.activity is :served(_)
  expect not [Move.roll, :chill, :take_out, :bake, :fold(:half)].any(move => world.allows(move))
  world.make(:start_over)
  expect world.allows(:roll)
}

// ## Going back

test "going back from a bready loaf shelves it, and a chill then saves the third turn's share" {
  var world = World()
  play(edit world, turn + turn + turn)
  third = copy world
  play(edit world, [:roll])
  serve(edit world)
  play(edit world, [:go_back])
  expect world.shelf.loaves.size == 1 and world.lines() == third.lines()
  expect are_alike(world.pastry, third.pastry) and world.pastry.block.count(:mixed) > 0
  expect butter.temper(world.pastry.celsius) == :soft

  chill_to(edit world, 12)
  play(edit world, [:roll])
  serve(edit world)
  expect shares(world)[3] == shares(third)[2]
  expect outcome(world) == ("Open honeycomb", "Turn 3 did the most harm. Last try: Bready, 56%.")
}

test "picking the first turn gives the block as it came, and not as it had warmed" {
  var world = smeared_at_first()
  serve(edit world)
  play(edit world, [:pick(0)])
  expect world.lines().is_empty() and distinct_layer_counts(world.pastry.block) == Set.of([1])
  expect world.pastry.block.count(:mixed) == 0 and world.pastry.celsius == 12
}

test "picking the turn after a cold fold keeps its cracks, its share and its blame" {
  var world = cracked_at_first()
  first = shares(world)[0]
  serve(edit world)
  play(edit world, [:pick(1)])
  expect distinct_layer_counts(world.pastry.block).has(2) and world.pastry.lost_to_cold > 0
  serve(edit world)
  expect outcome(world).0 == "Cracked in places" and world.blamed() == 0
  expect world.activity is :served(bake) and bake.percent_kept == first
}

test "picking the fold too many gives back a honeycomb" {
  var world = chilled_turns(4)
  serve(edit world)
  expect outcome(world) == ("Overfolded", "Turn 4 did the most harm.")
  play(edit world, [:pick(3)])
  serve(edit world)
  expect outcome(world) == ("Open honeycomb", "Last try: Overfolded.")
  expect world.activity is :served(bake) and bake.percent_kept == 100
}

test "the last try is the latest bake, even one that was cut short, until there's a new block" {
  var world = chilled_turns(2)
  serve(edit world)
  play(edit world, [:go_back, :roll, :go_back])
  serve(edit world)
  expect outcome(world) == ("Heavy", "Last try: Coarse flakes, 100%.")

  play(edit world, [:go_back])
  chill_to(edit world, 3)
  play(edit world, [:roll, :bake])
  share = shares(world)[0] else panic("it's in the oven")
  play(edit world, [:go_back])
  serve(edit world)
  expect outcome(world) == ("Heavy", "Last try: Shattered, {share}%.")
    and world.shelf.loaves.size == 3

  if each(true, false) { world.make(:start_over) } else { _ = Baker.begin(:classic, edit world) }
  serve(edit world)
  expect outcome(world) == ("Heavy", "")
}

test "going back abandons a fold, and then goes on to the new block and no further" {
  var world = World()
  play(edit world, turn)
  first = copy world
  chill_to(edit world, 12)
  play(edit world, [:roll, :roll])
  world.make(:fold(:letter))
  pass_time(edit world, 1)
  play(edit world, [:go_back])
  expect are_alike(world.pastry, first.pastry) and world.lines() == first.lines()
  pass_time(edit world, 3)
  expect distinct_layer_counts(world.pastry.block) == Set.of([3])

  play(edit world, [:go_back])
  expect are_alike(world.pastry, World().pastry) and not world.allows(:go_back)
  expect not [-1, 0, 1].any(at => world.allows(:pick(at)))
}

test "the same moves do the same harm, each time that they're tried" {
  var world = World()
  world.bring_new_block(each(4, 21))
  moves: List<Move> = [:roll, :roll, :roll, :fold(:book)]
  play(edit world, moves + moves)
  first = copy world
  play(edit world, [:roll])
  at = each(0, 1)
  play(edit world, [:pick(at)])
  for _ in at..2 { play(edit world, moves) }
  expect are_alike(world.pastry, first.pastry) and world.lines() == first.lines()
  expect not harms(world).has(:unharmed)
}

// Waits are in steps of a tenth of a second.
type Errand = turn(Fold) | begin(Move, steps: u8) | wait(steps: u8) | pick(u8)

test "whatever was done since, a line keeps its share and gives back the pastry that began it" (
  celsius: u8,
  errands: [Errand; 8],
) {
  set_time_limit(5m)
  var world = World()
  world.bring_new_block(F32(celsius % 26))
  var starts: List<Pastry> = [world.pastry]
  for errand in errands {
    var move: Move? = none, steps = 0
    match errand {
      :turn(fold) => {
        if not world.allows(:roll) { continue }
        while not world.allows(:fold(fold)) { play(edit world, [:roll]) }
        (move, steps) = (Move.fold(fold), 45)
      }
      :begin(chosen, count) => (move, steps) = (chosen, count % 50)
      :wait(count) => steps = count
      :pick(at) => move = :pick(at % 3)
    }

    if move is some(chosen) and world.allows(chosen) {
      picked = match chosen {
        :pick(at) => some(at)
        :go_back => some(world.lines().size - 1)
        else => none
      }

      world.make(chosen)
      if chosen == :start_over { starts = [world.pastry] }
      if picked is some(at) {
        starts.truncate(at + 1)
        expect world.lines().size == at and world.allows(:roll)

        // `starts` saw each fold at the end of its step, by when the slab had been recentered.
        var restored = copy world.pastry
        if at > 0 { restored.recenter(F32(0.1) * 1.5) }
        expect are_alike(restored, starts[at])
      }
    }

    for _ in 0..steps {
      world.step(0.1)
      if world.pastry.folds.size == starts.size { starts.push(world.pastry) }
    }

    expect world.card.turns.map(line => line.share)
      == starts[1..].map(pastry => Baking(pastry).percent_kept)
  }
}
