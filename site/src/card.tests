import shading { vec2 }
import ./baker { Baker, Lesson }
import ./helpers {
  chill_to, chilled_turns, cracked_at_first, harms, pass_time, play, shares, smeared_at_first,
  step_lesson, unchilled_recipe, warm_to, world_after,
}
import ./line { Harm }
import ./world { World }

test "three chilled turns are unharmed, and the last rolling gets its share in the oven" {
  var world = chilled_turns(3)
  expect world.lines().map(line => (line.fold, line.layers))
    == [(some(Fold.letter), 3), (some(Fold.letter), 9), (some(Fold.letter), 27)]
  play(edit world, [:roll])
  expect harms(world) == List.filled(4, Harm.unharmed) and world.lines()[3].fold is none
  expect world.lines().all(line => 10 <= line.coldest < line.warmest <= 18)
  expect shares(world) == [100, 100, 100, none]
  world.make(:bake)
  expect shares(world) == [100, 100, 100, 100]
}

test "with no chilling, the third turn and the last rolling are smeared" {
  world = world_after(unchilled_recipe + [:bake])
  expect harms(world) == [:unharmed, :unharmed, :smeared, :smeared]
  expect world.lines().map(line => line.warmest > 18) == [false, false, true, true]
  expect shares(world) is [some(100), some(100), some(90..=100), some(56)]
}

test "a smeared turn can read 100%, and its loss show in an unharmed one" {
  world = smeared_at_first()
  expect harms(world) == [:smeared, :unharmed, :unharmed, :unharmed]
  expect shares(world) == [100, 91, 94, 37]
}

test "a cold fold cracks its own turn, and no later one" {
  world = cracked_at_first()
  expect harms(world) == [:cracked, :unharmed, :unharmed]
  expect 2.9 < world.lines()[0].coldest <= 3 and world.lines()[1].coldest >= 12
}

test "every line from the first fold past 54 layers is overfolded, and has no share" {
  var world = chilled_turns(5)
  play(edit world, [:roll, :bake])
  expect harms(world) == List.filled(3, Harm.unharmed) + List.filled(3, Harm.overfolded)
  expect shares(world) == [100, 100, 100, none, none, none] and world.lines()[3].layers == 81
}

test "one turn can be both cracked and smeared, in either order" {
  var world = World()
  is_cold_first = each(true, false)
  for is_cold in [is_cold_first, not is_cold_first] {
    if is_cold { chill_to(edit world, 4) } else { warm_to(edit world, 22) }
    play(edit world, [:roll])
    if is_cold == is_cold_first {
      expect harms(world) == [if is_cold { :cracked } else { :smeared }]
    }
  }

  expect harms(world) == [:both]
}

test "waiting, chilling and a pin that stretches nothing don't count" {
  var world = World()
  world.point(vec2(0, 0.5), false)
  pass_time(edit world, 2)
  world.point(vec2(0, 0.5), true)
  pass_time(edit world, 2)
  expect world.pin.is_pressing() and world.lines().is_empty()

  play(edit world, [:roll, :roll])
  rolled = world.lines()[0]
  warm_to(edit world, 22)
  chill_to(edit world, 3)
  warm_to(edit world, 13.5)
  play(edit world, [:fold(:letter)])
  expect world.lines() == [Line { ..rolled, fold: :letter, layers: 3, share: 100 }]
}

test "butter that's too cold or too warm is unharmed until a speck has moved" {
  var pastry = Pastry(1, each(9.5, 18.1))
  var card = Card(pastry, Pin(0))
  for dent in 1..=500 {
    _ = card.press(edit pastry, vec2(F32(dent % 50) - 25, 32 - F32(dent) / 40), 10)
    is_whole = pastry.block == Pastry(1).block
    expect card.lines(none).all(line => line.harm() == :unharmed) == is_whole
    if not is_whole {
      expect dent > 5
      return
    }
  }

  expect false
}

test "a lesson fills the card, and a new block starts an empty one" {
  var world = chilled_turns(1)
  var baker = Baker.begin(Lesson.quick, edit world)
  expect world.lines().is_empty()
  while not world.is_baked() { step_lesson(edit baker, edit world) }

  expect world.lines().map(line => line.fold) == [:book, :letter, none]
  world.make(:start_over)
  expect world.lines().is_empty()
}
