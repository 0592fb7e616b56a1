import ./helpers {
  chill_to, chilled_turns, cracked_at_first, harms, outcome, pass_time, play, serve, shares,
  smeared_at_first, turn, unchilled_recipe, warm_to, world_after,
}
import ./world { World }

// Each line is given as whether it was harmed, and its share.
fn lines_of(turns: [(Bool, Int)]) -> List<Line> {
  turns.map(((is_smeared, share)) => Line {
    layers: 3,
    coldest: 12,
    warmest: 20,
    is_smeared,
    share,
  })
}

fn named(turns: [(Bool, Int)], verdict: Verdict = :smeared_in_places) -> Int? {
  most_harmful(lines_of(turns), verdict, turns.last()?.1)
}

test "an unharmed line's fall is charged to the latest harmed one before it" {
  expect named([(true, 100), (false, 95), (false, 70), (true, 50)]) == 0
  expect named([(true, 90), (true, 89), (false, 79)]) == 1
  expect named([(false, 40), (true, 39)]) == 1
}

test "the earliest wins a tie, even at no loss" {
  expect named([(false, 100), (true, 90), (true, 85), (false, 80)]) == 1
  expect named([(false, 100), (true, 100), (true, 100)]) == 1
}

test "a rise takes nothing off a charge, and the next fall starts from it" {
  expect named([(true, 80), (false, 95), (true, 76)]) == 0
  expect named([(true, 80), (false, 95), (true, 74)]) == 2
}

test "a loaf whose sheets held names none only if it kept 100%" {
  verdict = each(Verdict.honeycomb, :coarse, :heavy)
  expect named([(true, 90), (false, 100)], verdict) is none
  expect named([(true, 100), (false, 99)], verdict) == 0
}

test "a card with no harmed line names none" {
  expect named([]) is none and named([(false, 50)]) is none
}

test "the line that's named is the one that a tally of the falls picks" (
  drawn: [(Bool, Bool, u8); 6],
) {
  verdict = each(Verdict.all.filter(other => other != :overfolded))
  blames_warmth = verdict.title is "Bready" | "Smeared in places"
  var lines = List<Line>(), charges = Map<Int, Int>(), latest: Int? = none, before = 100
  for at, (is_smeared, is_cracked, loss) in drawn {
    share = 100 - Int(loss % 5) * 10
    lines.push(Line { layers: 3, coldest: 5, warmest: 20, is_smeared, is_cracked, share })
    if is_smeared or (is_cracked and not blames_warmth) { latest = at }
    if latest is some(harmed) { charges.get_or_insert(harmed, 0) += max(before - share, 0) }
    before = share
  }

  expect most_harmful(lines, verdict, 70)
    == charges.keys().min_by(at => (-(charges.get(at) else 0), at))
}

test "three chilled turns name none" {
  var world = chilled_turns(3)
  play(edit world, [:roll])
  serve(edit world)
  expect outcome(world) == ("Open honeycomb", "")
}

test "with no chilling the last rolling is named, but not until the loaf is served" {
  var world = world_after(unchilled_recipe + [:bake])
  expect world.blamed() is none
  pass_time(edit world, 9)
  expect outcome(world) == ("Bready", "The last rolling did the most harm.")
}

test "a spoiled first turn is named, however late its loss shows" {
  var smeared = smeared_at_first(), cracked = cracked_at_first()
  serve(edit smeared)
  serve(edit cracked)
  expect outcome(smeared) == ("Bready", "Turn 1 did the most harm.")
  expect outcome(cracked) == ("Cracked in places", "Turn 1 did the most harm.")
}

test "an overfolded loaf names the first fold past 54 layers, whatever else went wrong" {
  var world = smeared_at_first()
  play(edit world, turn + turn + [:roll])
  serve(edit world)
  expect outcome(world) == ("Overfolded", "Turn 5 did the most harm.")
}

// The first turn is warm, the second begins at this temperature, and the third has a cold fold.
fn served_after_warm_and_cold(second_turn: F32) -> World {
  var world = World()
  warm_to(edit world, 22)
  play(edit world, [:roll, :fold(:half)])
  chill_to(edit world, second_turn)
  play(edit world, turn)
  chill_to(edit world, 12)
  play(edit world, [:roll, :roll])
  chill_to(edit world, 7)
  play(edit world, [:fold(:letter)])
  warm_to(edit world, 12)
  play(edit world, turn)
  serve(edit world)
  world
}

test "a bready loaf names a warm turn, and not the cold one that came before its loss showed" {
  world = served_after_warm_and_cold(19)
  expect harms(world) == [:smeared, :smeared, :cracked, :unharmed]
  expect shares(world) == [100, 91, 90, 36]
  expect outcome(world) == ("Bready", "Turn 2 did the most harm.") and world.blamed() == 1
  expect outcome(served_after_warm_and_cold(12)).1 == "Turn 1 did the most harm."
}

test "a loaf that's cracked in places may still name a warm turn" {
  var world = World()
  warm_to(edit world, 14)
  play(edit world, [:roll, :fold(:half)])
  warm_to(edit world, 22)
  play(edit world, turn)
  chill_to(edit world, 9)
  play(edit world, [:roll, :roll, :roll, :fold(:book), :roll])
  serve(edit world)
  expect harms(world) == [:unharmed, :smeared, :cracked, :unharmed]
  expect outcome(world) == ("Cracked in places", "Turn 2 did the most harm.")
}
