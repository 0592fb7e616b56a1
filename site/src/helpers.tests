// What the tests share for playing a whole World. Those that only need a pastry share the helpers
// at the top of pastry.tests, and those that open the page share page/helpers.tests.
import ./advice
import ./baker { Baker }
import ./folds { Fold }
import ./line { Harm }
import ./readiness
import ./world { Move, World }

// ## Playing

pub const turn: List<Move> = [:roll, :roll, :fold(:letter)]

// Three turns and a last rolling, with no chilling. From a new block, they bake into a bready loaf.
pub const unchilled_recipe: List<Move> = turn + turn + turn + [:roll]

// Makes each move, and waits for a stroke or a fold to finish.
pub fn play(edit world: World, moves: [Move]) {
  for move in moves {
    expect world.allows(move)
    world.make(move)
    while world.activity is :rolling(_) | :folding(_) { world.step(1.0 / 60.0) }
  }
}

pub fn pass_time(edit world: World, seconds: Int) {
  for _ in 0..seconds * 60 { world.step(1.0 / 60.0) }
}

pub fn chill_to(edit world: World, celsius: F32) {
  world.make(:chill)
  while world.pastry.celsius > celsius { world.step(1.0 / 60.0) }
  world.make(:take_out)
}

pub fn warm_to(edit world: World, celsius: F32) {
  while world.pastry.celsius < celsius { world.step(1.0 / 60.0) }
}

// Rolls twice, chills to this temperature, and only then folds.
pub fn play_cold_turn(edit world: World, fold: Fold, celsius: F32) {
  play(edit world, [:roll, :roll])
  chill_to(edit world, celsius)
  play(edit world, [:fold(fold)])
}

// Bakes the pastry, and waits until it's out of the oven.
pub fn serve(edit world: World) {
  play(edit world, [:bake])
  while world.activity is :baking(_) { world.step(0.5) }
}

// Columns count from 0 here, and from 1 in what a visitor is told.
pub fn move_needle(edit world: World, column: Int) {
  while world.probe.column != column {
    world.nudge_probe(if world.probe.column < column { :right } else { :left })
  }
}

// One step of a lesson, as the page takes it.
pub fn step_lesson(edit baker: Baker, edit world: World) {
  baker.step(edit world, 1.0 / 60.0)
  world.step(1.0 / 60.0)
}

// ## Worlds to start from

pub fn world_after(moves: [Move]) -> World {
  var world = World()
  play(edit world, moves)
  world
}

// Makes this many letter turns, and chills after each.
pub fn chilled_turns(count: Int) -> World {
  var world = World()
  for _ in 0..count {
    play(edit world, turn)
    chill_to(edit world, 12)
  }

  world
}

// The first turn is made at 21 °C, and the other three with well chilled butter.
pub fn smeared_at_first() -> World {
  var world = World()
  warm_to(edit world, 21)
  play(edit world, turn)
  for moves in [turn, turn, [:roll, :fold(:half)]] {
    chill_to(edit world, 12)
    play(edit world, moves)
  }

  world
}

// The first fold is made at 3 °C, and the other two with pliable butter.
pub fn cracked_at_first() -> World {
  var world = World()
  play_cold_turn(edit world, :letter, 3)
  warm_to(edit world, 12)
  play(edit world, turn)
  chill_to(edit world, 12)
  play(edit world, turn)
  world
}

// ## Reading a world

pub fn harms(world: World) -> List<Harm> { world.lines().map(line => line.harm()) }

pub fn shares(world: World) -> List<Int?> { world.lines().map(line => line.share) }

// This judges readiness every time, where the page only does when the advice needs it.
pub fn advice_for(world: World) -> Text {
  advice.for_world(world, readiness.is_ready_to_bake(world.pastry))
}

// The verdict's title, and all that the page says after its reason.
pub fn outcome(world: World) -> (Text, Text) {
  :served(bake) = world.activity else panic("it has been served")
  said = advice_for(world)
  (said.cut(',').0, (said.cut_text(bake.verdict.reason).1 else "").trim())
}
