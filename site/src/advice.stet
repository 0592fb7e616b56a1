// What the page says of the pastry: its layers, what's happening to it, and what to do about it.
import ./baking { Baking }
import ./block { most_layers }
import ./butter
import ./chart { Chart }
import ./pastry { Pastry }
import ./readiness { enough_layers }
import ./world { World }

// Below this, the advice is to take the pastry out of the fridge. It's a little above the ideal
// temperature, since the butter goes on cooling while that's read.
const cool_enough: F32 = 13.5

// The count is of the pastry as it last lay flat, so the label says if it has changed since. It
// always counts every band that the needle crosses, and adds the height of the gold if that's less.
pub fn layers_here(world: World, chart: Chart) -> Text {
  moment = match world.activity {
    :resting | :rolling(_) | :chilling => ""
    :folding(_) => " before folding"
    :baking(_) | :served(_) => " before baking"
  }

  (layers, gold) = (world.layers_at_probe(), chart.gold[world.probe.column])
  of_them_good = if gold == layers { "" } else { ", {gold} good" }
  "{layers.with_noun("layer", "layers")} here{moment}{of_them_good}"
}

// Whether the advice depends on the pastry's readiness just now. Judging that is slow, so the page
// asks this first. The pin moves no speck of pliable butter, so one judgment lasts a whole rolling.
pub fn needs_readiness(world: World) -> Bool {
  claim if not result { for_world(world, true) == for_world(world, false) }

  world.activity.is_under_pin()
    and butter.temper(world.pastry.celsius) == :pliable
    and world.pastry.hoped_layers() <= most_layers
}

pub fn for_world(world: World, is_ready: Bool) -> Text {
  match world.activity {
    :resting | :rolling(_) => on_counter(world.pastry, is_ready)
    :folding(folding) if world.pastry.hoped_layers() > most_layers / folding.fold.panels =>
      "{folding.fold.label}: there isn't enough butter for so many sheets."
    :folding(folding) if butter.temper(folding.began_at) == :brittle =>
      "{folding.fold.label}: the cold butter may crack where it bends."
    :folding(folding) =>
      "{folding.fold.label}: every sheet of butter becomes {folding.fold.panels}."
    :chilling => in_fridge(butter.temper(world.pastry.celsius), world.pastry.celsius < cool_enough)
    :baking(_) => "The butter melts, and its steam lifts the dough wherever a sheet holds it in."
    :served(bake) => when_served(bake) + blame_in(world) + last_try_in(world)
  }
}

fn when_served(bake: Baking) -> Text {
  var said = "{bake.verdict.title}, at {bake.loaf.growth.to_fixed(1)}× its height. "
  if bake.percent_kept is some(percent) {
    said += "It kept {percent}% of the lift that these folds can give. "
  }

  said + bake.verdict.reason
}

fn blame_in(world: World) -> Text {
  at = world.blamed() else return ""
  name = if at < world.card.turns.size { "Turn {at + 1}" } else { "The last rolling" }
  " {name} did the most harm."
}

fn last_try_in(world: World) -> Text {
  last = world.last_try else return ""
  share = if last.percent_kept is some(percent) { ", {percent}%" } else { "" }
  " Last try: {last.verdict.title}{share}."
}

fn on_counter(pastry: Pastry, is_ready: Bool) -> Text {
  match butter.temper(pastry.celsius) {
    :brittle => "The butter is too cold, and will snap under the pin or in a fold. Let it warm up."
    :soft => "The butter is too warm, and will smear under the pin. Chill it."
    :pliable if pastry.hoped_layers() > most_layers =>
      "That's too many folds, and the sheets have fallen apart. Bake it and see."
    :pliable if is_ready => "That's plenty of layers. It's ready to bake."
    :pliable if pastry.hoped_layers() >= enough_layers =>
      "That's enough folds, but it has lost layers on the way. Bake it and see."
    :pliable if pastry.can_fold(:letter) => "It's thin enough now. Fold it, and then chill it."
    :pliable => "Drag the pin from end to end and back, to roll the block thin."
  }
}

table in_fridge(temper: butter.Temper, is_cool: Bool) -> Str {
  :brittle | _     => "It's too cold now, and the butter is too hard to roll or fold."
  _        | true  => "It's cool, and still bends. Take it out."
  _        | false => "Let it cool to about 12 °C."
}
