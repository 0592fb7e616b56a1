import ./folds { Fold }
import ./pastry { laminated }

test "sound sheets are judged by how many there are" {
  expect judge(laminated([:letter], 12)) == :heavy
  expect judge(laminated([:book, :letter], 12)) == :coarse
  expect judge(laminated([:letter, :letter, :letter], 12)) == :honeycomb
  expect judge(laminated([:book, :book, :letter], 12)) == :honeycomb
  expect judge(laminated([:half, :letter, :letter, :letter], 12)) == :honeycomb
  expect judge(laminated([:letter, :letter, :letter, :letter], 12)) == :overfolded
}

test "spoiled sheets are blamed on what spoiled them" {
  expect judge(laminated([:letter, :letter, :letter], 3)) == :shattered
  expect judge(laminated([:letter, :letter, :letter], 24)) == :smeared
}

// Every order of folds that makes no more than this many layers.
fn recipes(layers: Int) -> List<List<Fold>> {
  var found: List<List<Fold>> = [[]]
  for fold in Fold.all {
    if fold.panels > layers { continue }
    for rest in recipes(layers / fold.panels) { found.push(rest + [fold]) }
  }

  found
}

test "pliable butter survives every recipe of up to 54 layers" {
  set_time_limit(3m)
  for recipe in recipes(54) {
    var pastry = Pastry(1)
    for fold in recipe { pastry.fold(fold) }
    expect (recipe, judge(pastry)) is (_, :honeycomb | :coarse | :heavy)
    for column in 0..144 { expect pastry.block.layers(column) == pastry.hoped_layers() }
  }
}
