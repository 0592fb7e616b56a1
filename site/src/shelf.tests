import ./helpers { pass_time }
import ./world { World }

test "the shelf keeps the last three loaves, and no raw block" {
  var world = World()
  world.make(:start_over)
  for baked in 0..5 {
    expect world.shelf.loaves.size == min(baked, 3)
    world.make(:bake)
    pass_time(edit world, 9)
    world.make(:start_over)
  }
}

test "a loaf that's still in the oven goes to the shelf when a new block arrives" {
  var world = World()
  world.make(:bake)
  pass_time(edit world, 7)
  world.make(:start_over)
  expect world.shelf.loaves.size == 1
}
