import ./helpers { pass_time, play }
import ./world { World }

test "rolling throws up flour, which settles, and baking gives off steam" {
  var world = World()
  play(edit world, [:roll])
  expect world.dust.motes.count(mote => mote.stuff == :flour) > 50
  pass_time(edit world, 2)
  expect world.dust.motes.is_empty()
  world.make(:bake)
  pass_time(edit world, 4)
  expect world.dust.motes.count(mote => mote.stuff == :steam) > 20
}
