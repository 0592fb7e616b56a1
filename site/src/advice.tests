import ./world { pass_time, play }

test "the advice follows a turn, and warns of a long chill" {
  var world = World()
  expect for_world(world).starts_with("Drag the pin")
  play(edit world, [:roll, :roll])
  expect for_world(world).starts_with("It's thin enough")
  world.make(:chill)
  expect for_world(world).starts_with("Let it cool")
  pass_time(edit world, 2)
  expect for_world(world).ends_with("Take it out.")
  pass_time(edit world, 5)
  expect for_world(world).starts_with("It's too cold")
  world.make(:take_out)
  expect for_world(world).contains("will snap")
}

test "butter that's left on the counter gets a warning" {
  var world = World()
  pass_time(edit world, 100)
  expect for_world(world).contains("will smear")
}
