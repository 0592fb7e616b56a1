import shading { vec2 }
import ./helpers { pass_time, play }
import ./pastry { are_alike }
import ./world { Move, World }

test "the pin only rolls the pastry out while it's pressed" {
  var world = World()
  world.point(vec2(1, 0.5), false)
  pass_time(edit world, 2)
  expect world.pastry.slab.thicknesses.all(thickness => thickness == 22)

  world.point(vec2(0, 0.5), true)
  pass_time(edit world, 2)
  expect world.pastry.slab.thicknesses.all(thickness => 14.9 < thickness < 15.1)
}

test "a pin that's held down doesn't carry its last stroke into a new block" {
  var world = World()
  play(edit world, [:roll, :roll])
  world.point(vec2(0.5, 0.7), true)
  pass_time(edit world, 2)
  world.make(:start_over)
  world.point(vec2(0.5, 0.7), true)
  pass_time(edit world, 1)
  expect 14.9 < (world.pastry.slab.thicknesses.min() else 0) < 15.1
}

test "a pin that's held down does nothing after going back, until it's pressed again" {
  var world = World()
  play(edit world, [:roll])
  world.point(vec2(0.5, 0.7), true)
  pass_time(edit world, 1)
  world.make(each(Move.roll, :fold(:half), :chill, :bake, :take_out))
  play(edit world, [:go_back])
  for x in [F32(0.4), 0.7] {
    world.point(vec2(x, 0.7), true)
    pass_time(edit world, 1)
  }

  expect world.pastry.slab.thicknesses.all(thickness => thickness == 22)
  expect world.pin.center.x == World().pin.center.x

  // Nor does it cut short a stroke that's made by a key.
  world.make(:roll)
  world.point(vec2(0.5, 0.7), true)
  expect world.activity is :rolling(_)

  world.point(vec2(0.5, 0.7), false)
  world.point(vec2(0.5, 0.7), true)
  pass_time(edit world, 1)
  expect world.activity is :resting and world.pin.is_pressing() and world.lines().size == 1
}

test "a press that begins below the counter's top does just what pointing does, wherever it goes" (
  start: (u8, u8),
  whims: [(Move?, u8, u8, u8); 6],
) {
  set_time_limit(5m)
  var pressed = World()
  pressed.bring_new_block(4)
  play(edit pressed, [:roll])
  var pointed = copy pressed
  first = vec2(F32(start.0) / 255, 0.781 + F32(start.1) / 1170)
  pressed.point(first, true)
  pointed.point(first, false)
  for (move, x, y, steps) in whims {
    if move is some(chosen) {
      pressed.make(chosen)
      pointed.make(chosen)
    }

    uv = vec2(F32(x), F32(y)) / 200 - 0.1
    pressed.point(uv, true)
    pointed.point(uv, false)
    for _ in 0..=steps {
      pressed.step(1.0 / 60.0)
      pointed.step(1.0 / 60.0)
    }

    expect are_alike(pressed.pastry, pointed.pastry)
    expect (pressed.probe, pressed.pin) == (pointed.probe, pointed.pin)
    expect pressed.activity == pointed.activity
  }
}
