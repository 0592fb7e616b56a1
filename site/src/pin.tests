fn hold(edit pin: Pin, slab: Slab, x: F32, is_pressing: Bool) {
  for _ in 0..60 {
    pin.follow(Hand { at: vec2(x, 0), is_pressing }, slab, 1.0 / 60.0)
  }
}

fn has_gap(pin: Pin, gap: F32) -> Bool { (pin.center.y - radius - gap).abs() < 0.05 }

test "a pin that isn't pressed rides on the slab, and drops to the counter beside it" {
  var pin = Pin(0)
  hold(edit pin, Slab(20), 10, false)
  expect (pin.center.x - 10).abs() < 0.05 and has_gap(pin, 20)
  hold(edit pin, Slab(20), 900, false)
  expect pin.center.x < 50 and has_gap(pin, 0)
}

test "a stroke keeps its depth until the pin turns back, and never goes below the least gap" {
  var pin = Pin(0)
  hold(edit pin, Slab(25), 10, true)
  expect has_gap(pin, 17)
  hold(edit pin, Slab(20), 20, true)
  expect has_gap(pin, 17)
  hold(edit pin, Slab(20), 0, true)
  expect has_gap(pin, 13.6)
  hold(edit pin, Slab(10), 20, true)
  expect has_gap(pin, 9)
}
