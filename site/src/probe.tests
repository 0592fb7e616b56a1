import shading { vec2 }
import ./slab { Slab }

test "a probe is put where it's pointed, and not beside the pastry" {
  ribs = outline.of_slab(Slab(8.75))
  probe = Probe.near(vec2(10.5, 2), ribs) else panic("that's inside the pastry")
  expect probe.column == 82 and (probe.place(ribs) - vec2(10.5, 2)).length() < 0.01
  expect Probe.near(vec2(10.5, 40), ribs)?.column == 82
  expect Probe.near(vec2(-73, 2), ribs) is none and Probe.near(vec2(73, 2), ribs) is none
}

test "every column of a dented slab can be pointed at" {
  var slab = Slab()
  for x in -10..25 { _ = slab.press(vec2(F32(x), 20), 11) }
  ribs = outline.of_slab(slab)
  for column in 0..column_count {
    x = (ribs[column].head.x + ribs[column + 1].head.x) / 2
    expect Probe.near(vec2(x, 5), ribs)?.column == column
  }
}
