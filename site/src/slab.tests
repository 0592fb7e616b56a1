import shading { vec2 }

test "a press thins the columns under the pin, and pushes both ends outward" {
  var slab = Slab(20)
  (left, right) = (slab.left, slab.right())
  stretches = slab.press(vec2(0, 26), 10)

  expect (slab.thicknesses[72] - 16).abs() < 0.01 and (stretches[72] - 0.25).abs() < 0.01
  expect slab.thicknesses[20] == 20 and stretches[20] == 0
  expect slab.left < left - 1 and slab.right() > right + 1
}

test "a pin that's above the slab changes nothing" {
  var slab = Slab(20)
  expect slab.press(vec2(5, 30.5), 10).all(stretch => stretch == 0)
  expect slab == Slab(20)
}

test "the column at a place is found by the columns' widths" {
  slab = Slab(8.75)
  expect [-500, -71.5, 0.5, 10.5, 500].map(x => slab.column_at(F32(x))) == [0, 0, 72, 82, 143]
}
