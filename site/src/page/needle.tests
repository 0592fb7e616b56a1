// The needle and the loupe, as the pointer, the keys and a fold move them.
import test_tabs { css, wait }
import ./helpers {
  color, is_butter, is_dough, look, loupe_colors, needle_x, open_kitchen, point, press_keys,
}

with test_tabs

test "the loupe shows the specks under the pointer, and the chart marks their column" {
  set_time_limit(5m)
  tab = open_kitchen()
  point(tab, 40, 63)
  look(tab)
  expect loupe_colors(tab).all(seen => seen.b < 90) and loupe_colors(tab).any(is_butter)
  expect tab.texts(css("#layers")) == ["1 layer here"]
  expect color(tab, 40, 62.7).r < 150  // This is the needle's dot.
  label = tab.bounding_box(css("#layers"))
  expect (label.x + label.width / 2 - 360).abs() < 4
  expect color(tab, 60, 86).r > 90 and color(tab, 85, 86).r < 70

  point(tab, 40, 72)
  look(tab)
  expect loupe_colors(tab).any(is_dough) and not loupe_colors(tab).any(is_butter)

  // Only a bead is this bright, and only the gaps between bonds are this dark.
  expect loupe_colors(tab).any(seen => seen.r > 222)
  expect loupe_colors(tab).any(seen => seen.r < 170)
}

test "the arrow keys move the needle along a cracked sheet, and the loupe up and down" {
  set_time_limit(5m)
  tab = open_kitchen()
  for _ in 0..3 { tab.press("down") }
  look(tab)
  expect loupe_colors(tab).any(is_butter) and not loupe_colors(tab).any(is_dough)
  for _ in 0..6 { tab.press("up") }
  look(tab)
  expect loupe_colors(tab).any(is_dough) and not loupe_colors(tab).any(is_butter)

  tab.press("c")
  wait(12s)
  press_keys(tab, ["c", "r", "r"])
  var labels = Set<Text>()
  tab.key_down("left")
  for _ in 0..20 {
    tab.key_repeat("left")
    labels.add(tab.texts(css("#layers"))[0])
  }

  tab.key_up("left")
  expect labels.has("0 layers here") and labels.has("1 layer here, 0 good")
  expect tab.bounding_box(css("#layers")).x < 400
  for _ in 0..40 { tab.press("right") }
  expect tab.bounding_box(css("#layers")).x > 500
}

test "keys alone reach all 144 columns, on the counter, in the fridge and once it's baked" {
  set_time_limit(5m)
  tab = open_kitchen()
  tab.press(each("n", "c", "b"))
  for _ in 0..90 { tab.press("left") }
  var places = Set<Text?>()
  for _ in 0..150 {
    places.add(tab.attribute(css("#layers"), "style"))
    tab.press("right")
  }

  expect places.size == 144
}

test "the needle rides a letter fold's flap, and stays with its butter where it comes down" {
  set_time_limit(10m)
  tab = open_kitchen()
  press_keys(tab, ["r", "r"])
  for _ in 0..74 { tab.press("left") }
  for _ in 0..3 { tab.press("down") }
  press_keys(tab, ["3"])
  wait(2s)
  look(tab)

  // The block stands in the middle, and the 113th of its 144 columns is 78% of the way along it.
  scale = tab.bounding_box(css("#scale"))
  left = scale.x + scale.width
  expect 111 < (needle_x(tab) - left) / (900 - 2 * left) * 144 < 114
  expect loupe_colors(tab).any(is_butter)
}
