// What the picture shows of the pastry, on the counter, in the fridge and out of the oven.
import test_tabs { BrowserTab, TestColor, css, wait }
import ./helpers {
  advice_on, color, is_butter, is_dough, is_tile, is_wood, look, open_kitchen, open_lesson, point,
  press_keys,
}

with test_tabs

// Counts the separate bands of butter that are drawn above one place on the counter.
fn bands_seen(tab: BrowserTab, x: F64) -> Int {
  var bands = 0, was_butter = false
  for y in 44..78 {
    is_in_band = is_butter(color(tab, x, F64(y)))
    if is_in_band and not was_butter { bands += 1 }
    was_butter = is_in_band
  }

  bands
}

fn is_toasted(color: TestColor) -> Bool { color.r > color.g + 30 and color.b < 90 }

test "the first picture has butter between dough, on a counter, beside a pin" {
  set_time_limit(5m)
  tab = open_kitchen()
  look(tab)
  expect is_tile(color(tab, 50, 40))
  expect is_dough(color(tab, 50, 53)) and is_dough(color(tab, 50, 72))
  expect is_butter(color(tab, 50, 63))
  expect is_wood(color(tab, 15, 54))
}

test "flour hangs in the air behind the pin" {
  set_time_limit(5m)
  tab = open_kitchen()
  tab.click("Roll")
  wait(700ms)
  look(tab)

  // This stretch of the wall is out of the sun, so only flour can make it pale.
  behind_pin = List.filled_by(30, step => color(tab, 28 + F64(step) * 0.25, 54))
  expect behind_pin.any(seen => seen.r > 75 and seen.b > seen.r - 10)
}

test "a letter fold swings a flap up, and leaves three bands of butter" {
  set_time_limit(10m)
  tab = open_kitchen()
  expect tab.is_disabled("Letter fold")
  press_keys(tab, ["r", "r"])
  look(tab)
  expect is_tile(color(tab, 50, 60)) and is_tile(color(tab, 35, 50))

  tab.click("Letter fold")
  wait(300ms)
  look(tab)
  expect [31.0, 33.0, 35.0].any(x => not is_tile(color(tab, x, 50)))

  wait(6s)
  look(tab)
  expect bands_seen(tab, 50) == 3 and tab.texts(css("#layers")) == ["3 layers here"]
}

test "while the flaps lie in a stack, the old count isn't given as the count there" {
  set_time_limit(5m)
  tab = open_kitchen()
  press_keys(tab, ["r", "r"])
  point(tab, 50, 70)
  tab.press("3")
  wait(2500ms)
  look(tab)
  expect bands_seen(tab, 50) == 3 and tab.texts(css("#layers")) == ["1 layer here before folding"]
}

test "the fridge makes the butter brittle, and rolling then opens gaps in it" {
  set_time_limit(10m)
  tab = open_kitchen()
  expect tab.texts(css("#butter .figure")) == ["12.0 °C, pliable"]
  tab.click("Chill")
  wait(12s)
  look(tab)
  expect color(tab, 30, 20).b > color(tab, 30, 20).g + 20
  expect tab.texts(css("#butter .figure")) == ["4.1 °C, brittle"]

  tab.click("Take out")
  press_keys(tab, ["r", "r"])
  look(tab)
  along_sheet = List.filled_by(40, step => color(tab, 20 + F64(step) * 1.5, 71.5))
  expect along_sheet.count(is_butter) > 20 and along_sheet.count(is_dough) > 3
  expect tab.texts(css("#specks dd")) == ["7,776 butter, 23,328 dough", "0 of the butter mixed in"]

  // The count agrees with the picture, and the chart is red under each gap.
  for step, seen in along_sheet[..20] {
    x = 20 + F64(step) * 1.5
    point(tab, x, 71.5)
    bar = color(tab, x, 86)
    if is_butter(seen) {
      good = if bar.r > bar.g * 2 { ", 0 good" } else { "" }
      expect tab.texts(css("#layers")) == ["1 layer here{good}"]
    }

    if is_dough(seen) {
      expect tab.texts(css("#layers")) == ["0 layers here"]
      expect bar.r > bar.g * 2
    }
  }
}

test "smeared butter stays on the scales, but isn't drawn as sheets and doesn't lift the loaf" {
  set_time_limit(10m)
  tab = open_lesson()
  for _ in 0..2 { tab.click("Next lesson") }
  wait(25s)
  look(tab)
  face = List.filled_by(40, step => color(tab, 35 + F64(step) * 0.75, 64 + F64(step % 10)))
  expect 3 < face.count(is_butter) < 13

  wait(10s)
  look(tab)
  expect tab.texts(css("#specks dd"))
    == ["7,776 butter, 23,328 dough", "5,833 of the butter mixed in"]

  // The folds have carried the needle off, so it's brought back to the 85th column.
  for _ in 0..143 { tab.press("right") }
  for _ in 0..59 { tab.press("left") }
  expect tab.texts(css("#layers")) == ["17 layers here before baking, 0 good"]
  expect advice_on(tab).starts_with("Bready, at 1.0× its height.")
  expect is_tile(color(tab, 50, 50)) and not is_tile(color(tab, 50, 70))
}

test "a folded pastry rises in the oven, and comes out with a crust and pockets" {
  set_time_limit(10m)
  tab = open_kitchen()
  press_keys(tab, ["r", "r", "3", "r", "r", "3", "b"])
  look(tab)
  expect color(tab, 15, 30).r > color(tab, 15, 30).b + 20

  wait(7s)
  look(tab)
  expect is_tile(color(tab, 15, 40)) and tab.is_disabled("Roll")
  expect tab.texts(css("#layers")) == ["9 layers here before baking"]

  expect advice_on(tab).starts_with("Coarse flakes, at 1.7× its height.")

  // The raw block reached no higher than 47% of the way down.
  crumb = List.filled_by(24, step => color(tab, 38 + F64(step), 42))
  expect crumb.count(is_toasted) > 4 and crumb.count(seen => seen.b > 140) > 2
  expect not crumb.any(is_tile) and is_toasted(color(tab, 50, 77.4))

  expect is_tile(color(tab, 7, 29))
  tab.click("New block")
  look(tab)
  expect color(tab, 7, 29).r > color(tab, 7, 29).b + 40
}
