// On a small screen, all the words can still be read.
import test_tabs { css, open_tab, wait }
import ./helpers {
  advice_on, expect_readable, look, open_kitchen, point, press_briskly, press_keys, unchilled_keys,
  walls_seen,
}

with test_tabs

test "the page fits a phone" {
  tab = open_tab("/")
  tab.resize(each(375, 360), 700)
  expect not tab.overflows_horizontally(css("html"))
  expect tab.bounding_box(css("canvas")).height > 400
}

test "on a phone, the count at the end of a long loaf doesn't run off the page" {
  set_time_limit(5m)
  tab = open_kitchen()
  tab.resize(375, 700)
  press_keys(tab, ["r", "r", "b"])
  point(tab, 85, 74)
  expect not tab.overflows_horizontally(css("html"))
}

test "the whole count stays on a narrow screen, wherever the needle is" {
  set_time_limit(5m)
  tab = open_kitchen()
  tab.resize(360, 700)
  press_keys(tab, ["r", "r"])
  tab.press(each("c", "3", "b"))
  for x in 10..=90 by 5 {
    point(tab, F64(x), 74)
    label = tab.bounding_box(css("#layers"))
    expect label.x > -0.5 and label.x + label.width < 360.5
  }
}

test "on a phone, a verdict of three lines isn't printed over the gauges" {
  set_time_limit(5m)
  tab = open_kitchen()
  tab.resize(320, 700)
  tab.press("c")
  wait(12s)
  press_keys(tab, ["c", "r", "b"])
  wait(6s)

  // A line is 20 pixels high.
  expect advice_on(tab).starts_with("Shattered")
  expect tab.bounding_box(css(".gauges")).y - tab.bounding_box(css("#advice")).y >= 60
}

test "three turns with no chilling are mostly walls, and all that's said of them fits a phone" {
  set_time_limit(10m)
  tab = open_kitchen()
  press_briskly(tab, unchilled_keys)
  tab.press("b")
  wait(9s)
  look(tab)
  expect walls_seen(tab) > 26
  expect tab.texts(css("#chart, #scale span"))
    == ["Layers along the pastry. Red is lost or broken.", "27", "0"]
  expect advice_on(tab).starts_with("Bready, at 2.0× its height. It kept 58% ")

  for (width, height) in [(360, 700), (360, 500), (640, 360)] {
    tab.resize(width, height)
    wait(200ms)
    for x in [19.0, 33.0, 50.0, 81.0] {
      point(tab, x, 74)
      expect tab.texts(css("#layers"))[0].ends_with(" good")
      expect_readable(tab, F64(width))
    }
  }
}

test "on a phone, a scale with a long top stays on the screen" {
  set_time_limit(10m)
  tab = open_kitchen()
  tab.resize(360, 700)
  for _ in 0..7 { press_briskly(tab, ["r", "r", "r", "4"]) }
  press_briskly(tab, ["r", "r", "r"])
  expect tab.texts(css("#scale span")) == ["16,384", "0"]
  expect_readable(tab, 360)
}
