// The chart's bars, its scale and its caption.
import test_tabs { BrowserTab, css, wait }
import ./helpers {
  advice_on, bake_by_key, chill_by_key, line_button, look, make_chilled_turns, open_kitchen,
  press_briskly, unchilled_keys, walls_seen,
}

with test_tabs

// The share of the chart that's drawn in gold, at 9 heights in each of 12 bars. The rest has to be
// red.
fn gold_seen(tab: BrowserTab) -> F64 {
  look(tab)
  scale = tab.bounding_box(css("#scale"))
  left = scale.x + scale.width
  width = tab.bounding_box(css("canvas")).width - 2 * left
  var gold = 0
  for across in 0..12 {
    for down in 0..9 {
      (x, y) =
        (left + width * (F64(across) + 0.5) / 12, scale.y + scale.height * (F64(down) + 0.5) / 9)
      seen = tab.color_at(css("canvas"), x, y)
      expect seen.r > 45
      if seen.r < seen.g * 2 { gold += 1 }
    }
  }

  F64(gold) / 108
}

test "the chart speaks of red once a cold fold has cracked the sheets, and not before" {
  set_time_limit(10m)
  tab = open_kitchen()
  press_briskly(tab, ["r", "r"])
  chill_by_key(tab, 3)
  expect tab.texts(css("#chart, #scale span")) == ["Layers along the pastry", "1", "0"]
  press_briskly(tab, ["3"])
  expect tab.texts(css("#chart, #scale span"))
    == ["Layers along the pastry. Red is lost or broken.", "3", "0"]
  expect tab.texts(css("#specks dd")) == ["7,776 butter, 23,328 dough", "0 of the butter mixed in"]
}

test "three chilled turns chart 0 to 27, keep all of their lift, and are mostly pockets" {
  set_time_limit(10m)
  tab = open_kitchen()
  make_chilled_turns(tab, 2)
  press_briskly(tab, ["r", "r", "3", "r"])
  tab.press("b")
  wait(9s)
  look(tab)
  expect tab.texts(css("#chart, #scale span")) == ["Layers along the pastry", "27", "0"]
  expect advice_on(tab).starts_with("Open honeycomb, at 2.6× its height. It kept 100% ")
  expect walls_seen(tab) < 14

  // The scale stands against the bars, and is as high as they are.
  scale = tab.bounding_box(css("#scale"))
  (x, bottom) = (scale.x + scale.width, scale.y + scale.height)
  places = [(x + 3, scale.y - 2), (x + 3, scale.y + 2), (x + 3, bottom - 2), (x + 3, bottom + 2)]
  expect places.map(at => tab.color_at(css("canvas"), at.0, at.1).r > 65)
    == [false, true, true, false]
}

test "the chart is half red before a bready loaf is baked, and gold again after U" {
  set_time_limit(10m)
  tab = open_kitchen()
  expect gold_seen(tab) == 1 and tab.texts(css("#chart")) == ["Layers along the pastry"]
  press_briskly(tab, unchilled_keys)
  expect 0.25 < gold_seen(tab) < 0.6
  expect tab.texts(css("#chart, #scale span"))
    == ["Layers along the pastry. Red is lost or broken.", "27", "0"]

  expect bake_by_key(tab).starts_with("Bready")
  expect 0.25 < gold_seen(tab) < 0.6
  tab.press("u")
  expect gold_seen(tab) > 0.95
}

test "the chart turns red when a fourth letter fold ends, and gold when that turn is picked" {
  set_time_limit(10m)
  tab = open_kitchen()
  make_chilled_turns(tab, 3)
  press_briskly(tab, ["r", "r"])
  tab.press("3")
  wait(1s)
  expect tab.texts(css("#chart, #scale span")) == ["Layers along the pastry", "27", "0"]
  wait(6s)
  expect gold_seen(tab) < 0.01 and tab.texts(css("#scale span")) == ["81", "0"]

  tab.click(line_button(4))
  expect gold_seen(tab) == 1
  expect tab.texts(css("#chart, #scale span")) == ["Layers along the pastry", "27", "0"]
}
