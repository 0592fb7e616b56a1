// The buttons under the picture, and their keys.
import test_tabs { BoundingBox, BrowserTab, css, open_tab, wait }
import ./helpers { bake_by_key, chill_by_key, is_within, open_lesson, open_screen, press_briskly }

with test_tabs

test "holding C down leaves the pastry in the fridge" {
  tab = open_tab("/")
  tab.key_down("c")
  tab.key_repeat("c")
  expect tab.is_visible("Take out")
}

test "a button that's disabled doesn't send the baker away" {
  set_time_limit(5m)
  tab = open_lesson()
  expect tab.is_disabled("Book fold")
  tab.press_in("Book fold", "enter")
  expect tab.is_visible(css("#lesson"))
}

test "any button that's disabled leaves the page as it was, and any other takes over" {
  tab = open_tab("/")
  button =
    each("Roll", "Half fold", "Letter fold", "Book fold", "Chill", "Bake", "Go back", "New block")
  (was_disabled, before) = (tab.is_disabled(button), tab.texts(css("footer")))
  tab.press_in(button, "enter")
  expect (tab.texts(css("footer")) == before) == was_disabled
  expect tab.is_visible("Next lesson") == was_disabled
}

// ## Where the buttons are

fn button_boxes(tab: BrowserTab) -> List<BoundingBox> {
  tab.bounding_boxes(css(".controls > button"))
}

// Phones come in many widths, and the wider screens are where the gauges share the buttons' row.
fn button_boxes_on_each_screen(tab: BrowserTab) -> List<List<BoundingBox>> {
  var found = List<List<BoundingBox>>()
  for step in 0..30 {
    (width, height) = (360 + step * 3 + step * step * 3 / 2, if step % 3 == 2 { 1000 } else { 700 })
    tab.resize(width, height)
    window = BoundingBox { x: 0, y: 0, width: F64(width), height: F64(height) }
    boxes = button_boxes(tab)
    expect boxes.all(box => is_within(box, window))
    expect not tab.overflows_horizontally(css(".controls > button"))
    found.push(boxes)
  }

  tab.resize(360, 700)
  found
}

test "no button moves after Go back, Chill, Take out, or a verdict with a turn and a last try" {
  set_time_limit(10m)
  width = each(360, 375, 390, 412, 1100)
  is_touched = width < 1100
  tab = open_screen(width, 700, is_touched: is_touched)
  while tab.is_disabled("Go back") { wait(200ms) }
  expect tab.is_visible("Next lesson")
  noted = button_boxes(tab)
  for button in ["Go back", "Chill", "Take out"] {
    if is_touched { tab.tap(button) } else { tab.click(button) }
    wait(600ms)
    expect button_boxes(tab) == noted
  }

  chill_by_key(tab, 7)
  press_briskly(tab, ["r"])
  tab.press("b")
  tab.press("u")
  chill_by_key(tab, 7)
  press_briskly(tab, ["r"])
  expect bake_by_key(tab).contains("The last rolling did the most harm. Last try: ")
  expect button_boxes(tab) == noted
}

test "on any screen, the buttons are in one place through all that the page can be doing" {
  set_time_limit(15m)
  tab = open_screen(360, 700, is_touched: each(true, false))
  noted = button_boxes_on_each_screen(tab)

  tab.press("c")
  wait(5s)
  expect tab.is_visible("Take out") and tab.is_visible("Watch the baker")
  expect button_boxes_on_each_screen(tab) == noted

  tab.press("n")
  chill_by_key(tab, 8.5)
  press_briskly(tab, ["r"])
  tab.press("b")
  expect tab.is_visible("Butter went in at") and button_boxes_on_each_screen(tab) == noted

  // No advice is much longer than this.
  tab.press("u")
  chill_by_key(tab, 8.5)
  press_briskly(tab, ["r"])
  expect bake_by_key(tab)
    .contains("The last rolling did the most harm. Last try: Cracked in places, ")
  expect button_boxes_on_each_screen(tab) == noted

  press_briskly(tab, ["u", "r"])
  tab.press("2")
  expect tab.is_disabled("Roll") and button_boxes_on_each_screen(tab) == noted
}
