// The card of turns, and going back.
import test_tabs { BoundingBox, BrowserTab, css, role, wait }
import ./helpers {
  bake_by_key, card_lines, chill_by_key, color, expect_readable, is_within, line_button, look,
  open_kitchen, open_lesson, press_briskly, thermometer,
}

with test_tabs

fn after_twelve_turns() -> BrowserTab {
  tab = open_kitchen()
  for _ in 0..12 { press_briskly(tab, ["r", "2"]) }
  tab
}

test "the card shows which line spoiled a loaf, and after U a chill saves it" {
  set_time_limit(10m)
  tab = open_kitchen()
  expect card_lines(tab).is_empty() and tab.is_disabled("Go back")
  press_briskly(tab, ["r", "r", "3", "r", "r", "3", "r", "r", "3"])
  (turns, specks) = (card_lines(tab), tab.texts(css("#specks dd")))
  press_briskly(tab, ["r"])
  expect card_lines(tab).size == 4 and tab.count(css(".share")) == 3

  // In a low window the card has to scroll, to show the mark that its last line gains.
  page = tab.bounding_box(css("main"))
  tab.resize(800, 480)
  expect bake_by_key(tab).ends_with("gives no lift. The last rolling did the most harm.")
  expect is_within(tab.bounding_box(css(".blamed")), tab.bounding_box(css(".turn-card ol")))
  tab.resize(page.width.to_int_clamped(0, 2000), page.height.to_int_clamped(0, 2000))
  expect card_lines(tab) == [
    "1. Letter fold, 3 layers 100% 12.0 to 14.6 °C, unharmed",
    "2. Letter fold, 9 layers 100% 15.0 to 17.5 °C, unharmed",
    "3. Letter fold, 27 layers 97% 17.7 to 20.2 °C, smeared",
    "Last rolling 58% 20.4 to 21.5 °C, smeared Did the most harm",
  ]

  tab.press("u")
  look(tab)
  expect card_lines(tab) == turns and tab.texts(css("#specks dd")) == specks
  expect tab.has_text(css("#butter"), "soft")
  expect color(tab, 7, 29).r > color(tab, 7, 29).b + 40  // This is the loaf on the shelf.

  chill_by_key(tab, 12)
  press_briskly(tab, ["r"])
  said = bake_by_key(tab)
  expect said.contains("It kept 97% ")
    and said.ends_with("Turn 3 did the most harm. Last try: Bready, 58%.")
  expect tab.texts(css(".blamed b")) == ["3. Letter fold"]
}

test "a turn that's rolled cold and then warm has one line, which is cracked and smeared" {
  set_time_limit(15m)
  tab = open_kitchen()
  chill_by_key(tab, 4)
  press_briskly(tab, ["r"])
  while thermometer(tab) < 21 { wait(1s) }
  press_briskly(tab, ["r", "3"])
  [line] = card_lines(tab) else panic("there's one line")
  expect line.starts_with("1. Letter fold, 3 layers") and line.ends_with("cracked and smeared")
}

test "U abandons a fold, and Go back then gives the new block, with every speck on the scales" {
  set_time_limit(10m)
  tab = open_kitchen()
  always(
    () => tab.texts(css("#specks .figure")) == ["7,776 butter, 23,328 dough"],
    () => {
      press_briskly(tab, ["r", "r", "3"])
      first = card_lines(tab)
      chill_by_key(tab, 12)
      press_briskly(tab, ["r", "r"])
      tab.press("3")
      wait(1s)
      tab.press("u")
      wait(3s)
      expect card_lines(tab) == first and first.size == 1
      expect tab.texts(css("#layers")) == ["3 layers here"] and tab.is_disabled("Half fold")

      tab.click("Go back")
      expect tab.texts(css("#layers, #butter .figure")) == ["1 layer here", "12.0 °C, pliable"]
      expect card_lines(tab).is_empty() and tab.is_disabled("Go back")
    },
  )
}

test "picking a line of a lesson sends the baker away, and gives back that lesson's block" {
  set_time_limit(10m)
  tab = open_lesson()
  for _ in 0..2 { tab.click("Next lesson") }
  while tab.count(css(".share")) < 2 { wait(500ms) }
  expect tab.is_visible(css("#lesson")) and tab.count(css(".smeared")) >= 2

  tab.click(css(".turn-card li:first-child button"))
  expect tab.texts(css("#butter .figure")) == ["19.0 °C, soft"]
  wait(2s)
  expect not tab.is_visible(css("#lesson")) and card_lines(tab).is_empty()
  expect tab.texts(css("#specks dd")) == ["7,776 butter, 23,328 dough", "0 of the butter mixed in"]
}

test "a long card scrolls beside the picture, and no held key or double click picks twice" {
  set_time_limit(10m)
  tab = after_twelve_turns()
  (list, picture) = (tab.bounding_box(css(".turn-card ol")), tab.bounding_box(css("canvas")))
  expect (picture.width, picture.height.ceil()) == (900, 480)
  expect list.x >= picture.width and list.y + list.height <= picture.height
  expect is_within(tab.bounding_box(line_button(12)), list)
  expect not is_within(tab.bounding_box(line_button(1)), list)

  tab.double_click(line_button(12))
  expect card_lines(tab).size == 11
  tab.focus("Go back")
  tab.key_down("enter")
  tab.key_repeat("enter")
  tab.key_up("enter")
  tab.key_down("u")
  tab.key_repeat("u")
  tab.key_up("u")
  expect card_lines(tab).size == 9

  tab.press_in(line_button(2), "enter")
  expect card_lines(tab).size == 1 and tab.is_focused(css(".turn-card"))
}

test "at 360 pixels, the verdict on twelve turns can be read, and keys reach and pick each line" {
  set_time_limit(10m)
  tab = after_twelve_turns()
  tab.resize(360, 700)
  window = BoundingBox { x: 0, y: 0, width: 360, height: 700 }
  expect bake_by_key(tab).ends_with("and fell apart. Turn 6 did the most harm.")
  expect is_within(tab.bounding_box(css("#advice")), window)
  expect_readable(tab, 360)

  expect card_lines(tab).is_empty()
  for _ in 0..8 { tab.press("tab") }
  expect tab.is_focused("Card")
  tab.key_down("enter")
  tab.key_repeat("enter")
  tab.key_up("enter")
  wait(500ms)
  expect card_lines(tab).size == 12 and card_lines(tab)[5].ends_with("overfolded Did the most harm")
  list = tab.bounding_box(css("#sheet ol"))
  expect is_within(list, window) and is_within(tab.bounding_box(css("#sheet .blamed")), list)
  expect not tab.overflows_horizontally(css("#sheet ol"))

  for at in 0..12 {
    tab.press("tab")
    button = css("#sheet-{at} button")
    expect tab.is_focused(button) and is_within(tab.bounding_box(button), list)
  }

  // Picking a line closes the card, to show the pastry, and so does U.
  tab.press("enter")
  expect not tab.is_visible(role(:dialog)) and tab.is_focused("Card")
  tab.press("enter")
  expect tab.is_visible(role(:dialog)) and card_lines(tab).size == 11
  tab.press("u")
  expect not tab.is_visible(role(:dialog))

  tab.press("enter")
  tab.resize(900, 600)
  wait(200ms)
  expect not tab.is_visible(role(:dialog)) and card_lines(tab).size == 10
}
