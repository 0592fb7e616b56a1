import test_tabs { BoundingBox, BrowserTab, TestColor, css, open_tab, role, wait }
import ./page/helpers {
  advice_on, bake_by_key, card_lines, chill_by_key, color, expect_readable, is_butter, is_dough,
  is_tile, is_within, is_wood, line_button, look, loupe_colors, make_chilled_turns, needle_x,
  open_kitchen, open_lesson, open_screen, point, press_briskly, press_keys, unchilled_keys,
  walls_seen,
}

with test_tabs

test "the first picture has butter between dough, on a counter, beside a pin" {
  set_time_limit(5m)
  tab = open_kitchen()
  look(tab)
  expect is_tile(color(tab, 50, 40))
  expect is_dough(color(tab, 50, 53)) and is_dough(color(tab, 50, 72))
  expect is_butter(color(tab, 50, 63))
  expect is_wood(color(tab, 15, 54))
}

test "the loupe shows the specks under the pointer, and the chart marks their column" {
  set_time_limit(5m)
  tab = open_kitchen()
  point(tab, 40, 63)
  look(tab)
  expect loupe_colors(tab).all(seen => seen.b < 90) and loupe_colors(tab).any(is_butter)
  expect tab.texts(css("#layers")) == ["1 layer here"]
  expect color(tab, 40, 62.7).r < 150  // This is the needle's dot.
  label = tab.bounding_box(css("#layers"))
  expect (label.x + label.width / 2 - 360).abs() < 4
  expect color(tab, 60, 86).r > 90 and color(tab, 85, 86).r < 70

  point(tab, 40, 72)
  look(tab)
  expect loupe_colors(tab).any(is_dough) and not loupe_colors(tab).any(is_butter)

  // Only a bead is this bright, and only the gaps between bonds are this dark.
  expect loupe_colors(tab).any(seen => seen.r > 222)
  expect loupe_colors(tab).any(seen => seen.r < 170)
}

test "a letter fold swings a flap up, and leaves three bands of butter" {
  set_time_limit(10m)
  tab = open_kitchen()
  expect tab.is_disabled("Letter fold")
  press_keys(tab, ["r", "r"])
  look(tab)
  expect is_tile(color(tab, 50, 60)) and is_tile(color(tab, 35, 50))

  tab.click("Letter fold")
  wait(300ms)
  look(tab)
  expect [31.0, 33.0, 35.0].any(x => not is_tile(color(tab, x, 50)))

  wait(6s)
  look(tab)
  expect bands_seen(tab, 50) == 3 and tab.texts(css("#layers")) == ["3 layers here"]
}

test "while the flaps lie in a stack, the old count isn't given as the count there" {
  set_time_limit(5m)
  tab = open_kitchen()
  press_keys(tab, ["r", "r"])
  point(tab, 50, 70)
  tab.press("3")
  wait(2500ms)
  look(tab)
  expect bands_seen(tab, 50) == 3 and tab.texts(css("#layers")) == ["1 layer here before folding"]
}

// Counts the separate bands of butter that are drawn above one place on the counter.
fn bands_seen(tab: BrowserTab, x: F64) -> Int {
  var bands = 0, was_butter = false
  for y in 44..78 {
    is_in_band = is_butter(color(tab, x, F64(y)))
    if is_in_band and not was_butter { bands += 1 }
    was_butter = is_in_band
  }

  bands
}

test "the fridge makes the butter brittle, and rolling then opens gaps in it" {
  set_time_limit(10m)
  tab = open_kitchen()
  expect tab.texts(css("#butter .figure")) == ["12.0 °C, pliable"]
  tab.click("Chill")
  wait(12s)
  look(tab)
  expect color(tab, 30, 20).b > color(tab, 30, 20).g + 20
  expect tab.texts(css("#butter .figure")) == ["4.1 °C, brittle"]

  tab.click("Take out")
  press_keys(tab, ["r", "r"])
  look(tab)
  along_sheet = List.filled_by(40, step => color(tab, 20 + F64(step) * 1.5, 71.5))
  expect along_sheet.count(is_butter) > 20 and along_sheet.count(is_dough) > 3
  expect tab.texts(css("#specks dd")) == ["7,776 butter, 23,328 dough", "0 of the butter mixed in"]

  // The count agrees with the picture, and the chart is red under each gap.
  for step, seen in along_sheet[..20] {
    x = 20 + F64(step) * 1.5
    point(tab, x, 71.5)
    bar = color(tab, x, 86)
    if is_butter(seen) {
      good = if bar.r > bar.g * 2 { ", 0 good" } else { "" }
      expect tab.texts(css("#layers")) == ["1 layer here{good}"]
    }

    if is_dough(seen) {
      expect tab.texts(css("#layers")) == ["0 layers here"]
      expect bar.r > bar.g * 2
    }
  }
}

test "smeared butter stays on the scales, but isn't drawn as sheets and doesn't lift the loaf" {
  set_time_limit(10m)
  tab = open_lesson()
  for _ in 0..2 { tab.click("Next lesson") }
  wait(25s)
  look(tab)
  face = List.filled_by(40, step => color(tab, 35 + F64(step) * 0.75, 64 + F64(step % 10)))
  expect 3 < face.count(is_butter) < 13

  wait(10s)
  look(tab)
  expect tab.texts(css("#specks dd"))
    == ["7,776 butter, 23,328 dough", "5,833 of the butter mixed in"]

  // The folds have carried the needle off, so it's brought back to the 85th column.
  for _ in 0..143 { tab.press("right") }
  for _ in 0..59 { tab.press("left") }
  expect tab.texts(css("#layers")) == ["17 layers here before baking, 0 good"]
  expect advice_on(tab).starts_with("Bready, at 1.0× its height.")
  expect is_tile(color(tab, 50, 50)) and not is_tile(color(tab, 50, 70))
}

test "a folded pastry rises in the oven, and comes out with a crust and pockets" {
  set_time_limit(10m)
  tab = open_kitchen()
  press_keys(tab, ["r", "r", "3", "r", "r", "3", "b"])
  look(tab)
  expect color(tab, 15, 30).r > color(tab, 15, 30).b + 20

  wait(7s)
  look(tab)
  expect is_tile(color(tab, 15, 40)) and tab.is_disabled("Roll")
  expect tab.texts(css("#layers")) == ["9 layers here before baking"]

  expect advice_on(tab).starts_with("Coarse flakes, at 1.7× its height.")

  // The raw block reached no higher than 47% of the way down.
  crumb = List.filled_by(24, step => color(tab, 38 + F64(step), 42))
  expect crumb.count(is_toasted) > 4 and crumb.count(seen => seen.b > 140) > 2
  expect not crumb.any(is_tile) and is_toasted(color(tab, 50, 77.4))

  expect is_tile(color(tab, 7, 29))
  tab.click("New block")
  look(tab)
  expect color(tab, 7, 29).r > color(tab, 7, 29).b + 40
}

fn is_toasted(color: TestColor) -> Bool { color.r > color.g + 30 and color.b < 90 }

test "the baker works until a visitor grabs the pin, which then dents the pastry" {
  set_time_limit(5m)
  tab = open_lesson()
  expect tab.has_text(css("#lesson"), "three letter folds, with a short chill after each")
  wait(9s)
  expect tab.texts(css("#layers")) == ["3 layers here"]

  tab.click("Next lesson")
  expect tab.texts(css("#butter .figure")) == ["4.0 °C, brittle"]
  point(tab, 50, 30)
  tab.pointer_down()
  tab.pointer_up()
  wait(3s)
  expect not tab.is_visible(css("#lesson")) and tab.is_visible("Watch the baker")
  look(tab)
  expect is_dough(color(tab, 50, 54))

  tab.pointer_down()
  wait(1s)
  look(tab)
  expect is_wood(color(tab, 50, 54))
}

test "the arrow keys move the needle along a cracked sheet, and the loupe up and down" {
  set_time_limit(5m)
  tab = open_kitchen()
  for _ in 0..3 { tab.press("down") }
  look(tab)
  expect loupe_colors(tab).any(is_butter) and not loupe_colors(tab).any(is_dough)
  for _ in 0..6 { tab.press("up") }
  look(tab)
  expect loupe_colors(tab).any(is_dough) and not loupe_colors(tab).any(is_butter)

  tab.press("c")
  wait(12s)
  press_keys(tab, ["c", "r", "r"])
  var labels = Set<Text>()
  tab.key_down("left")
  for _ in 0..20 {
    tab.key_repeat("left")
    labels.add(tab.texts(css("#layers"))[0])
  }

  tab.key_up("left")
  expect labels.has("0 layers here") and labels.has("1 layer here, 0 good")
  expect tab.bounding_box(css("#layers")).x < 400
  for _ in 0..40 { tab.press("right") }
  expect tab.bounding_box(css("#layers")).x > 500
}

test "keys alone reach all 144 columns, on the counter, in the fridge and once it's baked" {
  set_time_limit(5m)
  tab = open_kitchen()
  tab.press(each("n", "c", "b"))
  for _ in 0..90 { tab.press("left") }
  var places = Set<Text?>()
  for _ in 0..150 {
    places.add(tab.attribute(css("#layers"), "style"))
    tab.press("right")
  }

  expect places.size == 144
}

test "a second finger that brushes the picture doesn't lift the pin" {
  set_time_limit(5m)
  tab = open_kitchen()
  tab.finger_down(css("canvas"), 200, 300)
  tab.finger_down(css("canvas"), 210, 300, finger: 2)
  tab.finger_up(finger: 2)
  tab.finger_move(css("canvas"), 890, 300)
  wait(3s)
  expect not tab.is_disabled("Half fold")
}

test "wherever a second finger goes, the first one's drag is one whole stroke" {
  set_time_limit(5m)
  tab = open_kitchen()
  tab.finger_down(css("canvas"), 150, 300)
  tab.finger_move(css("canvas"), 890, 300)
  wait(each(200ms, 2s))
  tab.finger_down(css("canvas"), 20, 300, finger: 2)
  tab.finger_move(css("canvas"), 10, 300, finger: 2)
  if each(false, true) { tab.finger_up(finger: 2) }
  wait(3s)
  expect not tab.is_disabled("Half fold") and tab.is_disabled("Letter fold")

  // Once the first has let go, another can take the pin.
  tab.finger_up()
  tab.finger_down(css("canvas"), 5, 300, finger: 3)
  wait(3s)
  expect not tab.is_disabled("Letter fold")
}

test "after U, a finger that's still down rolls nothing, and a new press does" {
  set_time_limit(5m)
  tab = open_kitchen()
  tab.finger_down(css("canvas"), 450, 300)
  wait(1s)
  tab.press("u")
  tab.finger_move(css("canvas"), 600, 300)
  wait(1s)
  expect tab.is_disabled("Go back")

  tab.finger_up()
  tab.finger_down(css("canvas"), 450, 300)
  wait(1s)
  expect not tab.is_disabled("Go back")
}

test "holding C down leaves the pastry in the fridge" {
  tab = open_tab("/")
  tab.key_down("c")
  tab.key_repeat("c")
  expect tab.is_visible("Take out")
}

test "a button that's disabled doesn't send the baker away" {
  set_time_limit(5m)
  tab = open_lesson()
  expect tab.is_disabled("Book fold")
  tab.press_in("Book fold", "enter")
  expect tab.is_visible(css("#lesson"))
}

test "any button that's disabled leaves the page as it was, and any other takes over" {
  tab = open_tab("/")
  button =
    each("Roll", "Half fold", "Letter fold", "Book fold", "Chill", "Bake", "Go back", "New block")
  (was_disabled, before) = (tab.is_disabled(button), tab.texts(css("footer")))
  tab.press_in(button, "enter")
  expect (tab.texts(css("footer")) == before) == was_disabled
  expect tab.is_visible("Next lesson") == was_disabled
}

test "flour hangs in the air behind the pin" {
  set_time_limit(5m)
  tab = open_kitchen()
  tab.click("Roll")
  wait(700ms)
  look(tab)

  // This stretch of the wall is out of the sun, so only flour can make it pale.
  behind_pin = List.filled_by(30, step => color(tab, 28 + F64(step) * 0.25, 54))
  expect behind_pin.any(seen => seen.r > 75 and seen.b > seen.r - 10)
}

test "a pastry outlasts the loss of the GPU" {
  set_time_limit(5m)
  tab = open_kitchen()
  press_keys(tab, ["r", "2"])
  tab.lose_gpu(missing_for: 1s)
  wait(5s)
  look(tab)
  expect tab.texts(css("#layers")) == ["2 layers here"] and is_butter(color(tab, 50, 70.5))
}

test "the page fits a phone" {
  tab = open_tab("/")
  tab.resize(each(375, 360), 700)
  expect not tab.overflows_horizontally(css("html"))
  expect tab.bounding_box(css("canvas")).height > 400
}

test "on a phone, the count at the end of a long loaf doesn't run off the page" {
  set_time_limit(5m)
  tab = open_kitchen()
  tab.resize(375, 700)
  press_keys(tab, ["r", "r", "b"])
  point(tab, 85, 74)
  expect not tab.overflows_horizontally(css("html"))
}

test "the whole count stays on a narrow screen, wherever the needle is" {
  set_time_limit(5m)
  tab = open_kitchen()
  tab.resize(360, 700)
  press_keys(tab, ["r", "r"])
  tab.press(each("c", "3", "b"))
  for x in 10..=90 by 5 {
    point(tab, F64(x), 74)
    label = tab.bounding_box(css("#layers"))
    expect label.x > -0.5 and label.x + label.width < 360.5
  }
}

test "on a phone, a verdict of three lines isn't printed over the gauges" {
  set_time_limit(5m)
  tab = open_kitchen()
  tab.resize(320, 700)
  tab.press("c")
  wait(12s)
  press_keys(tab, ["c", "r", "b"])
  wait(6s)

  // A line is 20 pixels high.
  expect advice_on(tab).starts_with("Shattered")
  expect tab.bounding_box(css(".gauges")).y - tab.bounding_box(css("#advice")).y >= 60
}

test "the chart speaks of red once a cold fold has cracked the sheets, and not before" {
  set_time_limit(10m)
  tab = open_kitchen()
  press_briskly(tab, ["r", "r"])
  chill_by_key(tab, 3)
  expect tab.texts(css("#chart, #scale span")) == ["Layers along the pastry", "1", "0"]
  press_briskly(tab, ["3"])
  expect tab.texts(css("#chart, #scale span"))
    == ["Layers along the pastry. Red is lost or broken.", "3", "0"]
  expect tab.texts(css("#specks dd")) == ["7,776 butter, 23,328 dough", "0 of the butter mixed in"]
}

test "three chilled turns chart 0 to 27, keep all of their lift, and are mostly pockets" {
  set_time_limit(10m)
  tab = open_kitchen()
  make_chilled_turns(tab, 2)
  press_briskly(tab, ["r", "r", "3", "r"])
  tab.press("b")
  wait(9s)
  look(tab)
  expect tab.texts(css("#chart, #scale span")) == ["Layers along the pastry", "27", "0"]
  expect advice_on(tab).starts_with("Open honeycomb, at 2.6× its height. It kept 100% ")
  expect walls_seen(tab) < 14

  // The scale stands against the bars, and is as high as they are.
  scale = tab.bounding_box(css("#scale"))
  (x, bottom) = (scale.x + scale.width, scale.y + scale.height)
  places = [(x + 3, scale.y - 2), (x + 3, scale.y + 2), (x + 3, bottom - 2), (x + 3, bottom + 2)]
  expect places.map(at => tab.color_at(css("canvas"), at.0, at.1).r > 65)
    == [false, true, true, false]
}

test "three turns with no chilling are mostly walls, and all that's said of them fits a phone" {
  set_time_limit(10m)
  tab = open_kitchen()
  press_briskly(tab, unchilled_keys)
  tab.press("b")
  wait(9s)
  look(tab)
  expect walls_seen(tab) > 26
  expect tab.texts(css("#chart, #scale span"))
    == ["Layers along the pastry. Red is lost or broken.", "27", "0"]
  expect advice_on(tab).starts_with("Bready, at 2.0× its height. It kept 58% ")

  for (width, height) in [(360, 700), (360, 500), (640, 360)] {
    tab.resize(width, height)
    wait(200ms)
    for x in [19.0, 33.0, 50.0, 81.0] {
      point(tab, x, 74)
      expect tab.texts(css("#layers"))[0].ends_with(" good")
      expect_readable(tab, F64(width))
    }
  }
}

test "on a phone, a scale with a long top stays on the screen" {
  set_time_limit(10m)
  tab = open_kitchen()
  tab.resize(360, 700)
  for _ in 0..7 { press_briskly(tab, ["r", "r", "r", "4"]) }
  press_briskly(tab, ["r", "r", "r"])
  expect tab.texts(css("#scale span")) == ["16,384", "0"]
  expect_readable(tab, 360)
}

// The share of the chart that's drawn in gold, at 9 heights in each of 12 bars. The rest has to be
// red.
fn gold_seen(tab: BrowserTab) -> F64 {
  look(tab)
  scale = tab.bounding_box(css("#scale"))
  left = scale.x + scale.width
  width = tab.bounding_box(css("canvas")).width - 2 * left
  var gold = 0
  for across in 0..12 {
    for down in 0..9 {
      (x, y) =
        (left + width * (F64(across) + 0.5) / 12, scale.y + scale.height * (F64(down) + 0.5) / 9)
      seen = tab.color_at(css("canvas"), x, y)
      expect seen.r > 45
      if seen.r < seen.g * 2 { gold += 1 }
    }
  }

  F64(gold) / 108
}

test "the chart is half red before a bready loaf is baked, and gold again after U" {
  set_time_limit(10m)
  tab = open_kitchen()
  expect gold_seen(tab) == 1 and tab.texts(css("#chart")) == ["Layers along the pastry"]
  press_briskly(tab, unchilled_keys)
  expect 0.25 < gold_seen(tab) < 0.6
  expect tab.texts(css("#chart, #scale span"))
    == ["Layers along the pastry. Red is lost or broken.", "27", "0"]

  expect bake_by_key(tab).starts_with("Bready")
  expect 0.25 < gold_seen(tab) < 0.6
  tab.press("u")
  expect gold_seen(tab) > 0.95
}

test "the chart turns red when a fourth letter fold ends, and gold when that turn is picked" {
  set_time_limit(10m)
  tab = open_kitchen()
  make_chilled_turns(tab, 3)
  press_briskly(tab, ["r", "r"])
  tab.press("3")
  wait(1s)
  expect tab.texts(css("#chart, #scale span")) == ["Layers along the pastry", "27", "0"]
  wait(6s)
  expect gold_seen(tab) < 0.01 and tab.texts(css("#scale span")) == ["81", "0"]

  tab.click(line_button(4))
  expect gold_seen(tab) == 1
  expect tab.texts(css("#chart, #scale span")) == ["Layers along the pastry", "27", "0"]
}

test "the advice stops calling a pastry ready once it's smeared, and starts again after U" {
  set_time_limit(10m)
  tab = open_kitchen()
  make_chilled_turns(tab, 3)
  ready = "That's plenty of layers. It's ready to bake."
  expect tab.is_visible(ready)
  press_briskly(tab, ["r", "2"])
  expect tab.is_visible(ready)

  // It's the pin that does this harm, so no fold tells the page to look again.
  while not tab.has_text(css("#butter"), "soft") { wait(1s) }
  wait(8s)
  press_briskly(tab, ["r"])
  chill_by_key(tab, 12)
  expect tab.is_visible("That's enough folds, but it has lost layers on the way. Bake it and see.")
  tab.press("u")
  expect tab.is_visible(ready)
}

// ## The card of turns

test "the card shows which line spoiled a loaf, and after U a chill saves it" {
  set_time_limit(10m)
  tab = open_kitchen()
  expect card_lines(tab).is_empty() and tab.is_disabled("Go back")
  press_briskly(tab, ["r", "r", "3", "r", "r", "3", "r", "r", "3"])
  (turns, specks) = (card_lines(tab), tab.texts(css("#specks dd")))
  press_briskly(tab, ["r"])
  expect card_lines(tab).size == 4 and tab.count(css(".share")) == 3

  // In a low window the card has to scroll, to show the mark that its last line gains.
  page = tab.bounding_box(css("main"))
  tab.resize(800, 480)
  expect bake_by_key(tab).ends_with("gives no lift. The last rolling did the most harm.")
  expect is_within(tab.bounding_box(css(".blamed")), tab.bounding_box(css(".turn-card ol")))
  tab.resize(page.width.to_int_clamped(0, 2000), page.height.to_int_clamped(0, 2000))
  expect card_lines(tab) == [
    "1. Letter fold, 3 layers 100% 12.0 to 14.6 °C, unharmed",
    "2. Letter fold, 9 layers 100% 15.0 to 17.5 °C, unharmed",
    "3. Letter fold, 27 layers 97% 17.7 to 20.2 °C, smeared",
    "Last rolling 58% 20.4 to 21.5 °C, smeared Did the most harm",
  ]

  tab.press("u")
  look(tab)
  expect card_lines(tab) == turns and tab.texts(css("#specks dd")) == specks
  expect tab.has_text(css("#butter"), "soft")
  expect color(tab, 7, 29).r > color(tab, 7, 29).b + 40  // This is the loaf on the shelf.

  chill_by_key(tab, 12)
  press_briskly(tab, ["r"])
  said = bake_by_key(tab)
  expect said.contains("It kept 97% ")
    and said.ends_with("Turn 3 did the most harm. Last try: Bready, 58%.")
  expect tab.texts(css(".blamed b")) == ["3. Letter fold"]
}

test "U abandons a fold, and Go back then gives the new block, with every speck on the scales" {
  set_time_limit(10m)
  tab = open_kitchen()
  always(
    () => tab.texts(css("#specks .figure")) == ["7,776 butter, 23,328 dough"],
    () => {
      press_briskly(tab, ["r", "r", "3"])
      first = card_lines(tab)
      chill_by_key(tab, 12)
      press_briskly(tab, ["r", "r"])
      tab.press("3")
      wait(1s)
      tab.press("u")
      wait(3s)
      expect card_lines(tab) == first and first.size == 1
      expect tab.texts(css("#layers")) == ["3 layers here"] and tab.is_disabled("Half fold")

      tab.click("Go back")
      expect tab.texts(css("#layers, #butter .figure")) == ["1 layer here", "12.0 °C, pliable"]
      expect card_lines(tab).is_empty() and tab.is_disabled("Go back")
    },
  )
}

test "picking a line of a lesson sends the baker away, and gives back that lesson's block" {
  set_time_limit(10m)
  tab = open_lesson()
  for _ in 0..2 { tab.click("Next lesson") }
  while tab.count(css(".share")) < 2 { wait(500ms) }
  expect tab.is_visible(css("#lesson")) and tab.count(css(".smeared")) >= 2

  tab.click(css(".turn-card li:first-child button"))
  expect tab.texts(css("#butter .figure")) == ["19.0 °C, soft"]
  wait(2s)
  expect not tab.is_visible(css("#lesson")) and card_lines(tab).is_empty()
  expect tab.texts(css("#specks dd")) == ["7,776 butter, 23,328 dough", "0 of the butter mixed in"]
}

fn after_twelve_turns() -> BrowserTab {
  tab = open_kitchen()
  for _ in 0..12 { press_briskly(tab, ["r", "2"]) }
  tab
}

test "a long card scrolls beside the picture, and no held key or double click picks twice" {
  set_time_limit(10m)
  tab = after_twelve_turns()
  (list, picture) = (tab.bounding_box(css(".turn-card ol")), tab.bounding_box(css("canvas")))
  expect (picture.width, picture.height.ceil()) == (900, 480)
  expect list.x >= picture.width and list.y + list.height <= picture.height
  expect is_within(tab.bounding_box(line_button(12)), list)
  expect not is_within(tab.bounding_box(line_button(1)), list)

  tab.double_click(line_button(12))
  expect card_lines(tab).size == 11
  tab.focus("Go back")
  tab.key_down("enter")
  tab.key_repeat("enter")
  tab.key_up("enter")
  tab.key_down("u")
  tab.key_repeat("u")
  tab.key_up("u")
  expect card_lines(tab).size == 9

  tab.press_in(line_button(2), "enter")
  expect card_lines(tab).size == 1 and tab.is_focused(css(".turn-card"))
}

test "at 360 pixels, the verdict on twelve turns can be read, and keys reach and pick each line" {
  set_time_limit(10m)
  tab = after_twelve_turns()
  tab.resize(360, 700)
  window = BoundingBox { x: 0, y: 0, width: 360, height: 700 }
  expect bake_by_key(tab).ends_with("and fell apart. Turn 6 did the most harm.")
  expect is_within(tab.bounding_box(css("#advice")), window)
  expect_readable(tab, 360)

  expect card_lines(tab).is_empty()
  for _ in 0..8 { tab.press("tab") }
  expect tab.is_focused("Card")
  tab.key_down("enter")
  tab.key_repeat("enter")
  tab.key_up("enter")
  wait(500ms)
  expect card_lines(tab).size == 12 and card_lines(tab)[5].ends_with("overfolded Did the most harm")
  list = tab.bounding_box(css("#sheet ol"))
  expect is_within(list, window) and is_within(tab.bounding_box(css("#sheet .blamed")), list)
  expect not tab.overflows_horizontally(css("#sheet ol"))

  for at in 0..12 {
    tab.press("tab")
    button = css("#sheet-{at} button")
    expect tab.is_focused(button) and is_within(tab.bounding_box(button), list)
  }

  // Picking a line closes the card, to show the pastry, and so does U.
  tab.press("enter")
  expect not tab.is_visible(role(:dialog)) and tab.is_focused("Card")
  tab.press("enter")
  expect tab.is_visible(role(:dialog)) and card_lines(tab).size == 11
  tab.press("u")
  expect not tab.is_visible(role(:dialog))

  tab.press("enter")
  tab.resize(900, 600)
  wait(200ms)
  expect not tab.is_visible(role(:dialog)) and card_lines(tab).size == 10
}

test "a browser that has no GPU is told so" {
  expect open_tab("/").is_visible("This page needs a browser that has WebGPU.")
}

// ## Reading the chart

test "a finger that reads the chart moves the needle, and leaves a cold pastry as it was" {
  set_time_limit(10m)
  tab = open_screen(360, 700, is_touched: true)
  tab.press("n")
  press_briskly(tab, ["r", "r"])
  chill_by_key(tab, 3)
  press_briskly(tab, ["2"])
  wait(2s)
  (picture, scale) = (css("canvas"), tab.bounding_box(css("#scale")))
  (chart, pastry) = (scale.y + scale.height / 2, tab.bounding_box(picture).height * 0.7)

  // The first slide stays on the chart, and the second goes up onto the pastry.
  for y in [chart, pastry] {
    tab.finger_down(picture, 80, chart)
    for x in [90.0, 180.0, 270.0] {
      tab.finger_move(picture, x, y)
      wait(500ms)
      expect (needle_x(tab) - x).abs() < 2
    }

    tab.finger_up()
  }

  for x in [130.0, 230.0] {
    tab.finger_down(picture, x, chart)
    wait(300ms)
    tab.finger_up()
    expect (needle_x(tab) - x).abs() < 2
  }

  expect (tab.bounding_box(css("#scale")).x - scale.x).abs() < 1
  expect bake_by_key(tab).starts_with("Cracked in places")
    and tab.has_text(css("#advice"), "kept 96% ")
  tab.tap("Card")
  expect card_lines(tab).size == 1 and card_lines(tab)[0].starts_with("1. Half fold")
}

test "the baker rolls on while the chart is read, and a press from above rolls on over the chart" {
  set_time_limit(10m)
  tab = open_lesson()
  while not tab.is_disabled("Roll") { wait(200ms) }
  tab.finger_down(css("canvas"), 300, 425)
  tab.finger_move(css("canvas"), 600, 425)
  expect tab.is_disabled("Roll") and tab.is_visible(css("#lesson"))
  wait(8s)
  tab.finger_up()
  expect tab.texts(css("#layers")) == ["3 layers here"] and tab.is_visible(css("#lesson"))

  // This lesson's block is new, so it takes a whole stroke to make it thin enough to fold.
  tab.click("Next lesson")
  point(tab, 30, 60)
  tab.pointer_down()
  point(tab, 30, 88)
  wait(1s)
  expect not tab.is_visible(css("#lesson")) and tab.is_disabled("Half fold")
  point(tab, 5, 88)
  wait(1s)
  point(tab, 99, 88)
  wait(3s)
  expect not tab.is_disabled("Half fold")
}

test "the needle rides a letter fold's flap, and stays with its butter where it comes down" {
  set_time_limit(10m)
  tab = open_kitchen()
  press_keys(tab, ["r", "r"])
  for _ in 0..74 { tab.press("left") }
  for _ in 0..3 { tab.press("down") }
  press_keys(tab, ["3"])
  wait(2s)
  look(tab)

  // The block stands in the middle, and the 113th of its 144 columns is 78% of the way along it.
  scale = tab.bounding_box(css("#scale"))
  left = scale.x + scale.width
  expect 111 < (needle_x(tab) - left) / (900 - 2 * left) * 144 < 114
  expect loupe_colors(tab).any(is_butter)
}

// ## Where the buttons are

fn button_boxes(tab: BrowserTab) -> List<BoundingBox> {
  tab.bounding_boxes(css(".controls > button"))
}

test "no button moves after Go back, Chill, Take out, or a verdict with a turn and a last try" {
  set_time_limit(10m)
  width = each(360, 375, 390, 412, 1100)
  is_touched = width < 1100
  tab = open_screen(width, 700, is_touched: is_touched)
  while tab.is_disabled("Go back") { wait(200ms) }
  expect tab.is_visible("Next lesson")
  noted = button_boxes(tab)
  for button in ["Go back", "Chill", "Take out"] {
    if is_touched { tab.tap(button) } else { tab.click(button) }
    wait(600ms)
    expect button_boxes(tab) == noted
  }

  chill_by_key(tab, 7)
  press_briskly(tab, ["r"])
  tab.press("b")
  tab.press("u")
  chill_by_key(tab, 7)
  press_briskly(tab, ["r"])
  expect bake_by_key(tab).contains("The last rolling did the most harm. Last try: ")
  expect button_boxes(tab) == noted
}

// Phones come in many widths, and the wider screens are where the gauges share the buttons' row.
fn button_boxes_on_each_screen(tab: BrowserTab) -> List<List<BoundingBox>> {
  var found = List<List<BoundingBox>>()
  for step in 0..30 {
    (width, height) = (360 + step * 3 + step * step * 3 / 2, if step % 3 == 2 { 1000 } else { 700 })
    tab.resize(width, height)
    window = BoundingBox { x: 0, y: 0, width: F64(width), height: F64(height) }
    boxes = button_boxes(tab)
    expect boxes.all(box => is_within(box, window))
    expect not tab.overflows_horizontally(css(".controls > button"))
    found.push(boxes)
  }

  tab.resize(360, 700)
  found
}

test "on any screen, the buttons are in one place through all that the page can be doing" {
  set_time_limit(15m)
  tab = open_screen(360, 700, is_touched: each(true, false))
  noted = button_boxes_on_each_screen(tab)

  tab.press("c")
  wait(5s)
  expect tab.is_visible("Take out") and tab.is_visible("Watch the baker")
  expect button_boxes_on_each_screen(tab) == noted

  tab.press("n")
  chill_by_key(tab, 8.5)
  press_briskly(tab, ["r"])
  tab.press("b")
  expect tab.is_visible("Butter went in at") and button_boxes_on_each_screen(tab) == noted

  // No advice is much longer than this.
  tab.press("u")
  chill_by_key(tab, 8.5)
  press_briskly(tab, ["r"])
  expect bake_by_key(tab)
    .contains("The last rolling did the most harm. Last try: Cracked in places, ")
  expect button_boxes_on_each_screen(tab) == noted

  press_briskly(tab, ["u", "r"])
  tab.press("2")
  expect tab.is_disabled("Roll") and button_boxes_on_each_screen(tab) == noted
}
