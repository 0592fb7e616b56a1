// What the tests that open the page share.
import test_tabs { BoundingBox, BrowserTab, TestColor, css, open_blank_tab, wait }

// ## Opening the page

// Drawing in software is slow, so the tab only draws when a test calls `look`.
pub fn open_screen(width: Int, height: Int, is_touched: Bool = false) -> BrowserTab {
  tab = open_blank_tab()
  tab.add_gpu()
  if is_touched { tab.add_touch_screen() }
  tab.resize(width, height)
  tab.set_frame_rate(10)
  tab.visit("/")
  tab.set_gpu_drawing(false)
  tab
}

pub fn open_lesson() -> BrowserTab {
  tab = open_screen(900, 560)

  // The picture is 900 by 480, however much room the card and the controls take.
  width = 900 + tab.bounding_box(css("aside")).width.to_int_clamped(0, 500)
  tab.resize(width, 560)
  tab.resize(width, 480 + tab.bounding_box(css("footer")).height.to_int_clamped(0, 500))
  wait(200ms)
  tab
}

// The same, with the baker sent away.
pub fn open_kitchen() -> BrowserTab {
  tab = open_lesson()
  tab.press("n")
  tab
}

// ## Working the pastry

// Three letter turns and a last rolling, with no chilling.
pub const unchilled_keys: List<Str> = ["r", "r", "3", "r", "r", "3", "r", "r", "3", "r"]

// Here and in `color`, x and y are percentages of the picture's width and height.
pub fn point(tab: BrowserTab, x: F64, y: F64) {
  box = tab.bounding_box(css("canvas"))
  tab.point_at(css("canvas"), box.width * x / 100, box.height * y / 100)
}

// Leaves three seconds after each key, which is time for a stroke or a fold.
pub fn press_keys(tab: BrowserTab, keys: [Str]) {
  for key in keys {
    tab.press(key)
    wait(3s)
  }
}

// Waits for each stroke or fold to end, and no longer, so that the butter has little time to warm.
pub fn press_briskly(tab: BrowserTab, keys: [Str]) {
  for key in keys {
    tab.press(key)
    while tab.is_disabled("Roll") { wait(200ms) }
  }
}

pub fn chill_by_key(tab: BrowserTab, celsius: F64) {
  tab.press("c")
  while thermometer(tab) > celsius { wait(200ms) }
  tab.press("c")
}

// Makes this many letter turns, and chills after each.
pub fn make_chilled_turns(tab: BrowserTab, count: Int) {
  for _ in 0..count {
    press_briskly(tab, ["r", "r", "3"])
    chill_by_key(tab, 12)
  }
}

// Waits until the loaf is served, and returns what the page then says of it.
pub fn bake_by_key(tab: BrowserTab) -> Text {
  tab.press("b")
  wait(8500ms)
  advice_on(tab)
}

// ## Reading the picture

pub fn look(tab: BrowserTab) {
  tab.set_gpu_drawing(true)
  wait(200ms)
  tab.set_gpu_drawing(false)
}

pub fn color(tab: BrowserTab, x: F64, y: F64) -> TestColor {
  box = tab.bounding_box(css("canvas"))
  tab.color_at(css("canvas"), box.width * x / 100, box.height * y / 100)
}

pub fn loupe_colors(tab: BrowserTab) -> List<TestColor> {
  List.filled_by(8, step => color(tab, 86 + F64(step) * 0.8, 18 + F64(step) * 0.7))
}

pub fn is_butter(color: TestColor) -> Bool { color.r > 210 and color.g > 150 and color.b < 120 }

pub fn is_dough(color: TestColor) -> Bool {
  color.r > 200 and color.b > 150 and color.r > color.b + 15
}

pub fn is_tile(color: TestColor) -> Bool { color.g > color.r and color.g < 150 and color.b < 150 }

pub fn is_wood(color: TestColor) -> Bool {
  120 < color.r < 215 and color.r > color.g + 30 and color.g > color.b
}

// How many of 40 places along a line through the crumb show a wall, and not a hole.
pub fn walls_seen(tab: BrowserTab) -> Int {
  List.filled_by(40, step => color(tab, 30 + F64(step), 73)).count(seen => seen.b > 140)
}

// ## Reading the words

pub fn advice_on(tab: BrowserTab) -> Text { tab.texts(css("#advice"))[0] }

pub fn thermometer(tab: BrowserTab) -> F64 {
  tab.texts(css("#butter .figure"))[0].cut(' ').0.to_float() else panic("it starts with a figure")
}

pub fn card_lines(tab: BrowserTab) -> List<Text> { tab.texts(css(".turn-card li")) }

pub fn line_button(number: Int) -> Text { css(".turn-card li:nth-child({number}) button") }

// How many pixels the needle is from the picture's left edge.
pub fn needle_x(tab: BrowserTab) -> F64 {
  style = tab.attribute(css("#layers"), "style") else ""
  percent = (style.cut(':').1 else "").cut('c').0.trim().to_float() else panic("it's placed")
  tab.bounding_box(css("canvas")).width * percent / 100
}

pub fn is_within(inner: BoundingBox, outer: BoundingBox) -> Bool {
  inner.x > outer.x - 1
    and inner.y > outer.y - 1
    and inner.x + inner.width < outer.x + outer.width + 1
    and inner.y + inner.height < outer.y + outer.height + 1
}

// The words around the chart and under it are all on the screen, and none covers another.
pub fn expect_readable(tab: BrowserTab, width: F64) {
  boxes = tab.bounding_boxes(css("#loupe, #chart, #scale span, #layers, #advice, .gauges dt"))
  expect boxes.size == 8
  for at, box in boxes {
    expect box.x > -0.5 and box.x + box.width < width + 0.5
    expect not boxes[..at].any(other => other.overlaps(box))
  }

  expect not tab.overflows_horizontally(css("html"))
}
