// Working the pin with a mouse or a finger, and taking it from the baker.
import test_tabs { css, wait }
import ./helpers {
  bake_by_key, card_lines, chill_by_key, color, is_dough, is_wood, look, needle_x, open_kitchen,
  open_lesson, open_screen, point, press_briskly,
}

with test_tabs

test "the baker works until a visitor grabs the pin, which then dents the pastry" {
  set_time_limit(5m)
  tab = open_lesson()
  expect tab.has_text(css("#lesson"), "three letter folds, with a short chill after each")
  wait(9s)
  expect tab.texts(css("#layers")) == ["3 layers here"]

  tab.click("Next lesson")
  expect tab.texts(css("#butter .figure")) == ["4.0 °C, brittle"]
  point(tab, 50, 30)
  tab.pointer_down()
  tab.pointer_up()
  wait(3s)
  expect not tab.is_visible(css("#lesson")) and tab.is_visible("Watch the baker")
  look(tab)
  expect is_dough(color(tab, 50, 54))

  tab.pointer_down()
  wait(1s)
  look(tab)
  expect is_wood(color(tab, 50, 54))
}

test "a second finger that brushes the picture doesn't lift the pin" {
  set_time_limit(5m)
  tab = open_kitchen()
  tab.finger_down(css("canvas"), 200, 300)
  tab.finger_down(css("canvas"), 210, 300, finger: 2)
  tab.finger_up(finger: 2)
  tab.finger_move(css("canvas"), 890, 300)
  wait(3s)
  expect not tab.is_disabled("Half fold")
}

test "wherever a second finger goes, the first one's drag is one whole stroke" {
  set_time_limit(5m)
  tab = open_kitchen()
  tab.finger_down(css("canvas"), 150, 300)
  tab.finger_move(css("canvas"), 890, 300)
  wait(each(200ms, 2s))
  tab.finger_down(css("canvas"), 20, 300, finger: 2)
  tab.finger_move(css("canvas"), 10, 300, finger: 2)
  if each(false, true) { tab.finger_up(finger: 2) }
  wait(3s)
  expect not tab.is_disabled("Half fold") and tab.is_disabled("Letter fold")

  // Once the first has let go, another can take the pin.
  tab.finger_up()
  tab.finger_down(css("canvas"), 5, 300, finger: 3)
  wait(3s)
  expect not tab.is_disabled("Letter fold")
}

test "after U, a finger that's still down rolls nothing, and a new press does" {
  set_time_limit(5m)
  tab = open_kitchen()
  tab.finger_down(css("canvas"), 450, 300)
  wait(1s)
  tab.press("u")
  tab.finger_move(css("canvas"), 600, 300)
  wait(1s)
  expect tab.is_disabled("Go back")

  tab.finger_up()
  tab.finger_down(css("canvas"), 450, 300)
  wait(1s)
  expect not tab.is_disabled("Go back")
}

// ## A press on the chart

test "a finger that reads the chart moves the needle, and leaves a cold pastry as it was" {
  set_time_limit(10m)
  tab = open_screen(360, 700, is_touched: true)
  tab.press("n")
  press_briskly(tab, ["r", "r"])
  chill_by_key(tab, 3)
  press_briskly(tab, ["2"])
  wait(2s)
  (picture, scale) = (css("canvas"), tab.bounding_box(css("#scale")))
  (chart, pastry) = (scale.y + scale.height / 2, tab.bounding_box(picture).height * 0.7)

  // The first slide stays on the chart, and the second goes up onto the pastry.
  for y in [chart, pastry] {
    tab.finger_down(picture, 80, chart)
    for x in [90.0, 180.0, 270.0] {
      tab.finger_move(picture, x, y)
      wait(500ms)
      expect (needle_x(tab) - x).abs() < 2
    }

    tab.finger_up()
  }

  for x in [130.0, 230.0] {
    tab.finger_down(picture, x, chart)
    wait(300ms)
    tab.finger_up()
    expect (needle_x(tab) - x).abs() < 2
  }

  expect (tab.bounding_box(css("#scale")).x - scale.x).abs() < 1
  expect bake_by_key(tab).starts_with("Cracked in places")
    and tab.has_text(css("#advice"), "kept 96% ")
  tab.tap("Card")
  expect card_lines(tab).size == 1 and card_lines(tab)[0].starts_with("1. Half fold")
}

test "while one finger is on the chart, a second rolls nothing" {
  set_time_limit(10m)
  tab = open_screen(360, 700, is_touched: true)
  tab.press("n")
  (picture, scale) = (css("canvas"), tab.bounding_box(css("#scale")))
  (chart, pastry) = (scale.y + scale.height / 2, tab.bounding_box(picture).height * 0.7)
  tab.finger_down(picture, 180, chart)
  tab.finger_down(picture, 90, pastry, finger: 2)
  for x in [180.0, 270.0] {
    tab.finger_move(picture, x, pastry, finger: 2)
    wait(1s)
  }

  expect tab.is_disabled("Go back")

  tab.finger_up(finger: 2)
  tab.finger_up()
  tab.finger_down(picture, 180, pastry)
  wait(1s)
  expect not tab.is_disabled("Go back")
}

test "the baker rolls on while the chart is read, and a press from above rolls on over the chart" {
  set_time_limit(10m)
  tab = open_lesson()
  while not tab.is_disabled("Roll") { wait(200ms) }
  tab.finger_down(css("canvas"), 300, 425)
  tab.finger_move(css("canvas"), 600, 425)
  expect tab.is_disabled("Roll") and tab.is_visible(css("#lesson"))
  wait(8s)
  tab.finger_up()
  expect tab.texts(css("#layers")) == ["3 layers here"] and tab.is_visible(css("#lesson"))

  // This lesson's block is new, so it takes a whole stroke to make it thin enough to fold.
  tab.click("Next lesson")
  point(tab, 30, 60)
  tab.pointer_down()
  point(tab, 30, 88)
  wait(1s)
  expect not tab.is_visible(css("#lesson")) and tab.is_disabled("Half fold")
  point(tab, 5, 88)
  wait(1s)
  point(tab, 99, 88)
  wait(3s)
  expect not tab.is_disabled("Half fold")
}
