// The page as a whole. The tests of each of its parts are in page/.
import test_tabs { css, open_tab, wait }
import ./page/helpers {
  advice_on, bake_by_key, card_lines, chill_by_key, color, is_butter, look, make_chilled_turns,
  open_kitchen, open_lesson, press_briskly, press_keys,
}

with test_tabs

// This follows "Bake a good loaf" in README.md step by step, so keep the two alike.
test "the README's example bakes an open honeycomb, briskly or with a pause before each key" {
  set_time_limit(20m)
  pause = each(0s, 2s)
  tab = open_lesson()
  wait(pause)
  tab.press("n")
  for _ in 0..3 {
    for key in ["r", "r", "3"] {
      wait(pause)
      press_briskly(tab, [key])
    }

    wait(pause)
    tab.press("c")
    while advice_on(tab) != "It's cool, and still bends. Take it out." { wait(200ms) }
    wait(pause)
    tab.press("c")
  }

  expect tab.texts(css("#layers")) == ["27 layers here"]
  expect advice_on(tab) == "That's plenty of layers. It's ready to bake."
  wait(pause)
  press_briskly(tab, ["r"])
  wait(pause)
  expect bake_by_key(tab)
    == "Open honeycomb, at 2.6× its height. It kept 100% of the lift that these folds can give. "
      + "The sheets held, and each one lifted the dough above it."
}

test "Next lesson goes through the five lessons, and then starts again" {
  set_time_limit(5m)
  tab = open_lesson()
  for plan in [
    "three letter folds, with far too long in the fridge",
    "three letter folds, with soft butter and no chilling",
    "a book fold and a letter fold, and no more",
    "four letter folds, which is one too many",
    "three letter folds, with a short chill after each",
  ] {
    tab.click("Next lesson")
    expect tab.texts(css("#lesson")) == ["The baker is trying {plan}. Grab the pin to take over."]
  }

  expect tab.texts(css("#butter .figure")) == ["12.0 °C, pliable"]
}

test "a pastry that's baked straight from the fridge is unharmed, and the gauge stops as it went in" {
  set_time_limit(15m)
  tab = open_kitchen()
  make_chilled_turns(tab, 1)
  press_briskly(tab, ["r", "r", "3"])
  tab.press("c")
  wait(20s)
  said = bake_by_key(tab)
  expect said.starts_with("Coarse flakes") and said.contains("It kept 100% ")
  expect said.ends_with("Another fold would lift it more.") and tab.count(css(".blamed")) == 0
  expect card_lines(tab).map(line => line.ends_with(", unharmed")) == [true, true]

  reading = tab.texts(css("#butter .figure"))[0]
  expect tab.is_visible("Butter went in at") and reading.ends_with("brittle")
  wait(20s)
  expect tab.texts(css("#butter .figure")) == [reading]
}

test "the advice stops calling a pastry ready once it's smeared, and starts again after U" {
  set_time_limit(20m)
  tab = open_kitchen()
  make_chilled_turns(tab, 3)
  ready = "That's plenty of layers. It's ready to bake."
  expect tab.is_visible(ready)
  press_briskly(tab, ["r", "2"])
  expect tab.is_visible(ready)

  // It's the pin that does this harm, so no fold tells the page to look again.
  while not tab.has_text(css("#butter"), "soft") { wait(1s) }
  wait(8s)
  press_briskly(tab, ["r"])
  chill_by_key(tab, 12)
  expect tab.is_visible("That's enough folds, but it has lost layers on the way. Bake it and see.")
  tab.press("u")
  expect tab.is_visible(ready)
}

test "a browser that has no GPU is told so" {
  expect open_tab("/").is_visible("This page needs a browser that has WebGPU.")
}

test "a pastry outlasts the loss of the GPU" {
  set_time_limit(5m)
  tab = open_kitchen()
  press_keys(tab, ["r", "2"])
  tab.lose_gpu(missing_for: 1s)
  wait(5s)
  look(tab)
  expect tab.texts(css("#layers")) == ["2 layers here"] and is_butter(color(tab, 50, 70.5))
}
