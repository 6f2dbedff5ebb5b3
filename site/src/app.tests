import random
import test_tabs { css, open_tab }
import ./driving { shown }

with test_tabs

test "the sample's counts take each to-do once" {
  tab = open_tab("/")

  // Ten open boxes are in the outline, and they are six different to-dos.
  expect tab.texts(css("header .tally")) == ["6 open"]
  expect tab.texts(css(".line .tally"))
    == ["4 open", "3 open", "4 open", "3 open", "2 open", "1 open"]
  expect tab.attribute(css("header .progress"), "stroke-dasharray") == "2 8"
}

test "each mirror says how many places it has" {
  tab = open_tab("/")
  expect tab.texts(css(".places")) == ["2 places", "3 places", "2 places", "3 places", "3 places"]
}

test "clicking and typing at random never breaks the page" {
  set_time_limit(120s)
  open_tab("/").run_random_steps(80)
}

const keys = [
  "enter", "backspace", "delete", "tab", "shift+tab", "up", "down", "home", "end", "escape",
  "shift+up", "shift+down", "alt+shift+up", "alt+shift+down", "ctrl+up", "ctrl+down", "ctrl+.",
  "ctrl+,", "ctrl+d", "ctrl+g", "ctrl+j", "ctrl+x", "ctrl+z", "ctrl+shift+z", "ctrl+enter", "x",
]

test "pressing the outliner's keys at random never breaks the page, or leaves anything unsaved" {
  set_time_limit(180s)
  tab = open_tab("/")
  var dice = random.new(each(0, 1, 9))
  for _ in 0..250 { tab.press(keys[dice.below(keys.size)]) }
  if tab.count(css("dialog")) > 0 { tab.press_in(css("dialog input"), "escape") }
  before = shown(tab)
  tab.reload()
  expect shown(tab) == before
}
