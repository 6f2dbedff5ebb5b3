import random
import test_tabs { css, open_tab }
import ./driving { shown, top_count }

with test_tabs

test "the sample's counts take each to-do once" {
  tab = open_tab("/")

  // Ten open boxes are in the outline, and they are six different to-dos.
  expect top_count(tab) == "6 open"
  expect tab.texts(css(".line .tally"))
    == ["4 open", "3 open", "4 open", "3 open", "2 open", "1 open"]
  expect tab.attribute(css("header .progress"), "stroke-dasharray") == "2 8"
}

test "each mirror says how many places it has" {
  tab = open_tab("/")
  expect tab.texts(css(".places")) == ["2 places", "3 places", "2 places", "3 places", "3 places"]
}

test "clicking and typing at random never breaks the page" {
  set_time_limit(120s)
  open_tab("/").run_random_steps(80)
}

const keys = [
  "enter", "backspace", "delete", "tab", "shift+tab", "up", "down", "home", "end", "escape",
  "shift+up", "shift+down", "alt+shift+up", "alt+shift+down", "ctrl+up", "ctrl+down", "ctrl+.",
  "ctrl+,", "ctrl+d", "ctrl+g", "ctrl+j", "ctrl+x", "ctrl+z", "ctrl+shift+z", "ctrl+enter", "x",
]

test "pressing the outliner's keys at random never breaks the page, or leaves anything unsaved" {
  set_time_limit(180s)
  tab = open_tab("/")
  (seed, hides_done, ungroups) = each(
    (0, false, false),
    (1, false, false),
    (9, false, false),
    (2, true, false),
    (3, true, false),
    (4, true, true),
  )
  if hides_done { tab.press("ctrl+o") }
  var dice = random.new(seed)
  for step in 0..250 {
    tab.press(keys[dice.below(keys.size)])
    if ungroups and step % 10 == 0 { tab.press("ctrl+shift+g") }
  }

  if tab.count(css("dialog")) > 0 { tab.press_in(css("dialog input"), "escape") }

  // Tab and Enter can reach the switch too. While it's on, a finished row shows if it has the
  // caret, which a reload lets go of, so the rows are compared with none hidden.
  if tab.attribute("Hide done", "aria-pressed") == "true" { tab.press("ctrl+o") }
  before = shown(tab)
  tab.reload()
  expect shown(tab) == before
}
