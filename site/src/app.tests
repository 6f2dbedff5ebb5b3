import random
import test_tabs { css, open_tab, role }
import ./driving { field, pick, press_all, said_by_tops, shown, top_count, type_here, words_in }

with test_tabs

test "README.md's example runs as shown" {
  set_time_limit(120s)
  tab = open_tab("/")
  tab.click("More")
  tab.click(role(:menuitem, "Start with an empty outline…"))
  tab.click("Delete everything")
  for (pressed, typed) in [
    ("", "Launch"),
    ("enter", "Monday meeting"),
    ("enter tab", "Checklist"),
    ("enter tab", "[] Proofread"),
    ("enter", "Test payments"),
  ] {
    press_all(tab, pressed)
    type_here(tab, typed)
  }

  tab.click(field([17, 18]))
  tab.press("ctrl+d")
  pick(tab, "Launch")
  expect words_in(tab, ".line.mirror") == ["Checklist", "Checklist"]
  expect said_by_tops(tab) == ["2 open", "2 open"] and top_count(tab) == "2 open"

  tab.click(css(".line:has(#text-{each(16, 17)}_0-18_0-19_0) input"))
  expect tab.count(css(`[aria-label="Done: Proofread"]:checked`)) == 2
  expect tab.texts(css(".tally")) == List.filled(5, Text("1 open"))

  tab.click("Copy out as text…")
  tab.click("Copy all")
  expect tab.copied() == """
    - Launch
      - Checklist \{#18}
        - [x] Proofread
        - [ ] Test payments
    - Monday meeting
      - Checklist \{mirror of #18}

    """
}

test "the sample's counts take each to-do once" {
  tab = open_tab("/")

  // Ten open boxes are in the outline, and they are six different to-dos.
  expect top_count(tab) == "6 open"
  expect tab.texts(css(".line .tally"))
    == ["4 open", "3 open", "4 open", "3 open", "2 open", "1 open"]
  expect tab.attribute(css("header .progress"), "stroke-dasharray") == "2 8"
}

test "each mirror says how many places it has" {
  tab = open_tab("/")
  expect tab.texts(css(".places")) == ["2 places", "3 places", "2 places", "3 places", "3 places"]
}

test "clicking and typing at random never breaks the page" {
  set_time_limit(120s)
  open_tab("/").run_random_steps(80)
}

const keys = [
  "enter", "backspace", "delete", "tab", "shift+tab", "up", "down", "home", "end", "escape",
  "shift+up", "shift+down", "alt+shift+up", "alt+shift+down", "ctrl+up", "ctrl+down", "ctrl+.",
  "ctrl+,", "ctrl+d", "ctrl+g", "ctrl+j", "ctrl+x", "ctrl+z", "ctrl+shift+z", "ctrl+enter", "x",
]

test "pressing the outliner's keys at random never breaks the page, or leaves anything unsaved" {
  set_time_limit(180s)
  tab = open_tab("/")
  (seed, hides_done, ungroups) = each(
    (0, false, false),
    (1, false, false),
    (9, false, false),
    (2, true, false),
    (3, true, false),
    (4, true, true),
  )
  if hides_done { tab.press("ctrl+o") }
  var dice = random.new(seed)
  for step in 0..250 {
    tab.press(keys[dice.below(keys.size)])
    if ungroups and step % 10 == 0 { tab.press("ctrl+shift+g") }
  }

  if tab.count(css("dialog")) > 0 { tab.press_in(css("dialog input"), "escape") }

  // Tab and Enter can reach the switch too. While it's on, a finished row shows if it has the
  // caret, which a reload lets go of, so the rows are compared with none hidden.
  if tab.attribute("Hide done", "aria-pressed") == "true" { tab.press("ctrl+o") }
  before = shown(tab)
  tab.reload()
  expect shown(tab) == before
}
