import test_tabs { css, open_tab }
import ../driving { field, open_with, pick, shown, top_count, type_here, weeks, words_at_caret }

with test_tabs

test "a second mirror under one parent doesn't raise its count" {
  tab = open_tab("/")
  tab.press_in(field([1, 3]), "ctrl+d")
  pick(tab, "monday")
  expect tab.is_focused(css("#text-9_0-3_1"))
  expect tab.texts(css(".line:has(#text-9_0) .tally")) == ["4 open"]
  expect tab.texts(css(".line:focus-within .places")) == ["3 places"]
}

test "typing two parentheses brings a mirror here" {
  tab = open_tab("/#13_0")
  tab.click("Add a bullet")
  type_here(tab, "((")
  pick(tab, "launch check")
  expect shown(tab)[1..4] == ["Fix the proofing drawer", "Launch checklist", "Photograph the bread"]
  expect top_count(tab) == "4 open" and tab.is_focused(field([13, 3]))
}

test "a move takes its to-dos from one count to another" {
  tab = open_tab("/")
  tab.press_in(field([1, 8]), "ctrl+g")
  pick(tab, "someday")
  expect tab.texts(css(`[aria-level="1"] .tally`)) == ["3 open", "4 open", "2 open"]
  expect tab.is_focused(field([13, 8]))
}

test "a destination that's inside the branch, through a mirror, can't be picked" {
  tab = open_tab("/")
  before = shown(tab)
  tab.press_in(field([9]), "ctrl+g")
  pick(tab, "proofread")
  expect tab.is_visible("The branch would be inside itself")
  tab.press("escape")
  expect shown(tab) == before
}

test "a picker offers 60 choices, and says so only if there are more" {
  set_time_limit(120s)
  count = each(60, 61)
  tab = open_with("{weeks(count, _ => "Agenda")}[ ] Call Sam")
  tab.press("enter")
  expect words_at_caret(tab) == "Call Sam"
  tab.press("ctrl+d")
  tab.type("Find a bullet", "Agenda")
  expect tab.texts(css("[role=option] .trail")) == List.filled_by(60, index => "Week {index + 1}")
  expect tab.is_visible("There are more. Type to narrow them down.") == (count == 61)
}
