import test_tabs { BrowserTab, css, open_tab, wait }
import ./driving { field, open_with, press_all, shown, top_count, words_at_caret }

with test_tabs

fn is_on(tab: BrowserTab) -> Bool { tab.attribute("Hide done", "aria-pressed") == "true" }

fn hidden_counts(tab: BrowserTab) -> List<Text> { tab.texts(css(".hidden-count")) }

fn as_text(tab: BrowserTab) -> Text {
  tab.click("Copy out as text…")
  text = tab.value("Indented text")
  tab.click("Close")
  text
}

test "the switch hides a finished row in each place, changes nothing, and outlasts a reload" {
  (tab, other) = (open_tab("/"), open_tab("/"))
  other.type(field([13]), "Later")
  wait(1s)
  (before, text, saved) = (shown(tab), as_text(tab), tab.stored(:unsent, "outline"))
  expect not is_on(tab)
  tab.press("ctrl+o")
  left = before.filter(words => words != "Photograph the bread")
  expect is_on(tab) and shown(tab) == left and left.size == before.size - 2
  expect tab.texts(css(".mirror .hidden-count")) == ["1 hidden", "1 hidden"]
  expect hidden_counts(tab).size == 2 and top_count(tab) == "6 open" and tab.is_disabled("Undo")
  expect as_text(tab) == text and tab.stored(:unsent, "outline") == saved
  wait(1s)
  expect shown(other) == before and other.is_enabled("Undo") and not is_on(other)
  tab.reload()
  expect shown(tab) == left and shown(open_tab("/")) == left
  tab.press("ctrl+o")
  expect shown(tab) == before and hidden_counts(tab).is_empty() and not is_on(open_tab("/"))
}

test "the button and the palette work the switch too, and leave the caret where it was" {
  tab = open_tab("/")
  tab.type(field([1, 3, 4]), "ac")
  tab.press("left")
  tab.click("Hide done")
  tab.press("b")
  expect words_at_caret(tab) == "abc" and tab.count(field([9, 3, 4])) == 0
  tab.press("ctrl+k")
  tab.type(css("dialog input"), "hide done")
  tab.press("enter")
  expect not is_on(tab) and tab.is_focused(field([1, 3, 4]))
}

test "if the choice can't be saved, the switch still works, and the page says so" {
  tab = open_tab("/")
  tab.set_storage_full(true)
  tab.press("ctrl+o")
  expect is_on(tab) and tab.has_text(css(".toast"), "wouldn’t save that choice")
}

test "a to-do that's ticked by key stays until it's left, and its other places go at once" {
  tab = open_tab("/")
  tab.press("ctrl+o")
  tab.press_in(field([1, 3, 7]), "ctrl+enter")
  expect shown(tab).count(words => words.starts_with("Ask Noor")) == 1
  expect tab.is_focused(field([1, 3, 7]))
  tab.press("down")
  expect tab.is_focused(field([1, 8])) and not shown(tab).has("Ask Noor about delivery zones")
  expect hidden_counts(tab) == ["2 hidden", "2 hidden", "1 hidden"] and top_count(tab) == "5 open"
  tab.press("ctrl+z")
  expect shown(tab).count(words => words.starts_with("Ask Noor")) == 3
    and top_count(tab) == "6 open"
  expect is_on(tab)
}

test "a finished title shows, and says how many of its rows are hidden" {
  tab = open_with("[x] a\n  [x] b\n  [x] c")
  press_all(tab, "ctrl+o ctrl+.")
  expect words_at_caret(tab) == "a" and shown(tab).is_empty()
  expect tab.texts(css("header .hidden-count")) == ["2 hidden"] and tab.is_visible("Add a bullet")
}
