// Double and triple clicks, whose first click may move the rows.
import test_tabs { BrowserTab, css, open_tab, role, wait }
import ./driving { field, open_with, shown, top_count, words_at_caret }

with test_tabs

fn open_to_dos() -> BrowserTab {
  tab = open_with("[ ] Aaaa\n[ ] Bbbb\n[ ] Cccc")
  tab.press("ctrl+o")
  tab
}

fn tick_first_and_point_at_second(tab: BrowserTab) {
  tab.press_in(field([16]), "ctrl+enter")
  tab.point_at(field([17]), 15.0, 15.0)
}

test "a double click below a row that has just been ticked selects the word that was clicked" {
  tab = open_to_dos()
  tick_first_and_point_at_second(tab)
  tab.double_click(field([17]))
  tab.press("x")
  wait(2s)
  expect shown(tab) == ["x", "Cccc"] and top_count(tab) == "2 open"
  expect tab.texts(css(".hidden-count")) == ["1 hidden"]
}

test "after one click, the ticked row goes by itself within a second" {
  tab = open_to_dos()
  tick_first_and_point_at_second(tab)
  tab.click(field([17]))
  wait(1s)
  expect shown(tab) == ["Bbbb", "Cccc"] and words_at_caret(tab) == "Bbbb"
}

test "a double click on a checkbox doesn't tick the to-do that comes up in its place" {
  tab = open_to_dos()
  tab.click(field([18]))
  tab.double_click("Done: Aaaa")
  wait(1s)
  expect shown(tab) == ["Bbbb", "Cccc"] and top_count(tab) == "2 open"
}

test "a double click on a search's result leaves the caret in the bullet that was found" {
  tab = open_tab("/")
  tab.press("ctrl+f")
  tab.type("Search for", "rye")
  tab.double_click(role(:option))
  expect words_at_caret(tab) == "Try a rye sourdough"
}
