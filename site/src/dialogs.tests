// What's behind a dialog, while it's open.
import test_tabs { BrowserTab, css, open_tab, role, wait }
import ./driving { field, open_in_chromium, press_all, shown, top_count }

with test_tabs

const project = "Launch the bakery’s website"
const van = "Can we borrow the van on Saturday?"

fn type_then_click_van() -> BrowserTab {
  tab = open_in_chromium()
  tab.click(field([1]))
  press_all(tab, "end !")
  tab.click(field([9, 11, 12]))
  tab
}

test "after Ctrl Z in the commands, a deletion takes the row that had the caret" {
  tab = type_then_click_van()
  before = shown(tab)
  press_all(tab, each("ctrl+k ctrl+z", "ctrl+k x ctrl+z ctrl+z"))
  press_all(tab, "d e l e t e enter")
  expect shown(tab) == before.filter(words => words != van) and shown(tab)[0] == "{project}!"
  expect tab.has_text(css(".toast"), "Deleted “{van}”.") and top_count(tab) == "5 open"
  tab.press("ctrl+z")
  expect shown(tab) == before
  tab.press("ctrl+z")
  expect shown(tab)[0] == project and shown(tab)[1..] == before[1..]
}

test "after Ctrl Z in a picker, a pick moves the row that had the caret" {
  tab = type_then_click_van()
  press_all(tab, "ctrl+g ctrl+z")
  expect tab.texts(css("dialog h2")) == ["Move “{van}” under…"]
  tab.type("Find a bullet", "Someday")
  tab.press("enter")
  expect tab.is_focused(field([13, 12])) and shown(tab).last() == van
  expect shown(tab)[0] == "{project}!"
}

test "Ctrl Z in Search leaves the outline's Redo" {
  tab = open_in_chromium()
  for (row, key) in [(1, "!"), (13, "?")] {
    tab.click(field([row]))
    press_all(tab, "end {key}")
  }

  tab.press("ctrl+z")
  expect tab.value(field([13])) == "Someday"
  press_all(tab, "ctrl+f ctrl+z escape ctrl+shift+z")
  expect tab.value(field([1])) == "{project}!" and tab.value(field([13])) == "Someday?"
}
