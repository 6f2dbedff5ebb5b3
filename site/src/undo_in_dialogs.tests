// In a dialog, Undo and Redo change only what was typed there.
import random
import test_tabs { BrowserTab, css }
import ./driving { Dialog, field, open_dialog, open_in_chromium, pick, press_all, shown, top_count }

with test_tabs

const project = "Launch the bakery’s website"
const van = "Can we borrow the van on Saturday?"

fn type_then_click_van() -> BrowserTab {
  tab = open_in_chromium()
  tab.click(field([1]))
  press_all(tab, "end !")
  tab.click(field([9, 11, 12]))
  tab
}

test "after Ctrl Z in the commands, a deletion takes the row that had the caret" {
  tab = type_then_click_van()
  before = shown(tab)
  press_all(tab, each("ctrl+k ctrl+z", "ctrl+k x ctrl+z ctrl+z"))
  press_all(tab, "d e l e t e enter")
  expect shown(tab) == before.filter(words => words != van) and shown(tab)[0] == "{project}!"
  expect tab.has_text(css(".toast"), "Deleted “{van}”.") and top_count(tab) == "5 open"
  tab.press("ctrl+z")
  expect shown(tab) == before
  tab.press("ctrl+z")
  expect shown(tab)[0] == project and shown(tab)[1..] == before[1..]
}

test "after Ctrl Z in a picker, a pick moves the row that had the caret" {
  tab = type_then_click_van()
  press_all(tab, "ctrl+g ctrl+z")
  expect tab.texts(css("dialog h2")) == ["Move “{van}” under…"]
  pick(tab, "Someday")
  expect tab.is_focused(field([13, 12])) and shown(tab).last() == van
  expect shown(tab)[0] == "{project}!"
}

test "Ctrl Z in Search leaves the outline's Redo" {
  tab = open_in_chromium()
  for (row, key) in [(1, "!"), (13, "?")] {
    tab.click(field([row]))
    press_all(tab, "end {key}")
  }

  tab.press("ctrl+z")
  expect tab.value(field([13])) == "Someday"
  press_all(tab, "ctrl+f ctrl+z escape ctrl+shift+z")
  expect tab.value(field([1])) == "{project}!" and tab.value(field([13])) == "Someday?"
}

const history_keys = ["ctrl+z", "ctrl+z", "ctrl+shift+z", "ctrl+y", "q"]

test "in any dialog, Undo and Redo leave the notes, the cursor and the outline's own history" {
  set_time_limit(120s)
  number = each(0..Dialog.all.size)
  is_selecting = number % 2 == 1
  tab = open_in_chromium()
  for (row, key) in [(1, "!"), (9, "+"), (13, "?")] {
    tab.click(field([row]))
    press_all(tab, "end {key}")
  }

  tab.press("ctrl+z")
  tab.click(field([9, 11, 12]))
  press_all(tab, if is_selecting { "escape shift+up" } else { "home right right right" })
  before = shown(tab)
  open_dialog(tab, Dialog.all[number])
  var dice = random.new(number)
  for _ in 0..8 {
    tab.press(history_keys[dice.below(history_keys.size)])
    expect shown(tab) == before
  }

  press_all(tab, "ctrl+z ctrl+z ctrl+z ctrl+z escape")
  expect shown(tab) == before and tab.count(css(".selected")) == 2 * Int(is_selecting)
  expect tab.has_text(css("aside h2"), if is_selecting { "Ask Noor" } else { "Can we borrow" })
  press_all(tab, "ctrl+shift+z")
  expect tab.value(field([13])) == "Someday?" and tab.is_disabled("Redo")
  press_all(tab, "ctrl+z ctrl+z ctrl+z")
  expect shown(tab)[0] == project and tab.is_disabled("Undo")
}

test "in a dialog, Undo and Redo still work on what was typed there" {
  tab = type_then_click_van()
  press_all(tab, "ctrl+f r ctrl+z")
  expect tab.value("Search for") == ""
  press_all(tab, each("ctrl+shift+z", "ctrl+z ctrl+z ctrl+shift+z"))
  expect tab.value("Search for") == "r"
}
