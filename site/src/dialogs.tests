// What's behind a dialog, while it's open.
import random
import test_tabs { BrowserTab, css, open_tab, wait }
import ./driving {
  as_text, field, open_in_chromium, pick, press_all, run_from_palette, shown, top_count,
}

with test_tabs

const project = "Launch the bakery’s website"
const van = "Can we borrow the van on Saturday?"

fn type_then_click_van() -> BrowserTab {
  tab = open_in_chromium()
  tab.click(field([1]))
  press_all(tab, "end !")
  tab.click(field([9, 11, 12]))
  tab
}

test "after Ctrl Z in the commands, a deletion takes the row that had the caret" {
  tab = type_then_click_van()
  before = shown(tab)
  press_all(tab, each("ctrl+k ctrl+z", "ctrl+k x ctrl+z ctrl+z"))
  press_all(tab, "d e l e t e enter")
  expect shown(tab) == before.filter(words => words != van) and shown(tab)[0] == "{project}!"
  expect tab.has_text(css(".toast"), "Deleted “{van}”.") and top_count(tab) == "5 open"
  tab.press("ctrl+z")
  expect shown(tab) == before
  tab.press("ctrl+z")
  expect shown(tab)[0] == project and shown(tab)[1..] == before[1..]
}

test "after Ctrl Z in a picker, a pick moves the row that had the caret" {
  tab = type_then_click_van()
  press_all(tab, "ctrl+g ctrl+z")
  expect tab.texts(css("dialog h2")) == ["Move “{van}” under…"]
  pick(tab, "Someday")
  expect tab.is_focused(field([13, 12])) and shown(tab).last() == van
  expect shown(tab)[0] == "{project}!"
}

test "Ctrl Z in Search leaves the outline's Redo" {
  tab = open_in_chromium()
  for (row, key) in [(1, "!"), (13, "?")] {
    tab.click(field([row]))
    press_all(tab, "end {key}")
  }

  tab.press("ctrl+z")
  expect tab.value(field([13])) == "Someday"
  press_all(tab, "ctrl+f ctrl+z escape ctrl+shift+z")
  expect tab.value(field([1])) == "{project}!" and tab.value(field([13])) == "Someday?"
}

type Dialog = palette | move_to | mirror_to | mirror_here | search | places | text | help | confirm

fn open_dialog(tab: BrowserTab, dialog: Dialog) {
  match dialog {
    :palette => tab.press("ctrl+k")
    :move_to => tab.press("ctrl+g")
    :mirror_to => tab.press("ctrl+d")
    :mirror_here => run_from_palette(tab, "Mirror a branch here…")
    :search => tab.press("ctrl+f")
    :places => run_from_palette(tab, "Show its places…")
    :text => tab.click("Copy out as text…")
    :help => tab.press("ctrl+/")
    :confirm => run_from_palette(tab, "Start with an empty outline…")
  }

  expect tab.count(css("dialog[open]")) == 1
}

const history_keys = ["ctrl+z", "ctrl+z", "ctrl+shift+z", "ctrl+y", "q"]

test "in any dialog, Undo and Redo leave the notes, the cursor and the outline's own history" {
  set_time_limit(120s)
  number = each(0..Dialog.all.size)
  is_selecting = number % 2 == 1
  tab = open_in_chromium()
  for (row, key) in [(1, "!"), (9, "+"), (13, "?")] {
    tab.click(field([row]))
    press_all(tab, "end {key}")
  }

  tab.press("ctrl+z")
  tab.click(field([9, 11, 12]))
  press_all(tab, if is_selecting { "escape shift+up" } else { "home right right right" })
  before = shown(tab)
  open_dialog(tab, Dialog.all[number])
  var dice = random.new(number)
  for _ in 0..8 {
    tab.press(history_keys[dice.below(history_keys.size)])
    expect shown(tab) == before
  }

  press_all(tab, "ctrl+z ctrl+z ctrl+z ctrl+z escape")
  expect shown(tab) == before and tab.count(css(".selected")) == 2 * Int(is_selecting)
  expect tab.has_text(css("aside h2"), if is_selecting { "Ask Noor" } else { "Can we borrow" })
  press_all(tab, "ctrl+shift+z")
  expect tab.value(field([13])) == "Someday?" and tab.is_disabled("Redo")
  press_all(tab, "ctrl+z ctrl+z ctrl+z")
  expect shown(tab)[0] == project and tab.is_disabled("Undo")
}

test "in a dialog, Undo and Redo still work on what was typed there" {
  tab = type_then_click_van()
  press_all(tab, "ctrl+f r ctrl+z")
  expect tab.value("Search for") == ""
  press_all(tab, each("ctrl+shift+z", "ctrl+z ctrl+z ctrl+shift+z"))
  expect tab.value("Search for") == "r"
}

// The van is in a row or is the title, and `none` stands for typing "((" over it.
test "whatever was opened on a bullet, it can be finished after another tab has deleted that" {
  set_time_limit(120s)
  (dialog, is_title) = (Dialog.all.get(each(0..=Dialog.all.size)), each(false, true))
  if is_title and dialog is some(:move_to | :mirror_to | :places) { return }
  tab = open_tab(if is_title { "/#9_0-11_0-12_0" } else { "/" })
  tab.focus(field([9, 11, 12]))
  if dialog is some(chosen) { open_dialog(tab, chosen) } else { press_all(tab, "ctrl+a ( (") }
  open_tab("/").press_in(field([9, 11]), "ctrl+shift+backspace")
  wait(1s)
  if tab.count(css("dialog input:focus")) > 0 {
    tab.type(css("dialog input"), if dialog == :palette { "Fold everything" } else { "Someday" })
    tab.press("enter")
  } else {
    tab.press("escape")
  }

  expect tab.count(css("dialog[open]")) == 0 and tab.count(css(".toast")) == 0
  text = as_text(tab)
  is_added = dialog is none | some(:mirror_here)
  expect not text.contains(van) and text.contains("Someday \{mirror of") == is_added
}
