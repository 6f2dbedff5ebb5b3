// A command or a pick acts on the rows that its dialog was opened for, or else on none.
import test_tabs { BrowserTab, css, open_tab, role, wait }
import ./driving { as_text, field, open_with, press_all, shown, top_level }

with test_tabs

fn pick(tab: BrowserTab, query: Str) {
  tab.type(css("dialog input"), query)
  tab.press("enter")
}

test "after Back, a pick still moves the row that had the caret" {
  tab = open_tab("/")
  tab.press_in(field([9, 11]), "ctrl+.")
  tab.press_in(field([9, 11, 12]), "ctrl+g")
  tab.back()
  expect tab.texts(css("dialog h2")) == ["Move “Can we borrow the van on Saturday?” under…"]
  pick(tab, "Someday")
  expect tab.is_focused(field([13, 12])) and tab.count(field([9, 11, 7])) == 1
}

test "if another tab deletes the first of two mirrors, its command doesn't pass to the second" {
  tab = open_with("a \{#90}\nb\na \{mirror of #90}")
  tab.press_in(field([16]), "ctrl+k")
  open_tab("/").press_in(field([16]), "ctrl+shift+backspace")
  wait(1s)
  pick(tab, "Delete from here")
  expect shown(tab) == ["b", "a"]
}

test "a row that another tab puts among the selected ones isn't deleted from Ctrl K" {
  tab = open_with("a\nb")
  tab.press("ctrl+k")
  other = open_tab("/")
  other.press_in(field([16]), "end")
  press_all(other, "enter x")
  wait(1s)
  pick(tab, "Delete from here")
  expect shown(tab).has("x")
}

test "once a click on the page has taken the caret away, the commands offer nothing for its row" {
  tab = open_tab("/")
  has_caret = each(true, false)
  tab.click(field([13]))
  if not has_caret { tab.click(css("h1")) }
  if each(true, false) {
    tab.press("ctrl+k")
  } else {
    tab.click("More")
    tab.click(role(:menuitem, "All commands…"))
  }

  expect tab.count(role(:option), showing: "Delete from here") == Int(has_caret)
}
