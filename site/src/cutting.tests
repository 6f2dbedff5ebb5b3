// Cutting rows that have mirrors in them, and pasting them later.
import test_tabs { BrowserTab, css, open_tab, wait }
import ./driving { copy_row, cut_row, field, press_all, shown, top_count, warnings }

with test_tabs

test "a cut mirror joins its branch as it now stands, and Undo takes back the paste alone" {
  tab = open_tab("/")
  text = cut_row(tab, [9, 3])
  tab.press_in(field([1, 3, 5]), "ctrl+enter")
  tab.type(field([1, 3]), "Launch checklist v2")
  before = shown(tab)
  tab.paste(field([9, 10]), text)
  expect top_count(tab) == "5 open" and warnings(tab).is_empty()
  expect tab.value(field([9, 3])) == "Launch checklist v2"
  expect tab.texts(css(".line:has(#text-9_0-3_0) .places")) == ["2 places"]
  expect tab.count(css(".line:has(#text-9_0-3_0-5_0) :checked")) == 1
  tab.press("ctrl+z")
  expect shown(tab) == before and top_count(tab) == "5 open"
}

test "mirrors join from deep in the rows that were cut" {
  tab = open_tab("/")
  text = cut_row(tab, [9])
  tab.press_in(field([1, 3, 7]), "ctrl+enter")
  tab.paste(field([13]), text)
  expect top_count(tab) == "5 open" and warnings(tab).is_empty()
  expect tab.texts(css(".places")) == ["2 places", "3 places", "2 places", "3 places", "3 places"]
  expect tab.count(css(`[aria-label="Done: Ask Noor about delivery zones"]:checked`)) == 3
}

test "a cut mirror is refused where its branch has since come to hold the row" {
  tab = open_tab("/")
  text = cut_row(tab, [9, 3])
  tab.press_in(field([9, 11]), "ctrl+d")
  tab.type("Find a bullet", "launch checklist")
  tab.press("enter")
  before = tab.stored(:unsent, "outline")
  tab.paste(field([9, 11, 12]), text)
  expect tab.stored(:unsent, "outline") == before
  expect warnings(tab).size == 1 and warnings(tab)[0].contains("inside itself")
}
