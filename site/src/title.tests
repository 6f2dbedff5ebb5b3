// Editing the title of the branch that's zoomed into.
import test_tabs { BrowserTab, css, open_tab }
import ./driving { field, press_all, shown, top_count }

with test_tabs

fn edit_title(tab: BrowserTab, items: [Int], keys: Str) {
  tab.press_in(field(items), "ctrl+.")
  tab.focus("Title")
  press_all(tab, keys)
}

test "a to-do that's renamed in the title, with Backspace held too long, is still a to-do" {
  tab = open_tab("/")
  edit_title(tab, [1, 3, 5], "end {"backspace ".repeat(20)}")
  tab.type("Title", "Check prices")
  tab.click("All notes")
  expect tab.count(css(`[aria-label="Done: Check prices"]:not(:checked)`)) == 2
  expect top_count(tab) == "6 open"
}

test "Backspace at the title's start leaves its tick, and takes a row's checkbox" {
  tab = open_tab("/")
  edit_title(tab, [1, 3, 4], "home backspace")
  tab.click("All notes")
  expect tab.count(css(`[aria-label="Done: Photograph the bread"]:checked`)) == 2
  expect tab.is_disabled("Undo")
  tab.press_in(field([1, 3, 6]), "home")
  tab.press("backspace")
  expect tab.count("Done: Test a card payment") == 0 and top_count(tab) == "5 open"
}

test "[] and a space stay as words in the title" {
  tab = open_tab("/")
  edit_title(tab, [9, 11], "home [ ] space")
  tab.click("All notes")
  expect tab.value(field([9, 11])) == "[] Questions for Noor" and top_count(tab) == "6 open"
  expect tab.count(css(".line:has(#text-9_0-11_0) input")) == 0
}

test "Delete at the title's end leaves the to-do beneath it" {
  tab = open_tab("/")
  edit_title(tab, [13], "end delete")
  expect tab.value("Title") == "Someday" and shown(tab)[0] == "Try a rye sourdough"
}

test "in the title, Ctrl Enter does nothing, and Enter starts a row without splitting the words" {
  about = "Write the “About us” page"
  tab = open_tab("/")
  edit_title(tab, [1, 8], "ctrl+enter")
  expect tab.value("Title") == about and shown(tab).is_empty() and tab.is_disabled("Undo")
  press_all(tab, "end left left left left enter P h o t o")
  expect tab.value("Title") == about and shown(tab) == ["Photo"]
  expect tab.count(css(".line input")) == 0
  tab.click("All notes")
  expect top_count(tab) == "6 open"
}
