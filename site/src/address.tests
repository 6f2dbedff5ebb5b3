import test_tabs { css, open_tab }
import ./driving { field, shown, top_count, type_here }

with test_tabs

test "zooming shows one branch and the way to it, and Back comes out" {
  tab = open_tab("/")
  tab.press_in(field([9, 3]), "ctrl+.")
  expect tab.texts(css("nav button")) == ["All notes", "Monday meeting"]
  expect tab.value("Title") == "Launch checklist" and shown(tab).size == 4
  expect top_count(tab) == "3 open" and tab.has_text(css(".shared"), "2 places")
  expect tab.is_focused(field([9, 3, 4])) and tab.title() == "Launch checklist · Mirrored Branches"

  tab.press("ctrl+,")
  expect tab.value("Title") == "Monday meeting" and tab.is_focused(field([9, 3]))
  tab.back()
  tab.reload()
  expect tab.value("Title") == "Launch checklist"
  tab.back()
  expect tab.texts(css("h1")) == ["All notes"]
}

test "an address leads as far as it still can" {
  tab = open_tab("/#9_0-99_0-nonsense")
  expect tab.value("Title") == "Monday meeting"
  tab.click("All notes")
  expect shown(tab).size == 19
}

test "an empty branch offers its first bullet" {
  tab = open_tab("/")
  tab.click("Zoom into Write the “About us” page")
  tab.click("Nothing here yet. Add the first bullet")
  type_here(tab, "[] Find a photo")
  expect shown(tab) == ["Find a photo"] and top_count(tab) == "1 open"
  tab.press("up")
  expect tab.is_focused("Title")
}
