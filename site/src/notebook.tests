import test_tabs { css, open_blank_tab, open_tab, role, wait }
import ./driving { field, shown }

with test_tabs

test "words, folds and mirrors outlast a reload" {
  tab = open_tab("/")
  tab.type(field([1, 2]), "Kept")
  tab.click("Unfold Someday")
  before = shown(tab)
  tab.reload()
  expect shown(tab) == before
  tab.type(field([9, 3, 5]), "Shared")
  expect tab.value(field([1, 3, 5])) == "Shared"
}

test "two tabs take turns, and Undo in one can't erase the other's work" {
  (first, second) = (open_tab("/"), open_tab("/"))
  first.type(field([1, 2]), "One")
  wait(1s)
  second.type(field([1, 8]), "Two")
  wait(1s)
  first.press("ctrl+z")
  expect shown(first) == shown(second) and shown(first).has("One") and shown(first).has("Two")
}

test "a tab comes out of a branch that another has deleted" {
  (first, second) = (open_tab("/"), open_tab("/"))
  first.press_in(field([9, 11]), "ctrl+.")
  second.press_in(field([9, 11]), "ctrl+shift+backspace")
  wait(1s)
  expect first.value("Title") == "Monday meeting"
}

test "damaged notes are reported, and set aside before anything is saved over them" {
  tab = open_tab("/")
  tab.store(:unsent, "outline", "damaged")
  tab.reload()
  expect tab.has_text(css(".alert"), "couldn’t be read")
  tab.type(field([1, 2]), "New")
  expect tab.stored(:unsent, "outline.unread") == "damaged"
}

test "when the browser won't save, the page says so and keeps the work on screen" {
  tab = open_tab("/")
  tab.set_storage_full(true)
  tab.type(field([1, 3, 5]), "Unsaved")
  expect tab.value(field([9, 3, 5])) == "Unsaved" and tab.has_text(css(".alert"), "isn’t saving")
}

test "if two tabs save without hearing each other, the later one's outline is kept whole" {
  (first, second) = (open_tab("/"), open_tab("/", browser: "elsewhere"))
  second.type(field([1, 8]), "Earlier")
  first.store(:unsent, "outline", second.stored(:unsent, "outline"), is_heard: false)
  first.press_in(field([1, 3]), "ctrl+shift+backspace")
  later = shown(first)
  first.reload()
  expect shown(first) == later and later.size == 14 and not later.has("Earlier")
}

test "a fold inside a mirrored branch is shared, and outlasts a reload" {
  tab = open_tab("/")
  tab.press_in(field([1, 3, 6]), "tab")
  expect tab.count(field([9, 3, 5, 6])) == 1
  tab.press_in(field([1, 3, 5]), "ctrl+up")
  tab.reload()
  expect tab.count(field([9, 3, 5])) == 1 and tab.count(field([9, 3, 5, 6])) == 0
}

test "a tab that couldn't save doesn't later overwrite what another has saved" {
  (stuck, other) = (open_tab("/"), open_tab("/"))
  stuck.set_storage_full(true)
  stuck.press_in(field([1, 2]), "x")
  stuck.set_storage_full(false)
  other.type(field([1, 8]), "A day’s work")
  wait(1s)
  stuck.press("ctrl+z")
  other.reload()
  expect shown(other).has("A day’s work")
}
