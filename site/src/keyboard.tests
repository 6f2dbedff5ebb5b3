import test_tabs { css, open_tab, role, wait }
import ./driving { field, press_all, shown, top_count, type_command, type_here, words_at_caret }

with test_tabs

test "ticking a to-do in one place ticks it everywhere, and lowers each count by one" {
  tab = open_tab("/")
  tab.click(css(".line:has(#text-9_0-11_0-7_0) input"))
  expect tab.count(css(".mirror input:checked")) == 3
  expect tab.texts(css("main .tally"))
    == ["5 open", "3 open", "2 open", "3 open", "2 open", "1 open", "1 open"]
  tab.press_in(field([9, 11, 12]), "ctrl+enter")
  expect tab.texts(css(".finished")) == ["all done"]
}

test "Tab and Shift Tab move a row, and typing goes on where it was" {
  tab = open_tab("/")
  tab.type(field([1, 8]), "ac")
  tab.press("left")
  tab.press("tab")
  tab.press("b")
  expect tab.is_focused(field([1, 3, 8])) and tab.value(field([9, 3, 8])) == "abc"
  expect tab.count(css(".echo")) == 1
  tab.press("shift+tab")
  tab.press("alt+shift+up")
  expect tab.is_focused(field([1, 8])) and shown(tab)[2] == "abc"
}

test "an indent that would make a loop through a mirror is refused" {
  tab = open_tab("/")
  tab.press_in(field([9, 11, 7]), "shift+tab")
  tab.press("alt+shift+up")
  tab.press("alt+shift+up")
  before = shown(tab)

  // The checklist now follows a mirror of one of its own to-dos.
  tab.press_in(field([9, 3]), "tab")
  expect shown(tab) == before and tab.is_focused(field([9, 3]))
  expect tab.has_text(css(".toast"), "inside itself")
}

test "deleting one appearance leaves the other, and says so" {
  tab = open_tab("/")
  before = shown(tab)
  tab.press_in(field([1, 3]), "ctrl+shift+backspace")
  expect shown(tab) == before[..2] + before[7..]
  expect tab.has_text(css(".toast"), "Deleted “Launch checklist”. It’s still in 1 place.")
  tab.press("ctrl+z")
  expect shown(tab) == before and tab.is_focused(field([1, 3]))
}

test "a deletion inside a mirrored branch says how far it reached" {
  tab = open_tab("/")
  tab.press_in(field([1, 3, 5]), "ctrl+shift+backspace")
  expect tab.has_text(
    css(".toast"),
    "Deleted “Proofread the menu” from a branch that’s in 2 places.",
  )
}

test "Undo takes back a burst of typing at once, and ignores a key that did nothing" {
  tab = open_tab("/")
  tab.type(field([1, 2]), "one")
  tab.press("enter")
  type_here(tab, "two")
  tab.press_in(field([1, 2]), "tab")
  tab.press("ctrl+z")
  expect shown(tab)[1..3] == ["one", ""] and words_at_caret(tab) == ""
  tab.press("ctrl+shift+z")
  expect shown(tab)[1..3] == ["one", "two"]
}

test "Undo goes back 200 steps and no further, and Ctrl Y redoes one" {
  set_time_limit(180s)
  tab = open_tab("/")
  tab.focus(field([1, 8]))
  press_all(tab, "ctrl+enter ".repeat(201) + "ctrl+z ".repeat(199))
  expect tab.is_enabled("Undo")
  tab.press("ctrl+z")
  box = "Done: Write the “About us” page"
  expect tab.is_checked(box) and top_count(tab) == "5 open" and tab.is_disabled("Undo")
  tab.press("ctrl+y")
  expect not tab.is_checked(box) and top_count(tab) == "6 open"
}

test "each appearance folds by itself, and keeps its count" {
  tab = open_tab("/")
  tab.press_in(field([1, 3]), "ctrl+up")
  expect tab.count(field([1, 3, 5])) == 0 and tab.count(field([9, 3, 5])) == 1
  expect tab.texts(css("[data-fold=folded] .tally")) == ["3 open", "1 open"]
  tab.click("Unfold Someday")
  expect shown(tab).last() == "Fix the proofing drawer" and tab.is_focused(field([1, 3]))
}

test "several rows can be selected, ticked and deleted" {
  tab = open_tab("/")
  tab.press_in(field([1, 3, 5]), "escape")
  tab.press("shift+down")
  expect tab.count(css(".selected")) == 2
  tab.press("space")
  expect top_count(tab) == "4 open"
  tab.press("delete")
  tab.press("enter")
  expect shown(tab).size == 15 and tab.is_focused(field([1, 3, 7]))
}

test "Escape twice frees Tab to leave the outline" {
  tab = open_tab("/")
  tab.press_in(field([1, 8]), "escape")
  expect tab.is_focused(css("#rows"))
  tab.press("escape")
  tab.press("tab")
  expect tab.count(field([1, 8])) == 1 and tab.count(css(".selected")) == 0
}

test "keys don't reach the outline from a toast that's over a dialog" {
  tab = open_tab("/")
  tab.press_in(field([1, 2]), "ctrl+shift+backspace")
  tab.press("ctrl+g")
  tab.press_in("Dismiss", "ctrl+z")
  expect tab.count(field([1, 2])) == 0
}

test "a click with Shift selects from the caret to there" {
  tab = open_tab("/")
  tab.click(field([1, 2]))
  tab.key_down("shift")
  tab.click(field([1, 8]))
  expect tab.count(css(".selected")) == 7
}

test "the keyboard can open the drawing of a bullet's places, where there's no side panel" {
  tab = open_tab("/")
  tab.resize(900, 800)
  tab.press_in(field([1, 3]), "ctrl+k")
  type_command(tab, "its places")
  expect tab.count(css("dialog figure")) == 1
}

test "the keyboard can find out how many to-dos are done" {
  tab = open_tab("/#9_0")
  tab.press_in("Title", "tab")
  wait(1s)
  expect tab.texts(role(:tooltip)) == ["1 of 5 done"]
}
