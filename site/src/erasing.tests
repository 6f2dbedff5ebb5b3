// Erasing a mirror's words, and then removing its row.
import test_tabs { BrowserTab, css }
import ./driving { field, open_with, shown }

with test_tabs

fn in_project() -> Text { field([16, 17]) }

fn in_meeting() -> Text { field([18, 17]) }

fn agenda() -> Text { field([18, 19]) }

fn minutes() -> Text { field([18, 20]) }

// The caret starts at the end of Meeting's "Call Sam".
fn open_meeting() -> BrowserTab {
  tab = open_with("""
    - Project
      - [ ] Call Sam \{#90}
    - Meeting
      - Agenda
      - [ ] Call Sam \{mirror of #90}
      - Minutes
    """)
  tab.press_in(in_meeting(), "end")
  tab
}

fn press_all(tab: BrowserTab, keys: Str) {
  for key in keys.words() { tab.press(key) }
}

fn backspace(tab: BrowserTab, times: Int) {
  for _ in 0..times { tab.press("backspace") }
}

fn open_erased() -> BrowserTab {
  tab = open_meeting()
  backspace(tab, 8)
  tab
}

fn read_rows(tab: BrowserTab) -> Text { shown(tab).join(" / ") }

test "each key that deletes an emptied mirror gives its words back" {
  tab = open_erased()
  press_all(
    tab,
    each("escape delete", "ctrl+shift+backspace", "up end delete", "down home backspace"),
  )
  expect read_rows(tab) == "Project / Call Sam / Meeting / Agenda / Minutes"
  expect not tab.is_checked("Done: Call Sam") and tab.texts(css("header .tally")) == ["1 open"]
}

test "a branch that's picked in place of an emptied mirror gives its words back" {
  tab = open_erased()
  press_all(tab, "( (")
  tab.type("Find a bullet", "Minutes")
  tab.press("enter")
  expect read_rows(tab) == "Project / Call Sam / Meeting / Agenda / Minutes / Minutes"
  expect tab.texts(css(".places")) == ["2 places", "2 places"]
}

test "rows that are pasted in place of an emptied mirror give its words back" {
  tab = open_erased()
  tab.paste(in_meeting(), "One\nTwo")
  expect read_rows(tab) == "Project / Call Sam / Meeting / Agenda / One / Two / Minutes"
}

test "what was typed before the erasing comes back too" {
  tab = open_meeting()
  press_all(tab, "space a t space 5 ctrl+a backspace backspace")
  expect read_rows(tab) == "Project / Call Sam at 5 / Meeting / Agenda / Minutes"
}

test "leaving a bullet that still has words ends the erasing" {
  tab = open_meeting()
  backspace(tab, 4)
  press_all(tab, "up down end")
  backspace(tab, 5)
  expect read_rows(tab) == "Project / Call / Meeting / Agenda / Minutes"
}

test "a mirror can be emptied in one place and deleted in another" {
  tab = open_erased()
  tab.press_in(in_project(), "backspace")
  expect read_rows(tab) == "Project / Meeting / Agenda / Call Sam / Minutes"
  expect tab.is_visible("Deleted this mirror. Its other places keep their words.")
}

test "Undo takes back the deletion and the words at once, and deleting again returns them" {
  tab = open_erased()
  press_all(tab, "escape delete ctrl+z")
  expect read_rows(tab) == "Project /  / Meeting / Agenda /  / Minutes"
  tab.press("delete")
  expect read_rows(tab) == "Project / Call Sam / Meeting / Agenda / Minutes"
}
