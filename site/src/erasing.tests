// Erasing a mirror's words, and then removing its row.
import random
import test_tabs { BrowserTab, css, open_tab, role, wait }
import ./driving {
  cut_row, field, open_on_touch_screen, open_with, pick, press_all, shown, top_count,
  words_at_caret,
}

with test_tabs

fn in_project() -> Text { field([16, 17]) }

fn in_meeting() -> Text { field([18, 17]) }

// The caret starts at the end of Meeting's "Call Sam".
fn open_meeting() -> BrowserTab {
  tab = open_with("""
    - Project
      - [ ] Call Sam \{#90}
    - Meeting
      - Agenda
      - [ ] Call Sam \{mirror of #90}
      - Minutes
    """)
  tab.press_in(in_meeting(), "end")
  tab
}

fn backspace(tab: BrowserTab, times: Int) {
  for _ in 0..times { tab.press("backspace") }
}

fn open_erased() -> BrowserTab {
  tab = open_meeting()
  backspace(tab, 8)
  tab
}

fn read_rows(tab: BrowserTab) -> Text { shown(tab).join(" / ") }

test "each key that deletes an emptied mirror gives its words back" {
  tab = open_erased()
  press_all(
    tab,
    each("escape delete", "ctrl+shift+backspace", "up end delete", "down home backspace"),
  )
  expect read_rows(tab) == "Project / Call Sam / Meeting / Agenda / Minutes"
  expect not tab.is_checked("Done: Call Sam") and top_count(tab) == "1 open"
}

test "a branch that's picked in place of an emptied mirror gives its words back" {
  tab = open_erased()
  press_all(tab, "( (")
  pick(tab, "Minutes")
  expect read_rows(tab) == "Project / Call Sam / Meeting / Agenda / Minutes / Minutes"
  expect tab.texts(css(".places")) == ["2 places", "2 places"]
}

test "rows that are pasted in place of an emptied mirror give its words back" {
  tab = open_erased()
  tab.paste(in_meeting(), "One\nTwo")
  expect read_rows(tab) == "Project / Call Sam / Meeting / Agenda / One / Two / Minutes"
}

test "what was typed before the erasing comes back too" {
  tab = open_meeting()
  press_all(tab, "space a t space 5 ctrl+a backspace backspace")
  expect read_rows(tab) == "Project / Call Sam at 5 / Meeting / Agenda / Minutes"
}

test "leaving a bullet that still has words ends the erasing" {
  tab = open_meeting()
  backspace(tab, 4)
  press_all(tab, "up down end")
  backspace(tab, 5)
  expect read_rows(tab) == "Project / Call / Meeting / Agenda / Minutes"
}

// A browser tells the field of this, though it keeps the caret. The test's browser doesn't, so the
// two events are sent by hand.
fn visit_other_window(tab: BrowserTab) {
  tab.fire_event(in_meeting(), "blur")
  tab.hide()
  tab.show()
  tab.fire_event(in_meeting(), "focus")
}

test "leaving for another window ends an erasing, unless the words have all gone" {
  (erased, due) = each((4, "Call"), (8, "Call Sam"))
  tab = open_meeting()
  backspace(tab, erased)
  visit_other_window(tab)
  backspace(tab, 9 - erased)
  expect read_rows(tab) == "Project / {due} / Meeting / Agenda / Minutes"
}

test "an erasing that Undo lands partway through goes on" {
  tab = open_meeting()
  backspace(tab, 4)
  wait(3s)
  press_all(tab, "x ctrl+z")
  expect words_at_caret(tab) == "Call"
  backspace(tab, 5)
  expect read_rows(tab) == "Project / Call Sam / Meeting / Agenda / Minutes"
}

test "a refused paste leaves an emptied mirror blank, and its words can still come back" {
  tab = open_erased()
  tab.paste(in_meeting(), "- A \{#90}\n  - A \{mirror of #90}")
  expect read_rows(tab) == "Project /  / Meeting / Agenda /  / Minutes"
  tab.press("backspace")
  expect read_rows(tab) == "Project / Call Sam / Meeting / Agenda / Minutes"
}

test "a mirror can be emptied in one place and deleted in another" {
  tab = open_erased()
  tab.press_in(in_project(), "backspace")
  expect read_rows(tab) == "Project / Meeting / Agenda / Call Sam / Minutes"
  expect tab.is_visible("Deleted this mirror. Its other places keep their words.")
}

test "Undo takes back the deletion and the words at once, and deleting again returns them" {
  tab = open_erased()
  press_all(tab, "escape delete ctrl+z")
  expect read_rows(tab) == "Project /  / Meeting / Agenda /  / Minutes"
  tab.press("delete")
  expect read_rows(tab) == "Project / Call Sam / Meeting / Agenda / Minutes"
}

// Things to do in Meeting's "Call Sam", each of which ends with the caret there.
table Stroke         | keys: Str {
  backspace          | "end backspace"
  forward_delete     | "home delete"
  erase_word         | "end ctrl+backspace"
  erase_all          | "ctrl+a backspace"
  type_letter        | "end x"
  type_initial_over  | "ctrl+a C"
  type_bracket_over  | "ctrl+a ("
  cancel_picker      | "ctrl+a ( ( escape"
  visit_next_row     | "down up"
  visit_other_place  | "ctrl+j ctrl+j"
  visit_search       | "ctrl+f escape"
  select_row         | "escape enter"
  tick_and_untick    | "ctrl+enter ctrl+enter"
  move_down_and_up   | "alt+shift+down alt+shift+up"
  indent_and_outdent | "tab shift+tab"
}

// Every way to remove the emptied row, with what Meeting has afterwards.
table Removal    | meeting: Str {
  backspace      | "Agenda / Minutes"
  forward_delete | "Agenda / Minutes"
  shortcut       | "Agenda / Minutes"
  from_above     | "Agenda / Minutes"
  from_below     | "Agenda / Minutes"
  selected       | "Agenda / Minutes"
  among_others   | "Minutes"
  menu           | "Agenda / Minutes"
  palette        | "Agenda / Minutes"
  paste          | "Agenda / One / Two / Minutes"
  pick           | "Agenda / Minutes / Minutes"
}

fn remove(tab: BrowserTab, removal: Removal) {
  match removal {
    :backspace => tab.press("backspace")
    :forward_delete => tab.press("delete")
    :shortcut => tab.press("ctrl+shift+backspace")
    :from_above => press_all(tab, "up end delete")
    :from_below => press_all(tab, "down home backspace")
    :selected => press_all(tab, "escape delete")
    :among_others => press_all(tab, "escape shift+up backspace")
    :menu => {
      tab.click(css(".line:focus-within .more"))
      tab.click(role(:menuitem, "Delete from here"))
    }
    :palette => press_all(tab, "ctrl+k d e l e t e enter")
    :paste => tab.paste(in_meeting(), "One\nTwo")
    :pick => press_all(tab, "( ( m i n u enter")
  }
}

// The words that are due back are those that stood after the last typing, or the last leaving.
fn erase_and_remove(strokes: [Stroke], removal: Removal) {
  tab = open_meeting()
  var due = "Call Sam"
  for stroke in strokes {
    words = words_at_caret(tab)

    // In a blank row, an erasing key would remove the row, and Ctrl A would select them all.
    erases = stroke is :backspace | :forward_delete | :erase_word | :erase_all
    if words.is_empty() and erases { continue }
    press_all(tab, if words.is_empty() { stroke.keys.replace("ctrl+a", "") } else { stroke.keys })
    match stroke {
      :type_letter | :type_initial_over | :type_bracket_over => due = words_at_caret(tab)
      :visit_next_row | :visit_other_place | :visit_search
        | :select_row => if not words.is_empty() { due = words }
      else => {}
    }
  }

  tab.press("end")
  backspace(tab, words_at_caret(tab).size)
  expect tab.value(in_project()) == ""
  remove(tab, removal)
  expect read_rows(tab) == "Project / {due} / Meeting / {removal.meeting}"
  expect top_count(tab) == "1 open"
}

test "every way of removing an emptied mirror gives its words back" {
  set_time_limit(120s)
  erase_and_remove([], Removal.all[each(0..Removal.all.size)])
}

// Each stroke gets two turns to come in the middle of an erasing, after a drawn run of others.
test "however a mirror is emptied and removed, its other place reads as before the erasing" {
  set_time_limit(120s)
  turn = each(0..2 * Stroke.all.size)
  var dice = random.new(turn), strokes = List<Stroke>()
  for _ in 0..dice.below(7) { strokes.push(Stroke.all[dice.below(Stroke.all.size)]) }
  strokes.extend([:type_letter, :type_letter, :backspace, Stroke.all[turn / 2]])
  erase_and_remove(strokes, Removal.all[dice.below(Removal.all.size)])
}

test "after a reload, nothing says that a blank mirror's words were kept" {
  tab = open_erased()
  tab.reload()
  tab.press_in(in_meeting(), "backspace")
  expect read_rows(tab) == "Project /  / Meeting / Agenda / Minutes"
  expect tab.is_visible("Deleted this mirror. Its other places are blank.")
  expect not tab.has_text(css(".toast"), "words")
}

// The ways for a mirror to have become blank.
type Past = erased | reloaded | changed_in_other_tab | erased_in_other_tab | typed_over

test "the page says that words were kept just when the other place has them" {
  set_time_limit(120s)
  (past, is_in_meeting) = (Past.all[each(0..Past.all.size)], each(true, false))
  tab = open_erased()
  match past {
    :erased => {}
    :reloaded => tab.reload()
    :changed_in_other_tab => open_tab("/").press_in(field([16]), "x")
    :erased_in_other_tab => {
      other = open_tab("/")
      other.press_in(in_project(), "x")
      other.press("backspace")
    }
    :typed_over => press_all(tab, "ctrl+shift+enter [ ] space")
  }

  wait(1s)
  tab.press_in(if is_in_meeting { in_meeting() } else { in_project() }, "backspace")
  left = tab.value(if is_in_meeting { in_project() } else { in_meeting() })
  expect left == if past == :erased { "Call Sam" } else { "" }
  expect tab.has_text(css("body"), "keep their words") == not left.is_empty()
}

test "cutting an emptied mirror brings nothing back" {
  tab = open_erased()
  press_all(tab, "escape ctrl+x")
  expect read_rows(tab) == "Project /  / Meeting / Agenda / Minutes"
}

test "zooming past a half-erased row leaves it, though its field is never blurred" {
  tab = open_meeting()
  tab.press_in(field([18, 20]), "tab")
  tab.press_in(in_meeting(), "end")
  backspace(tab, 4)
  press_all(tab, "ctrl+. ctrl+,")
  backspace(tab, 5)
  tab.press("ctrl+,")
  expect read_rows(tab) == "Project / Call / Minutes / Meeting / Agenda"
}

test "on a phone, the bar's button gives an emptied mirror's words back" {
  tab = open_on_touch_screen()
  tab.tap(field([1, 3]))
  press_all(tab, "ctrl+a backspace")
  expect tab.value(field([9, 3])) == ""
  tab.tap("Delete from here")
  expect tab.count(field([1, 3])) == 0 and tab.value(field([9, 3])) == "Launch checklist"
}

test "erasing a mirror inside a mirrored branch says that it went from each of the branch's places" {
  tab = open_tab("/")
  tab.focus(field([1, 3, 7]))
  press_all(tab, "ctrl+a backspace backspace")
  expect shown(tab).count(words => words.starts_with("Ask Noor")) == 1
  expect tab.has_text(css(".toast"), "Deleted this mirror from a branch that’s in 2 places.")
}

// Meeting is mirrored at the top too, and the toasts from setting that up have gone. "Call Sam" is
// a note, since Backspace would take a plain to-do's checkbox before its row.
fn open_shared_meeting(has_mirror: Bool) -> BrowserTab {
  tab = open_meeting()
  tab.press("ctrl+shift+enter")
  if not has_mirror { tab.press_in(in_project(), "ctrl+shift+backspace") }
  tab.press_in(field([18]), "ctrl+d")
  tab.press("enter")
  wait(10s)
  tab.focus(in_meeting())
  tab
}

test "however an emptied bullet is removed from a mirrored branch, the page says how far that went" {
  set_time_limit(120s)
  tab = open_shared_meeting(each(true, false))
  press_all(tab, "ctrl+a backspace")
  remove(tab, Removal.all[each(0..Removal.all.size)])
  expect tab.count(css(".toast"), showing: "from a branch that’s in 2 places") == 1
  expect not tab.has_text(css(".toast"), "Untitled")
}

test "an emptied bullet isn't said to be deleted if what replaces it brings it back" {
  tab = open_tab("/")
  if each(true, false) {
    tab.focus(field([1, 3, 7]))
    press_all(tab, "ctrl+a ( (")
    pick(tab, "Questions for Noor")
  } else {
    text = cut_row(tab, [9, 11])
    wait(10s)
    tab.focus(field([1, 3, 7]))
    press_all(tab, "ctrl+a backspace")
    tab.paste(field([1, 3, 7]), text)
  }

  expect tab.count(field([1, 3, 7])) == 0 and tab.count(css(".toast"), showing: "Deleted") == 0
  expect shown(tab)[6..8] == ["Questions for Noor", "Ask Noor about delivery zones"]
}

test "moving an emptied mirror out of a mirrored branch deletes nothing, and doesn't say it has" {
  tab = open_with(
    "a \{#90}\n  b \{#91}\na \{mirror of #90}\na \{mirror of #90}\nc\n  b \{mirror of #91}"
  )
  tab.reload()
  tab.focus(field([16, 17]))
  press_all(tab, "end backspace ctrl+g")
  pick(tab, "c")
  expect shown(tab) == ["a", "a", "a", "c", "", ""] and tab.texts(css(".toast")) == []
}

test "a cut from a mirrored branch says so too, but a row that never had words goes quietly" {
  tab = open_shared_meeting(true)
  press_all(tab, "down end enter backspace")
  expect tab.count(css(".toast")) == 0
  press_all(tab, "escape ctrl+x")
  expect tab.has_text(css(".toast"), "Cut “Minutes” from a branch that’s in 2 places.")
}

test "a deleted mirror is named by the words that it got back" {
  tab = open_erased()
  press_all(tab, "escape delete")
  expect tab.has_text(css(".toast"), "Deleted “Call Sam”. It’s still in 1 place.")
}
