// Removing a heading, and keeping what's under it.
import test_tabs { BrowserTab, css, open_tab, role }
import ./driving {
  as_text, copy_row, field, open_with, press_all, said_by_tops, selected, shown, top_count,
  type_command, words_at_caret, words_in,
}

with test_tabs

const fair = """
  - Fair
    - [ ] Book the stall
    - Baking
      - [ ] Buy flour
      - [x] Pay Sam
      - Loaves
        - [ ] Rye
    - [ ] Signs
      - [ ] Paint the board
    - Paid
      - [x] Pay the council
  """

const without_baking = "Book the stall, Buy flour, Pay Sam, Loaves, Signs, Paid"

fn baking() -> Text { field([16, 18]) }

fn signs() -> Text { field([16, 23]) }

// The reload leaves nothing to undo, and no toasts.
fn open_afresh(text: Str = fair) -> BrowserTab {
  tab = open_with(text)
  tab.reload()
  tab
}

fn at_level(tab: BrowserTab, level: Int) -> Text {
  words_in(tab, "[aria-level='{level}']").join(", ")
}

test "a heading's children take its place and are selected, in one step that's saved" {
  tab = open_afresh()
  tab.press_in(baking(), "ctrl+shift+g")
  expect at_level(tab, 2) == without_baking and tab.count(field([16, 21, 22])) == 1
  expect selected(tab) == ["Buy flour", "Pay Sam", "Loaves", "Rye"]
  expect tab.is_visible("Ungrouped “Baking”.") and said_by_tops(tab) == ["5 open"]
  tab.press("ctrl+z")
  expect tab.is_focused(baking()) and tab.is_disabled("Undo") and as_text(tab).trim() == fair
  tab.press("ctrl+shift+z")
  tab.reload()
  expect at_level(tab, 2) == without_baking
}

test "a folded heading is ungrouped from its menu, and its children keep their folds" {
  tab = open_afresh()
  for name in ["Fold Loaves", "Fold Baking", "More for Baking"] { tab.click(name) }
  tab.click(role(:menuitem, "Ungroup"))
  expect at_level(tab, 2) == without_baking and tab.is_visible("Unfold Loaves")
  tab.press("alt+shift+up")
  expect at_level(tab, 2) == "Buy flour, Pay Sam, Loaves, Book the stall, Signs, Paid"
}

test "a heading's checkbox goes with it, and the palette ungroups too" {
  tab = open_afresh()
  tab.press_in(signs(), "ctrl+k")
  type_command(tab, "ungroup")
  expect at_level(tab, 2) == "Book the stall, Baking, Paint the board, Paid"
  expect said_by_tops(tab) == ["4 open"] and tab.is_focused(css("#rows"))
}

test "a top bullet's children come up to the top level" {
  tab = open_afresh()
  tab.press_in(field([16]), "ctrl+shift+g")
  expect at_level(tab, 1) == "Book the stall, Baking, Signs, Paid" and top_count(tab) == "5 open"
}

test "each selected heading is ungrouped, the other rows stay selected, and one Undo restores all" {
  tab = open_afresh()
  tab.press_in(field([16, 17]), "escape")
  press_all(tab, "shift+down shift+down ctrl+shift+g")
  expect at_level(tab, 2) == "Book the stall, Buy flour, Pay Sam, Loaves, Paint the board, Paid"
  expect selected(tab)
    == ["Book the stall", "Buy flour", "Pay Sam", "Loaves", "Rye", "Paint the board"]
  expect tab.is_visible("Ungrouped 2 bullets.")
  tab.press("ctrl+z")
  expect tab.is_disabled("Undo") and as_text(tab).trim() == fair
}

test "the one heading in a selection is named, wherever it is" {
  tab = open_afresh()
  tab.press_in(field([16, 17]), "escape")
  press_all(tab, "shift+down ctrl+shift+g")
  expect tab.is_visible("Ungrouped “Baking”.")
}

test "a row with no children has nothing to ungroup, and the title is never ungrouped" {
  tab = open_afresh()
  tab.press_in(field([16, 18, 21, 22]), "end")
  press_all(tab, "left ctrl+shift+g")
  expect tab.is_visible("Nothing to ungroup.") and tab.is_disabled("Undo")
  tab.press("x")
  expect words_at_caret(tab) == "Ryxe"
  tab.press("ctrl+z")

  tab.click("Zoom into Baking")
  tab.click("Title")
  tab.press("ctrl+shift+g")
  expect words_at_caret(tab) == "Baking" and tab.is_disabled("Undo")
  press_all(tab, "ctrl+, ctrl+,")
  expect as_text(tab).trim() == fair
}

test "a hidden child comes up unselected, so deleting the selection leaves it" {
  tab = open_afresh()
  tab.press("ctrl+o")
  tab.press_in(baking(), "ctrl+shift+g")
  expect selected(tab) == ["Buy flour", "Loaves", "Rye"]
    and said_by_tops(tab) == ["1 hidden", "5 open"]
  press_all(tab, "delete ctrl+o")
  expect at_level(tab, 2) == "Book the stall, Pay Sam, Signs, Paid"
}

test "if all the children are hidden, the caret goes where it would after a deletion" {
  tab = open_afresh()
  tab.press("ctrl+o")
  tab.press_in(field([16, 25]), "ctrl+shift+g")
  expect said_by_tops(tab) == ["1 hidden", "5 open"]
  tab.press("x")
  expect words_at_caret(tab) == "Signsx"
  tab.press("ctrl+o")
  expect at_level(tab, 2) == "Book the stall, Baking, Signsx, Pay the council"
  expect tab.is_checked("Done: Pay the council")
}

test "a mirror that comes up is still counted once" {
  tab = open_tab("/")
  tab.press_in(field([9, 11]), "ctrl+shift+g")
  expect at_level(tab, 2).ends_with(
    "Launch checklist, Ask Noor about delivery zones, Can we borrow the van on Saturday?"
  )
  expect tab.texts(css(".line:has(#text-9_0) .tally")) == ["4 open"] and top_count(tab) == "6 open"
  expect tab.texts(css(".places")) == ["2 places", "3 places", "2 places", "3 places", "3 places"]
}

test "an ungrouped mirror is whole in its other place, even if it had been emptied" {
  tab = open_tab("/")
  before = shown(tab)
  tab.press_in(field([9, 3]), "end")
  if each(true, false) { press_all(tab, "ctrl+a backspace") }
  tab.press("ctrl+shift+g")
  expect shown(tab) == before[..10] + before[11..] and top_count(tab) == "6 open"
  expect tab.is_visible("Ungrouped “Launch checklist”. It’s still in 1 place.")
}

test "an ungrouping inside a mirrored branch says how far it reached" {
  tab = open_afresh(text: "- p \{#90}\n  - h\n    - a\n- p \{mirror of #90}")
  tab.press_in(field([16, 17]), "ctrl+shift+g")
  expect tab.is_visible("Ungrouped “h” from a branch that’s in 2 places.")
  expect tab.count(css(".selected")) == 1 and tab.count(field([16, 18])) == 1
}

test "a mirror that's copied, ungrouped everywhere and pasted still shares its children" {
  tab = open_afresh(text: "- h \{#90}\n  - [ ] a\n- h \{mirror of #90}")
  copied = copy_row(tab, [16])
  press_all(tab, "ctrl+a ctrl+shift+g")
  tab.paste(css("#rows"), copied)
  expect shown(tab) == ["a", "a", "h", "a"] and top_count(tab) == "1 open"
}
