import test_tabs { css, open_tab }
import ./driving {
  copy_row, field, press_all, shown, top_count, type_here, words_at_caret, words_in,
}

with test_tabs

test "what's typed in one appearance shows in the others" {
  tab = open_tab("/")
  tab.type(field([1, 3, 5]), "Proofread the café menu")
  expect tab.value(field([9, 3, 5])) == "Proofread the café menu"

  tab.press("enter")
  type_here(tab, "Buy a domain")
  expect shown(tab).count(words => words == "Buy a domain") == 2
  expect top_count(tab) == "7 open"
}

test "Enter splits at the caret, and Backspace puts the row and the caret back" {
  tab = open_tab("/")
  tab.type(field([1, 2]), "née")
  tab.press("left")
  tab.press("enter")
  expect shown(tab)[1..3] == ["né", "e"] and words_at_caret(tab) == "e"
  tab.press("backspace")
  tab.press("x")
  expect words_at_caret(tab) == "néxe"
}

test "the arrows go from row to row" {
  tab = open_tab("/")
  tab.press_in(field([1, 2]), "down")
  expect tab.is_focused(field([1, 3]))
  tab.press("end")
  tab.press("right")
  expect tab.is_focused(field([1, 3, 4]))
  tab.press("left")
  tab.press("up")
  expect tab.is_focused(field([1, 2]))
}

test "Up stays in a long row until it has been through its lines" {
  tab = open_tab("/")
  tab.paste(field([1, 2]), "many words ".repeat(12))
  tab.press("up")
  expect tab.is_focused(field([1, 2]))
}

test "Backspace says once why it won't join a mirror" {
  tab = open_tab("/")
  before = shown(tab)
  tab.press_in(field([1, 3]), "home")
  for _ in 0..3 { tab.press("backspace") }
  expect tab.count(css(".toast")) == 1
  expect shown(tab) == before and tab.has_text(css(".toast"), "A mirror can’t be joined")
}

test "erasing a mirror with Backspace leaves its words and children in the other place" {
  tab = open_tab("/")
  before = shown(tab)
  tab.press_in(field([1, 3]), "end")
  for _ in 0..="Launch checklist".size { tab.press("backspace") }
  expect shown(tab) == before[..2] + before[7..] and tab.is_focused(field([1, 2]))
}

test "a checkbox that's typed at the start of a note makes a to-do, but in a to-do it's words" {
  tab = open_tab("/")
  tab.focus(field([13]))
  press_all(tab, "end shift+enter [ x ] space P a i d")
  expect words_in(tab, "[aria-level='1']").last() == "Paid" and tab.is_checked("Done: Paid")

  goal = "Goal: take orders online before the spring fair"
  tab.focus(field([1, 2]))
  press_all(tab, "home [ space ] space")
  expect words_at_caret(tab) == goal and not tab.is_checked("Done: {goal}")

  about = "[x] Write the “About us” page"
  tab.focus(field([1, 8]))
  press_all(tab, "home [ x ] space")
  expect words_at_caret(tab) == about and not tab.is_checked("Done: {about}")
  expect top_count(tab) == "7 open"
  expect copy_row(tab, [1, 8]) == `- [ ] \[x] Write the “About us” page` + "\n"
}

test "erasing a note down to [] and a space leaves it a note" {
  tab = open_tab("/")
  tab.type(field([13]), "[]x ")
  press_all(tab, "left backspace end y backspace")
  expect words_at_caret(tab) == "[] " and tab.count(css(".line:focus-within input")) == 0
}
