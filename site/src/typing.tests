import test_tabs { css, open_tab }
import ./driving { field, shown, top_count, type_here, words_at_caret }

with test_tabs

test "what's typed in one appearance shows in the others" {
  tab = open_tab("/")
  tab.type(field([1, 3, 5]), "Proofread the café menu")
  expect tab.value(field([9, 3, 5])) == "Proofread the café menu"

  tab.press("enter")
  type_here(tab, "Buy a domain")
  expect shown(tab).count(words => words == "Buy a domain") == 2
  expect top_count(tab) == "7 open"
}

test "Enter splits at the caret, and Backspace puts the row and the caret back" {
  tab = open_tab("/")
  tab.type(field([1, 2]), "née")
  tab.press("left")
  tab.press("enter")
  expect shown(tab)[1..3] == ["né", "e"] and words_at_caret(tab) == "e"
  tab.press("backspace")
  tab.press("x")
  expect words_at_caret(tab) == "néxe"
}

test "the arrows go from row to row" {
  tab = open_tab("/")
  tab.press_in(field([1, 2]), "down")
  expect tab.is_focused(field([1, 3]))
  tab.press("end")
  tab.press("right")
  expect tab.is_focused(field([1, 3, 4]))
  tab.press("left")
  tab.press("up")
  expect tab.is_focused(field([1, 2]))
}

test "Up stays in a long row until it has been through its lines" {
  tab = open_tab("/")
  tab.paste(field([1, 2]), "many words ".repeat(12))
  tab.press("up")
  expect tab.is_focused(field([1, 2]))
}

test "Backspace says once why it won't join a mirror" {
  tab = open_tab("/")
  before = shown(tab)
  tab.press_in(field([1, 3]), "home")
  for _ in 0..3 { tab.press("backspace") }
  expect tab.count(css(".toast")) == 1
  expect shown(tab) == before and tab.has_text(css(".toast"), "A mirror can’t be joined")
}

test "erasing a mirror with Backspace leaves its words and children in the other place" {
  tab = open_tab("/")
  before = shown(tab)
  tab.press_in(field([1, 3]), "end")
  for _ in 0..="Launch checklist".size { tab.press("backspace") }
  expect shown(tab) == before[..2] + before[7..] and tab.is_focused(field([1, 2]))
}
