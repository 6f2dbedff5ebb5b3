// Typing "((" over a row's words, to open the picker.
import test_tabs { BrowserTab, css, open_tab, role, wait }
import ./driving { field, press_all, shown, top_count, words_at_caret }

with test_tabs

fn type_over(tab: BrowserTab, target: Str) {
  tab.focus(target)
  press_all(tab, "ctrl+a ( (")
  expect tab.is_visible("Which branch should appear here?")
}

fn pick(tab: BrowserTab, query: Str) {
  tab.type("Find a bullet", query)
  tab.press("enter")
}

test "a branch keeps its name, and the pick lands after it" {
  tab = open_tab("/")
  before = shown(tab)
  type_over(tab, field([9, 3]))
  pick(tab, "Someday")
  someday: List<Text> = ["Someday", "Try a rye sourdough", "Fix the proofing drawer"]
  expect shown(tab) == before[..15] + someday + before[15..] and tab.is_focused(field([9, 13]))
}

test "Esc gives the words back, to a mirror or a plain bullet" {
  tab = open_tab("/")
  tab.click("Unfold Someday")
  (before, saved) = (shown(tab), tab.stored(:unsent, "outline"))
  type_over(tab, each(field([9, 3]), field([13, 14])))
  tab.press("escape")
  expect shown(tab) == before and tab.stored(:unsent, "outline") == saved
}
