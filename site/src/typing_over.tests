// Typing "((" over a row's words, to open the picker.
import test_tabs { BrowserTab, css, open_tab, role, wait }
import ./driving { as_text, field, pick, press_all, shown, top_count, top_level, words_at_caret }

with test_tabs

fn type_over(tab: BrowserTab, target: Str) {
  tab.focus(target)
  press_all(tab, "ctrl+a ( (")
  expect tab.is_visible("Which branch should appear here?")
}

test "a branch keeps its name, and the pick lands after it" {
  tab = open_tab("/")
  before = shown(tab)
  type_over(tab, field([9, 3]))
  pick(tab, "Someday")
  someday: List<Text> = ["Someday", "Try a rye sourdough", "Fix the proofing drawer"]
  expect shown(tab) == before[..15] + someday + before[15..] and tab.is_focused(field([9, 13]))
}

test "Esc gives the words back, to a mirror or a plain bullet" {
  tab = open_tab("/")
  tab.click("Unfold Someday")
  (before, saved) = (shown(tab), tab.stored(:unsent, "outline"))
  type_over(tab, each(field([9, 3]), field([13, 14])))
  tab.press("escape")
  expect shown(tab) == before and tab.stored(:unsent, "outline") == saved
}

// Each kind of row that has words, with the address that shows it.
table Target  | address: Str | id: Str        | is_replaced: Bool {
  mirror      | "/"          | "9_0-11_0-7_0" | true
  mirror_tree | "/"          | "9_0-3_0"      | false
  plain       | "/"          | "9_0-10_0"     | true
  plain_tree  | "/"          | "9_0-11_0"     | false
  title       | "/#9_0-10_0" | "9_0-10_0"     | false
}

type Ending = escape | click_outside | reload | other_tab | pick | undone_pick

test "however the picker closes, a row that's still there has its words" {
  set_time_limit(120s)
  (target, ending) = (Target.all[each(0..Target.all.size)], Ending.all[each(0..Ending.all.size)])
  tab = open_tab(target.address)
  row = css("#text-{target.id}")
  (words, before) = (tab.value(row), shown(tab))
  type_over(tab, row)
  match ending {
    :escape => tab.press("escape")
    :click_outside => {
      tab.point_at(css("dialog"), -20.0, -20.0)
      tab.pointer_down()
      tab.pointer_up()
    }
    :reload => tab.reload()
    :other_tab => {
      open_tab("/#13_0").press_in(field([13, 14]), "x")
      wait(1s)
      tab.press("escape")
    }
    :pick | :undone_pick => pick(tab, "Goal")
  }

  if ending == :undone_pick { tab.press("ctrl+z") }
  expect tab.count(css("dialog")) == 0
  if ending == :pick and target.is_replaced {
    expect tab.count(row) == 0 and shown(tab).size == before.size and not shown(tab).has("")
  } else {
    expect tab.value(row) == words
    if ending != :pick { expect shown(tab) == before }
  }
}

test "what comes back is what was typed over, and not what was erased before that" {
  (erased, due) = each((10, "Launch"), (16, ""))
  tab = open_tab("/")
  tab.press_in(field([9, 3]), "end")
  for _ in 0..erased { tab.press("backspace") }
  press_all(tab, if due.is_empty() { "( ( escape" } else { "ctrl+a ( ( escape" })
  expect tab.value(field([1, 3])) == due
  tab.press("x")
  expect words_at_caret(tab) == "{due}x"
}

test "a pick doesn't replace a row that another tab has since reworded" {
  tab = open_tab("/")
  type_over(tab, field([9, 10]))
  open_tab("/").type(field([9, 10]), "Theirs")
  wait(1s)
  pick(tab, "Goal")
  expect shown(tab)[9] == "Theirs" and shown(tab)[10].starts_with("Goal")
}

test "a pick over a half-erased mirror gives its other places the words from before the erasing" {
  tab = open_tab("/")
  tab.press_in(field([1, 3, 7]), "end")
  press_all(tab, "backspace backspace")
  type_over(tab, field([1, 3, 7]))
  pick(tab, "Goal")
  expect tab.value(field([9, 11, 7])) == "Ask Noor about delivery zones"
  expect tab.texts(css(".toast")).size == 1
    and tab.has_text(css(".toast"), "from a branch that’s in 2 places")
}

test "the row that's typed over isn't offered" {
  tab = open_tab("/")
  type_over(tab, field([1, 2]))
  tab.type("Find a bullet", each("Goal", "Someday"))
  expect tab.count(role(:option)) == Int(tab.value("Find a bullet") == "Someday")
}

test "both brackets may come at once, as from a paste" {
  tab = open_tab("/")
  tab.click("Add a bullet")
  tab.paste(field([16]), "((")
  tab.press("escape")
  expect tab.value(field([16])) == ""
}

test "if another tab deletes the blank row, the pick lands at the end of the rows" {
  tab = open_tab("/")
  tab.press_in(field([13]), "end")
  press_all(tab, "enter ( (")
  open_tab("/").press_in(field([16]), "backspace")
  wait(1s)
  pick(tab, "Questions for Noor")
  expect tab.count(css("dialog")) == 0 and tab.count(css(".toast")) == 0
  expect top_level(tab) == [1, 9, 13, 11] and top_count(tab) == "6 open"
}

test "if another tab deletes the branch that has the row, the words that were typed over stay gone" {
  tab = open_tab("/")
  type_over(tab, field([9, 11, 12]))
  open_tab("/").press_in(field([9, 11]), "ctrl+shift+backspace")
  wait(1s)
  pick(tab, "Someday")
  expect tab.count(css("dialog")) == 0 and top_level(tab) == [1, 9, 13, 13]
  expect not as_text(tab).contains("van") and top_count(tab) == "5 open"
}
