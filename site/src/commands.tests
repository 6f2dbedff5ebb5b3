// What's particular to one command, to the table of them, or to a phone's bar.
import test_tabs { css, open_tab, role }
import ./driving { field, open_on_touch_screen, shown, type_here }

with test_tabs

test "starting afresh asks first, and can be undone" {
  tab = open_tab("/#9_0")
  for answer in ["Cancel", "Delete everything"] {
    expect shown(tab).size == 9
    tab.click("More")
    tab.click(role(:menuitem, "Start with an empty outline…"))
    tab.click(answer)
  }

  type_here(tab, "Mine")
  expect shown(tab) == ["Mine"] and tab.count(css(".tally")) == 0
  tab.click("Undo")
  tab.click("Undo")
  expect shown(tab).size == 9 and tab.is_disabled("Undo")
}

test "starting afresh says all that can put an end to Undo" {
  tab = open_tab("/")
  tab.click("More")
  tab.click(role(:menuitem, "Start with an empty outline…"))
  for limit in ["leave", "200", "another tab"] { expect tab.has_text(css("dialog"), limit) }
}

test "the help lists the keys, and no two commands share any" {
  keyed = Command.all.filter(command => not command.keys.is_empty())
  expect Set.of(keyed.map(command => Text(command.keys))).size == keyed.size
  tab = open_tab("/")
  tab.press("ctrl+/")
  for command in keyed { expect tab.has_text(role(:dialog), command.label) }
}

test "on a phone, the page fits and a bar stands in for the keys" {
  tab = open_on_touch_screen(size: (360, 740))
  expect not tab.overflows_horizontally(css("html"))
  tab.tap(field([1, 8]))
  tab.tap("Indent")
  expect tab.is_focused(field([1, 3, 8]))
}
