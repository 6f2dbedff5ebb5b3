import test_tabs { BrowserTab, css, open_tab, wait }
import ../driving { field, shown }

with test_tabs

// Picks a bullet up, and holds it this many pixels below the top of a row.
fn hold(tab: BrowserTab, name: Str, over: [Int], down: F64) {
  tab.hover("Zoom into {name}")
  tab.pointer_down()
  tab.point_at(field(over), 40.0, down)
}

test "a bullet is dropped above, into or below a row" {
  tab = open_tab("/")
  for (down, position, landing) in [
    (3.0, 1, field([1, 13])),
    (15.0, 2, field([1, 2, 13])),
    (27.0, 2, field([1, 13])),
  ] {
    hold(tab, "Someday", [1, 2], down)
    tab.pointer_up()
    expect shown(tab)[position] == "Someday" and tab.count(landing) == 1
    tab.click("Undo")
  }
}

test "a drop with Alt leaves a mirror" {
  tab = open_tab("/")
  hold(tab, "Questions for Noor", [13], 15.0)
  tab.key_down("alt")
  expect tab.is_visible("Mirror “Questions for Noor”")
  tab.pointer_up()
  expect tab.count(field([9, 11])) == 1 and tab.count(field([13, 11])) == 1
}

test "a drop into itself through a mirror is warned of, and then refused" {
  tab = open_tab("/")
  before = shown(tab)
  hold(tab, "Monday meeting", [1, 3, 5], 15.0)
  expect tab.is_visible("A branch can’t go inside itself")
  tab.pointer_up()
  expect shown(tab) == before and tab.has_text(css(".toast"), "inside itself")
}

test "Escape cancels a drag" {
  tab = open_tab("/")
  hold(tab, "Someday", [1, 2], 15.0)
  expect tab.count(css(".drag-label")) == 1
  tab.press("escape")
  tab.pointer_up()
  expect tab.is_disabled("Undo") and tab.count(css(".drag-label")) == 0
}

test "a drop does nothing if another tab has deleted what's held" {
  (tab, other) = (open_tab("/"), open_tab("/"))
  hold(tab, "Monday meeting", [1, 2], 15.0)
  other.press_in(field([9]), "ctrl+shift+backspace")
  wait(1s)
  tab.pointer_up()
  expect shown(tab) == shown(other) and tab.count(field([13])) == 1
}
