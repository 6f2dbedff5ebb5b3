import test_tabs { BrowserTab, css, open_tab, role, wait }
import ../driving { field, open_on_touch_screen, shown }

with test_tabs

// Picks a bullet up, and holds it this many pixels below the top of a row.
fn hold(tab: BrowserTab, name: Str, over: [Int], down: F64) {
  tab.hover("Zoom into {name}")
  tab.pointer_down()
  tab.point_at(field(over), 40.0, down)
}

test "a bullet is dropped above, into or below a row" {
  tab = open_tab("/")
  for (down, position, landing) in [
    (3.0, 1, field([1, 13])),
    (15.0, 2, field([1, 2, 13])),
    (27.0, 2, field([1, 13])),
  ] {
    hold(tab, "Someday", [1, 2], down)
    tab.pointer_up()
    expect shown(tab)[position] == "Someday" and tab.count(landing) == 1
    tab.click("Undo")
  }
}

test "a drop with Alt leaves a mirror" {
  tab = open_tab("/")
  hold(tab, "Questions for Noor", [13], 15.0)
  tab.key_down("alt")
  expect tab.is_visible("Mirror “Questions for Noor”")
  tab.pointer_up()
  expect tab.count(field([9, 11])) == 1 and tab.count(field([13, 11])) == 1
}

test "a drop into itself through a mirror is warned of, and then refused" {
  tab = open_tab("/")
  before = shown(tab)
  hold(tab, "Monday meeting", [1, 3, 5], 15.0)
  expect tab.is_visible("A branch can’t go inside itself")
  tab.pointer_up()
  expect shown(tab) == before and tab.has_text(css(".toast"), "inside itself")
}

test "Escape cancels a drag" {
  tab = open_tab("/")
  hold(tab, "Someday", [1, 2], 15.0)
  expect tab.count(css(".drag-label")) == 1
  tab.press("escape")
  tab.pointer_up()
  expect tab.is_disabled("Undo") and tab.count(css(".drag-label")) == 0
}

test "a drop does nothing if another tab has deleted what's held" {
  (tab, other) = (open_tab("/"), open_tab("/"))
  hold(tab, "Monday meeting", [1, 2], 15.0)
  other.press_in(field([9]), "ctrl+shift+backspace")
  wait(1s)
  tab.pointer_up()
  expect shown(tab) == shown(other) and tab.count(field([13])) == 1
}

// Opens the page on a touch screen, and puts a finger on Someday's bullet.
fn touch_someday() -> BrowserTab {
  tab = open_on_touch_screen(size: (800, 1200))
  tab.finger_down("Zoom into Someday", 8.0, 8.0)
  tab
}

fn slide_over(tab: BrowserTab, row: [Int]) {
  tab.finger_move(field(row), 40.0, tab.bounding_box(field(row)).height / 2.0)
}

test "a finger that rests on a bullet lifts it, and drops it where it lets go" {
  tab = touch_someday()
  wait(1s)
  slide_over(tab, [1, 2])
  expect tab.has_text(css(".drag-label"), "Move “Someday”")
  tab.finger_up()
  expect tab.count(field([1, 2, 13])) == 1 and tab.count(field([13])) == 0
  expect tab.texts(css("h1")) == ["All notes"] and tab.count(css(".drag-label")) == 0
}

test "a finger that slides at once, or is interrupted, moves nothing" {
  is_interrupted = each(false, true)
  tab = touch_someday()
  if is_interrupted { wait(1s) }
  slide_over(tab, [1, 2])
  expect tab.count(css(".drag-label")) == Int(is_interrupted)
  if is_interrupted { tab.cancel_touch() } else { tab.finger_up() }
  expect tab.is_disabled("Undo") and tab.count(css(".drag-label")) == 0
}

// A phone sends this event on a long press, though the test's browser doesn't.
test "a finger that rests on a bullet doesn't open its menu" {
  tab = touch_someday()
  wait(1s)
  tab.fire_event("Zoom into Someday", "contextmenu")
  expect tab.count(role(:menu)) == 0
  tab.cancel_touch()
  tab.fire_event("Zoom into Someday", "contextmenu")
  expect tab.count(role(:menu)) == 1
}

test "a drop just below an unfolded row goes before its first child" {
  tab = open_tab("/")
  hold(tab, "Someday", [1, 3], 27.0)
  tab.pointer_up()
  expect shown(tab)[2..5] == ["Launch checklist", "Someday", "Photograph the bread"]
  expect tab.count(field([9, 3, 13])) == 1
}

test "dragging one of the selected rows takes them all" {
  tab = open_tab("/")
  tab.press_in(field([1, 3, 5]), "escape")
  tab.press("shift+down")
  tab.hover(css(".line:has(#text-1_0-3_0-6_0) .bullet"))
  tab.pointer_down()
  tab.point_at(field([1]), 40.0, 3.0)
  tab.pointer_up()
  expect shown(tab)[..2] == ["Proofread the menu", "Test a card payment"] and shown(tab).size == 17
}

test "a drop does nothing if what's held has been hidden, by another tab's tick" {
  (tab, other) = (open_tab("/"), open_tab("/"))
  tab.click("Hide done")
  hold(tab, "Write the “About us” page", [1, 2], 15.0)
  other.press_in(field([1, 8]), "ctrl+enter")
  wait(1s)
  tab.pointer_up()
  expect tab.is_disabled("Undo") and other.count(field([1, 8])) == 1
}
