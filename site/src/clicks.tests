// Double and triple clicks, whose first click may move the rows.
import test_tabs { BrowserTab, css, open_tab, role, wait }
import ./driving {
  field, open_on_touch_screen, open_with, press_all, shown, top_count, words_at_caret,
}

with test_tabs

fn open_to_dos() -> BrowserTab {
  tab = open_with("[ ] Aaaa\n[ ] Bbbb\n[ ] Cccc")
  tab.press("ctrl+o")
  tab
}

fn tick_first_and_point_at_second(tab: BrowserTab) {
  tab.press_in(field([16]), "ctrl+enter")
  tab.point_at(field([17]), 15.0, 15.0)
}

test "a double click below a row that has just been ticked selects the word that was clicked" {
  tab = open_to_dos()
  tick_first_and_point_at_second(tab)
  tab.double_click(field([17]))
  tab.press("x")
  wait(2s)
  expect shown(tab) == ["x", "Cccc"] and top_count(tab) == "2 open"
  expect tab.texts(css(".hidden-count")) == ["1 hidden"]
}

test "after one click, the ticked row goes by itself within a second" {
  tab = open_to_dos()
  tick_first_and_point_at_second(tab)
  tab.click(field([17]))
  wait(1s)
  expect shown(tab) == ["Bbbb", "Cccc"] and words_at_caret(tab) == "Bbbb"
}

fn tick_second_and_click_third() -> BrowserTab {
  tab = open_to_dos()
  tab.press_in(field([17]), "ctrl+enter")
  tab.click(field([18]))
  expect shown(tab) == ["Aaaa", "Bbbb", "Cccc"]
  tab
}

test "while a finished row waits for a second click, the keys already pass over it" {
  tab = tick_second_and_click_third()
  press_all(tab, "up x")
  wait(2s)
  expect shown(tab) == ["Aaaax", "Cccc"] and tab.texts(css(".hidden-count")) == ["1 hidden"]
}

test "a finished row that's clicked while it waits gets the caret, and stays" {
  tab = tick_second_and_click_third()
  tab.click(field([17]))
  tab.press("x")
  wait(2s)
  expect shown(tab) == ["Aaaa", "Bbbbx", "Cccc"] and tab.is_checked("Done: Bbbbx")
  expect tab.count(css(".hidden-count")) == 0
}

test "a double click on a checkbox doesn't tick the to-do that comes up in its place" {
  tab = open_to_dos()
  tab.click(field([18]))
  tab.double_click("Done: Aaaa")
  wait(1s)
  expect shown(tab) == ["Bbbb", "Cccc"] and top_count(tab) == "2 open"
}

test "a double click on a search's result leaves the caret in the bullet that was found" {
  tab = open_tab("/")
  tab.press("ctrl+f")
  tab.type("Search for", "rye")
  tab.double_click(role(:option))
  expect words_at_caret(tab) == "Try a rye sourdough"
}

// Things to click, each of which lets a finished row go, or takes itself from under the pointer.
type Part = words | checkbox | bullet | more | add | result | choice | command | menu_item

fn bring_up(tab: BrowserTab, part: Part, row: Str) -> Text {
  match part {
    :words => return css("#text-{row}")
    :checkbox => return css(".line:has(#text-{row}) input")
    :bullet | :more => return css(".line:has(#text-{row}) .{part.name}")
    :add => return "Add a bullet"
    :result => press_all(tab, "ctrl+f r y e")
    :choice => press_all(tab, "ctrl+g s o m e d a y")
    :command => press_all(tab, "ctrl+k o u t d e n t")
    :menu_item => {
      tab.click(css(".line:has(#text-{row}) .more"))
      return role(:menuitem, "Tick or untick")
    }
  }

  role(:option)
}

test "wherever it lands, a double click reaches no bullet that a single click doesn't" {
  set_time_limit(120s)
  part = Part.all[each(0..Part.all.size)]
  outcomes = ["once", "twice"].map(times => {
    tab = open_tab("/", browser: times)
    tab.press("ctrl+o")
    tab.press_in(field([1, 3, 5]), "ctrl+enter")
    target = bring_up(tab, part, "1_0-3_0-6_0")
    if times == "once" { tab.click(target) } else { tab.double_click(target) }
    wait(1s)
    if tab.count(role(:menu)) > 0 { tab.press("escape") }
    (
      tab.attribute(css(":focus"), "id"),
      tab.texts(css("aside h2")),
      tab.address(),
      shown(tab),
      tab.stored(:unsent, "outline"),
    )
  })

  expect outcomes[1] == outcomes[0]
}

test "a button that's clicked twice goes on with one bullet, but not to the next" {
  tab = open_on_touch_screen()
  tab.tap(field([1, 3, 5]))
  tab.double_click("Move down")
  expect shown(tab)[4..7]
    == ["Test a card payment", "Ask Noor about delivery zones", "Proofread the menu"]
  wait(1s)
  tab.double_click("Delete from here")
  expect shown(tab).size == 17 and top_count(tab) == "5 open"
}
