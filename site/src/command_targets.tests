// Which rows a command or a pick acts on: those that its dialog or menu opened on, or else none.
import json
import random
import test_tabs { BrowserTab, css, open_tab, role, wait }
import ./driving {
  Dialog, as_text, field, open_dialog, open_on_touch_screen, open_with, pick, press_all, shown,
  top_count, type_command,
}
import ./rules/nesting { Appearance, Id, root }
import ./rules/outline { Content, Outline }
import ./rules/saved { Saved }

with test_tabs

test "a row's menu acts on that row, and not on the one with the caret" {
  tab = open_tab("/")
  before = shown(tab)
  tab.focus(field([9, 10]))
  tab.click("More for Write the “About us” page")
  tab.click(role(:menuitem, "Delete from here"))
  expect shown(tab) == before[..7] + before[8..]

  tab.right_click("Zoom into Someday")
  tab.click(role(:menuitem, "Mirror to…"))
  expect tab.is_visible("Mirror “Someday” under…") and tab.is_focused("Find a bullet")
}

test "the palette runs a command on the row that had the caret" {
  tab = open_tab("/")
  tab.press_in(field([1, 2]), "ctrl+k")
  type_command(tab, "checkbox")
  expect top_count(tab) == "7 open" and tab.is_focused(field([1, 2]))
}

test "after Back, a pick still moves the row that had the caret" {
  tab = open_tab("/")
  tab.press_in(field([9, 11]), "ctrl+.")
  tab.press_in(field([9, 11, 12]), "ctrl+g")
  tab.back()
  expect tab.texts(css("dialog h2")) == ["Move “Can we borrow the van on Saturday?” under…"]
  pick(tab, "Someday")
  expect tab.is_focused(field([13, 12])) and tab.count(field([9, 11, 7])) == 1
}

test "if another tab deletes the first of two mirrors, Ctrl K doesn't pass to the second" {
  tab = open_with("a \{#90}\nb\na \{mirror of #90}")
  tab.press_in(field([16]), "ctrl+k")
  open_tab("/").press_in(field([16]), "ctrl+shift+backspace")
  wait(1s)
  type_command(tab, "Delete from here")
  expect shown(tab) == ["b", "a"]
}

test "if another tab deletes the first of two mirrors, its menu doesn't pass to the second" {
  tab = open_with("a \{#90}\nb\na \{mirror of #90}")
  tab.click(field([16]))
  tab.click(css(".line:focus-within .more"))
  expect tab.count(css(".selected")) == 1
  open_tab("/").press_in(field([16]), "ctrl+shift+backspace")
  wait(1s)
  expect tab.is_disabled(role(:menuitem, "Delete from here"))
}

test "a row that another tab puts among the selected ones isn't deleted from Ctrl K" {
  tab = open_with("a\nb")
  tab.press("ctrl+k")
  other = open_tab("/")
  other.press_in(field([16]), "end")
  press_all(other, "enter x")
  wait(1s)
  type_command(tab, "Delete from here")
  expect shown(tab).has("x")
}

test "if another tab deletes the row that a picker would move, a pick moves nothing" {
  (tab, other) = (open_tab("/"), open_tab("/"))
  tab.press_in(field([9, 11, 12]), "ctrl+g")
  other.press_in(field([9, 11, 12]), "ctrl+shift+backspace")
  wait(1s)
  expect tab.texts(css("dialog h2")) == ["Move nothing under…"]
  saved = tab.stored(:unsent, "outline")
  pick(tab, "Someday")
  expect tab.count(css("dialog")) == 0 and tab.count(css("textarea:focus, .selected")) == 0
  expect shown(tab) == shown(other) and tab.stored(:unsent, "outline") == saved
  expect tab.is_disabled("Undo") and top_count(tab) == "5 open"
}

test "once a click on the page has taken the caret away, the commands offer nothing for its row" {
  tab = open_tab("/")
  has_caret = each(true, false)
  tab.click(field([13]))
  if not has_caret { tab.click(css("h1")) }
  match each("key", "menu", "side panel") {
    "key" => tab.press("ctrl+k")
    "menu" => {
      tab.click("More")
      tab.click(role(:menuitem, "All commands…"))
    }
    else => tab.click(css("aside button", showing: "All commands…"))
  }

  expect tab.count(role(:option), showing: "Delete from here") == Int(has_caret)
}

test "after a click on the page, only a way that can't reach a row's commands brings the caret back" {
  (way, comes_back) = each(("key", true), ("top bar", true), ("menu", false), ("side panel", false))
  tab = open_tab("/")
  tab.click(field([13]))
  tab.click(css("h1"))
  match way {
    "key" => tab.press("ctrl+/")
    "top bar" => tab.click("Search")
    "menu" => {
      tab.click("More")
      tab.click(role(:menuitem, "Keys and help"))
    }
    else => tab.click(css("aside button", showing: "Keys and help"))
  }

  expect tab.count(css("dialog[open]")) == 1
  tab.press("escape")
  expect tab.is_focused(field([13])) == comes_back
}

test "a phone's bar still acts on the row after a tap on the page" {
  tab = open_on_touch_screen()
  tab.tap(field([1, 8]))
  tab.tap(css("h1"))
  expect tab.count(css("textarea:focus")) == 0
  tab.tap("Indent")
  expect tab.is_focused(field([1, 3, 8]))
}

// The van is in a row or is the title, and `none` stands for typing "((" over it.
test "whatever was opened on a bullet, it can be finished after another tab has deleted that" {
  set_time_limit(120s)
  (dialog, is_title) = (Dialog.all.get(each(0..=Dialog.all.size)), each(false, true))
  if is_title and dialog is some(:move_to | :mirror_to | :places) { return }
  tab = open_tab(if is_title { "/#9_0-11_0-12_0" } else { "/" })
  tab.focus(field([9, 11, 12]))
  if dialog is some(chosen) { open_dialog(tab, chosen) } else { press_all(tab, "ctrl+a ( (") }
  open_tab("/").press_in(field([9, 11]), "ctrl+shift+backspace")
  wait(1s)
  if tab.count(css("dialog input:focus")) > 0 {
    tab.type(css("dialog input"), if dialog == :palette { "Fold everything" } else { "Someday" })
    tab.press("enter")
  } else {
    tab.press("escape")
  }

  expect tab.count(css("dialog[open]")) == 0 and tab.count(css(".toast")) == 0
  text = as_text(tab)
  is_added = dialog is none | some(:mirror_here)
  expect not text.contains("Can we borrow the van on Saturday?")
    and text.contains("Someday \{mirror of") == is_added
}

// The model gives each row a tag of its own, so it can tell twins apart.
data Tagged { tag: Int, item: Id }

// As another tab would, saves an outline with these rows under one heading.
fn save_rows(tab: BrowserTab, rows: [Tagged]) {
  var outline = Outline()
  heading = outline.add(root, 0, Content { text: "Heading" })
  for text in ["2", "3", "4"] { _ = outline.create(Content { text }) }
  outline.nesting.insert(heading, 0, rows.map(row => Appearance { item: row.item }))
  tab.store(:unsent, "outline", json.encode(Saved.of(outline)))
  wait(100ms)
}

fn read(rows: [Tagged]) -> List<Text> { rows.map(row => "{row.item}") }

type Upset = nothing | back | removal | addition | move

test "whatever happens behind the commands, a deletion takes the rows they opened on, or none" {
  set_time_limit(120s)
  upset = Upset.all[each(0..Upset.all.size)]
  var dice = random.new(Int(upset))
  tab = open_tab("/")
  for _ in 0..8 {
    var rows = List<Tagged>()
    for tag in 0..5 { rows.push(Tagged { tag, item: Id(2 + dice.below(3)) }) }
    save_rows(tab, rows)
    if tab.address() != "/#1_0" { tab.click("Zoom into Heading") }
    (first, more) = (dice.below(3), dice.below(3))
    tab.click(css(":nth-child({first + 1} of .line) textarea"))
    if more > 0 { press_all(tab, "escape {"shift+down ".repeat(more)}") }
    aimed_at = rows[first..first + more + 1].list()

    tab.press("ctrl+k")
    match upset {
      :nothing => {}
      :back => tab.back()
      :removal => _ = rows.remove(dice.below(5))
      :addition => rows.insert(dice.below(6), Tagged { tag: 5, item: Id(2 + dice.below(3)) })
      :move => {
        moved = rows.remove(dice.below(5))
        rows.insert(dice.below(5), moved)
      }
    }

    // A move that only swaps twins saves what was there already, which no tab can notice.
    is_unseen = upset == :move and read(rows) == shown(tab)
    if upset is not :nothing | :back { save_rows(tab, rows) }
    is_offered = tab.count(role(:option), showing: "Delete from here") > 0
    expect is_offered or upset is not :nothing | :back
    if is_offered and not is_unseen {
      tab.click(css("[role=option]", showing: "Delete from here"))
      rows.retain(row => not aimed_at.has(row))
    } else {
      tab.press("escape")
    }

    expect shown(tab).filter(words => words != "Heading") == read(rows)
    expect (shown(tab).first() == "Heading") == (upset == :back)
  }
}
