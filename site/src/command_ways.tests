// A command leaves the same caret or selection, however it's run.
import json
import test_tabs { BrowserTab, css, open_tab, role }
import ./commands { Command }
import ./driving { field, pick, press_all, run_from_palette, selected }
import ./rules/pasting
import ./rules/saved { Saved }
import ./views/row_menu
import ./views/side_panel
import ./views/top_bar

with test_tabs

// "Questions for Noor" is under "Monday meeting" twice.
fn open_with_twins() -> BrowserTab {
  tab = open_tab("/")
  tab.press_in(field([9, 11]), "ctrl+d")
  pick(tab, "Monday meeting")
  tab
}

test "Ungroup from Ctrl K, on the first of two mirrors, selects the rows that came up" {
  tab = open_with_twins()
  tab.click(field([9, 11]))
  run_from_palette(tab, "Ungroup")
  expect selected(tab) == ["Ask Noor about delivery zones", "Can we borrow the van on Saturday?"]
  tab.press("ctrl+g")
  expect tab.texts(css("dialog h2")) == ["Move 2 bullets under…"]
}

test "Undo from Ctrl K selects the row that it brings back" {
  tab = open_tab("/")
  tab.press_in(field([1, 8]), "escape")
  tab.press("delete")
  tab.click(field([13]))
  run_from_palette(tab, "Undo")
  expect selected(tab) == ["Write the “About us” page"]
  tab.press("ctrl+g")
  expect tab.texts(css("dialog h2")) == ["Move “Write the “About us” page” under…"]
}

test "from a row's menu or the side panel, a command leaves the caret where its key would" {
  tab = open_tab("/")
  tab.focus(field([13]))
  press_all(tab, "home right right right right")
  if each(true, false) {
    tab.click("More for Someday")
    tab.click(role(:menuitem, "Indent"))
  } else {
    tab.click(css("aside button", showing: "Indent"))
  }

  tab.press("-")
  expect tab.value(field([9, 13])) == "Some-day"
}

test "the caret is back after a dialog that a menu or a button opened" {
  tab = open_tab("/")
  tab.focus(field([13]))
  press_all(tab, "home right right right right")
  match each("Search", "Keys and help", "Start with an empty outline…") {
    "Search" => tab.click("Search")
    item => {
      tab.click("More")
      tab.click(role(:menuitem, item))
    }
  }

  press_all(tab, "escape -")
  expect tab.value(field([13])) == "Some-day"
}

const meeting = """
  - Meeting
    - Agenda
    - Questions \{#3}
      - [ ] Van
    - Questions \{mirror of #3}
    - Minutes
    - Dates
  """

// The cursor is in the first of two mirrors, where Undo and Redo would each select another row.
fn start_afresh(tab: BrowserTab, is_selecting: Bool) {
  tab.store(:unsent, "outline", json.encode(Saved.of(pasting.outline_of(meeting))), is_heard: false)
  tab.store(:local, "hide_done", none, is_heard: false)
  if tab.address() != "/#1_0" { tab.visit("/#1_0") }
  tab.reload()
  tab.press_in(field([1, 5]), "escape")
  press_all(tab, "delete delete ctrl+z")
  tab.focus(field([1, 3]))
  press_all(tab, if is_selecting { "escape shift+down" } else { "home right" })
}

type Way = keys | palette | row_menu | top_menu | side_panel | top_bar

fn ways_to(command: Command, is_selecting: Bool) -> List<Way> {
  Way.all.filter(way => match way {
    // In a field, these two keys are for its words.
    :keys => not command.keys.is_empty() and (is_selecting or command is not :copy_rows | :cut_rows)
    :palette => command != :palette
    :row_menu => row_menu.groups.any(group => group.has(command))
    :top_menu => top_bar.more_commands.has(command)
    :side_panel => side_panel.first_commands.has(command)
    :top_bar => command is :search | :undo | :redo | :as_text
  })
}

fn run_by(tab: BrowserTab, way: Way, command: Command) {
  match way {
    :keys => tab.press(command.keys.replace("mod", "ctrl"))
    :palette => run_from_palette(tab, command.label)
    :row_menu | :top_menu => {
      tab.click(if way == :top_menu { "More" } else { css(".line:has(#text-1_0-3_0) .more") })
      tab.click(role(:menuitem, command.label))
    }
    :side_panel => tab.click(css("aside [role=group] button", showing: command.label))
    :top_bar => tab.click(role(:button, command.label))
  }
}

// Gets through any dialog. A letter then shows where in its row the caret is.
fn outcome(tab: BrowserTab) -> Text {
  heading = tab.texts(css("dialog h2"))
  if tab.count("Find a bullet") > 0 {
    pick(tab, "Dates")
  } else if tab.count(css("dialog[open]")) > 0 {
    tab.press("escape")
  }

  is_selecting = tab.count(css(".selected")) > 0
  expect tab.is_focused(if is_selecting { css("#rows") } else { css("textarea:focus") })
  focused = tab.attribute(css(":focus"), "id") else ""
  tab.press("z")
  "{heading} {focused} {selected(tab)} {tab.stored(:unsent, "outline") else ""} {tab.address()}"
}

test "every command has one outcome, with a caret or a selection that's ready, however it's run" {
  set_time_limit(120s)
  (command, is_selecting) = (Command.all[each(0..Command.all.size)], each(false, true))
  tab = open_tab("/#1_0")
  outcomes = ways_to(command, is_selecting).map(way => {
    start_afresh(tab, is_selecting)
    run_by(tab, way, command)
    outcome(tab)
  })

  for other in outcomes[1..] { expect other == outcomes[0] }
}
