// A command leaves the same caret or selection, however it's run.
import test_tabs { BrowserTab, css, open_tab, role }
import ./driving { field, press_all, run_from_palette, shown, words_at_caret }

with test_tabs

// "Questions for Noor" is under "Monday meeting" twice.
fn open_with_twins() -> BrowserTab {
  tab = open_tab("/")
  tab.press_in(field([9, 11]), "ctrl+d")
  tab.type("Find a bullet", "Monday meeting")
  tab.press("enter")
  tab
}

fn selected(tab: BrowserTab) -> List<Text> {
  List.filled_by(tab.count(css(".selected")), index => {
    tab.value(css(":nth-child({index + 1} of .selected) textarea"))
  })
}

test "Ungroup from Ctrl K, on the first of two mirrors, selects the rows that came up" {
  tab = open_with_twins()
  tab.click(field([9, 11]))
  run_from_palette(tab, "Ungroup")
  expect selected(tab) == ["Ask Noor about delivery zones", "Can we borrow the van on Saturday?"]
  tab.press("ctrl+g")
  expect tab.texts(css("dialog h2")) == ["Move 2 bullets under…"]
}

test "Undo from Ctrl K selects the row that it brings back" {
  tab = open_tab("/")
  tab.press_in(field([1, 8]), "escape")
  tab.press("delete")
  tab.click(field([13]))
  run_from_palette(tab, "Undo")
  expect selected(tab) == ["Write the “About us” page"]
  tab.press("ctrl+g")
  expect tab.texts(css("dialog h2")) == ["Move “Write the “About us” page” under…"]
}

test "from a row's menu or the side panel, a command leaves the caret where its key would" {
  tab = open_tab("/")
  tab.focus(field([13]))
  press_all(tab, "home right right right right")
  if each(true, false) {
    tab.click("More for Someday")
    tab.click(role(:menuitem, "Indent"))
  } else {
    tab.click(css("aside button", showing: "Indent"))
  }

  tab.press("-")
  expect tab.value(field([9, 13])) == "Some-day"
}

test "the caret is back after a dialog that a menu or a button opened" {
  tab = open_tab("/")
  tab.focus(field([13]))
  press_all(tab, "home right right right right")
  match each("Search", "Keys and help", "Start with an empty outline…") {
    "Search" => tab.click("Search")
    item => {
      tab.click("More")
      tab.click(role(:menuitem, item))
    }
  }

  press_all(tab, "escape -")
  expect tab.value(field([13])) == "Some-day"
}
