import test_tabs { css, open_tab, role }
import ../driving { field }

with test_tabs

test "a search lists every path to a match, and goes to the one that's picked" {
  tab = open_tab("/")
  tab.press_in(field([1, 2]), "ctrl+f")
  tab.type("Search for", "noor")
  expect tab.texts(css(".match")) == ["Ask Noor about delivery zones", "Questions for Noor"]
  expect tab.texts(role(:option)) == [
    "Launch the bakery’s website › Launch checklist",
    "Monday meeting › Launch checklist",
    "Monday meeting › Questions for Noor",
    "Monday meeting",
  ]
  expect tab.is_visible("2 bullets in 4 places")
  tab.press("down")
  tab.press("enter")
  expect tab.is_focused(field([9, 3, 7]))
}

test "a search reaches what's folded, and outside the zoom" {
  tab = open_tab("/#9_0")
  tab.click("Search")
  tab.type("Search for", "rye bread")
  expect tab.is_visible("No bullet has those words.")
  tab.type("Search for", "rye")
  tab.press("enter")
  expect tab.is_focused(field([13, 14]))
}

test "Escape goes back to where the typing was" {
  tab = open_tab("/")
  tab.press_in(field([1, 2]), "ctrl+f")
  tab.press("escape")
  expect tab.is_focused(field([1, 2]))
}

test "any kind of space parts a search's words, such as the one that a Japanese keyboard types" {
  space = each("\u{3000}", "\u{a0}")
  tab = open_tab("/")
  tab.press("ctrl+f")
  tab.paste("Search for", space)
  expect tab.count(role(:option)) == 0
  tab.paste("Search for", "noor{space}ask")
  expect tab.texts(css(".match")) == ["Ask Noor about delivery zones"]
  expect tab.texts(css("mark")) == ["Ask", "Noor"]
}
