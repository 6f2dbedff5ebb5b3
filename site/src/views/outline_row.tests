import test_tabs { css, open_tab }
import ../driving { field, open_with }

with test_tabs

test "each mirror's row names one other parent, and follows its renaming" {
  tab = open_tab("/")
  expect tab.texts(css(".also")) == [
    "also in Monday meeting",
    "also in Questions for Noor",
    "also in Launch the bakery’s website",
    "also in Questions for Noor",
    "also in Launch checklist",
  ]
  expect tab.count(css(".mirror .also")) == 5
  tab.type(field([9]), "")
  expect tab.texts(css(".also"))[0] == "also in Untitled"
}

test "the top level is named as such, and twins with no other parent say nothing" {
  tab = open_with("a \{#90}\nb\n  a \{mirror of #90}\n  c \{#91}\n  c \{mirror of #91}")
  expect tab.texts(css(".also")) == ["also in b", "also at the top level"]
}

test "a long name is shortened, and takes no room from the words on a phone" {
  long = "The spring fair, and all that has to be baked for it"
  tab = open_with("{long}\n  List \{#90}\nb\n  List \{mirror of #90}\n  List \{mirror of #90}")
  expect tab.texts(css(".also"))[1] == "also in The spring fair, and all that has to be…"
  tab.resize(320, 740)
  named = tab.bounding_box(field([18, 17]))
  expect not tab.overflows_horizontally(css("html"))
  tab.press_in(field([16]), "ctrl+shift+backspace")
  expect tab.count(css(".also")) == 0 and tab.bounding_box(field([18, 17])).width == named.width
}
