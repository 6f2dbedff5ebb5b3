import test_tabs { css, open_tab }

with test_tabs

test "the sample's counts take each to-do once" {
  tab = open_tab("/")

  // Ten open boxes are in the outline, and they are six different to-dos.
  expect tab.texts(css("header .tally")) == ["6 open"]
  expect tab.texts(css(".line .tally"))
    == ["4 open", "3 open", "4 open", "3 open", "2 open", "1 open"]
  expect tab.attribute(css("header .progress"), "stroke-dasharray") == "2 8"
}

test "each mirror says how many places it has" {
  tab = open_tab("/")
  expect tab.texts(css(".places")) == ["2 places", "3 places", "2 places", "3 places", "3 places"]
}
