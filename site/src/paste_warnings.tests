// What the page says of lines that don't arrive as they were written.
import test_tabs { BrowserTab, css, open_tab }
import ./driving { copy_row, cut_row, field, open_with, press_all, shown, top_count, warnings }

with test_tabs

const foreign_list = """
  - Fix crash \{#123}
  - [ ] Call Sam \{#90}
  - [x] Call Sam about the lease \{mirror of #90}
  """

const foreign_warnings: List<Text> = [
  `1 line with a tag arrived as an ordinary bullet, not a mirror, and lost its tag: “Fix crash {#123}”.`,
  `1 line that names a mirror didn’t match it, and lost its own words or checkbox: “Call Sam about the lease {mirror of #90}”.`,
]

test "a dropped tag and a dropped edit are each warned of" {
  tab = open_tab("/")
  tab.paste(field([13]), foreign_list)
  expect shown(tab)[19..] == ["Fix crash", "Call Sam", "Call Sam"] and top_count(tab) == "7 open"
  expect tab.texts(css(".places"))[5..] == ["2 places", "2 places"]
  expect warnings(tab) == foreign_warnings
}

test "a mirror that arrives separate is warned of, after a copy or a forgotten cut" {
  tab = open_tab("/")
  was_cut = each(false, true)
  text = if was_cut { cut_row(tab, [9, 3]) } else { copy_row(tab, [9, 3]) }
  if was_cut { tab.reload() }
  tab.press_in(field([1, 3, 5]), "ctrl+enter")
  tab.paste(field([13]), text)
  expect top_count(tab) == "7 open" and tab.value(field([16])) == "Launch checklist"
  expect tab.count(css(".line:has(#text-16_0-18_0) [type=checkbox]:not(:checked)")) == 1
  expect warnings(tab) == [
    `1 line with a tag arrived as an ordinary bullet, not a mirror, and lost its tag: “Launch checklist {#3}”.`,
  ]
}

test "everything pastes into another browser with no warning" {
  home = open_tab("/")
  press_all(home, "ctrl+a ctrl+c")
  away = open_with(home.copied() else "", browser: "away")
  expect top_count(away) == "6 open" and warnings(away).is_empty()
  expect away.texts(css(".places")) == ["2 places", "3 places", "2 places", "3 places"]
}
