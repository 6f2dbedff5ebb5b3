// What the page says of lines that don't arrive as they were written.
import test_tabs { BrowserTab, css, open_tab }
import ./driving { copy_row, cut_row, field, open_with, press_all, shown, top_count, warnings }

with test_tabs

const foreign_list = """
  - Fix crash \{#123}
  - [ ] Call Sam \{#90}
  - [x] Call Sam about the lease \{mirror of #90}
  """

const foreign_warnings: List<Text> = [
  `1 line with a tag arrived as an ordinary bullet, not a mirror, and lost its tag: “Fix crash {#123}”.`,
  `1 line that names a mirror didn’t match it, and lost its own words or checkbox: “Call Sam about the lease {mirror of #90}”.`,
]

test "a dropped tag and a dropped edit are each warned of" {
  tab = open_tab("/")
  tab.paste(field([13]), foreign_list)
  expect shown(tab)[19..] == ["Fix crash", "Call Sam", "Call Sam"] and top_count(tab) == "7 open"
  expect tab.texts(css(".places"))[5..] == ["2 places", "2 places"]
  expect warnings(tab) == foreign_warnings
}

test "a mirror that arrives separate is warned of, after a copy or a forgotten cut" {
  tab = open_tab("/")
  was_cut = each(false, true)
  text = if was_cut { cut_row(tab, [9, 3]) } else { copy_row(tab, [9, 3]) }
  if was_cut { tab.reload() }
  tab.press_in(field([1, 3, 5]), "ctrl+enter")
  tab.paste(field([13]), text)
  expect top_count(tab) == "7 open" and tab.value(field([16])) == "Launch checklist"
  expect tab.count(css(".line:has(#text-16_0-18_0) [type=checkbox]:not(:checked)")) == 1
  expect warnings(tab) == [
    `1 line with a tag arrived as an ordinary bullet, not a mirror, and lost its tag: “Launch checklist {#3}”.`,
  ]
}

test "everything pastes into another browser with no warning" {
  home = open_tab("/")
  press_all(home, "ctrl+a ctrl+c")
  away = open_with(home.copied() else "", browser: "away")
  expect top_count(away) == "6 open" and warnings(away).is_empty()
  expect away.texts(css(".places")) == ["2 places", "3 places", "2 places", "3 places"]
}

type Way = in_row | in_blank_row | in_title | on_selection | with_no_cursor | from_file

fn bring_in(text: Str, way: Way) -> BrowserTab {
  tab = open_tab("/#13_0")
  match way {
    :in_row => tab.paste(field([13, 14]), text)
    :in_blank_row => {
      tab.click("Add a bullet")
      tab.paste(field([13, 16]), text)
    }
    :in_title => tab.paste("Title", text)
    :on_selection => {
      tab.press("down")
      tab.paste(css("#rows"), text)
    }
    :with_no_cursor => tab.paste(css("#rows"), text)
    :from_file => {
      tab.add_file("list.txt", "text/plain", text.bytes)
      tab.click("Copy out as text…")
      tab.type(css("[type=file]"), "list.txt")
    }
  }

  tab
}

test "every way of bringing text in warns alike, and only if it isn't refused" {
  set_time_limit(120s)
  way = Way.all[each(0..Way.all.size)]
  if each(true, false) {
    expect warnings(bring_in(foreign_list, way)) == foreign_warnings
  } else {
    looping = "{foreign_list}\n- A \{#91}\n  - A \{mirror of #91}"
    expect warnings(bring_in(looping, way))
      == ["That would put a branch inside itself, so nothing was changed."]
  }
}

test "each warning counts its lines, and quotes the first as it was written" {
  text = """
    * Plain

    * [ ] Agent \{#007}
    * Someday \{mirror of #13}
    * Unknown \{mirror of #77}
    * [ ] Pay \{#90}
    * [x] Pay \{mirror of #90}
    * [ ] Pay \{mirror of #90}
    * [ ] Paid \{mirror of #90}
    """
  tab = open_tab("/")
  tab.paste(field([1]), text)
  expect warnings(tab) == [
    `2 lines with tags arrived as ordinary bullets, not mirrors, and lost their tags. The first was “Agent {#007}”.`,
    `2 lines that name mirrors didn’t match them, and lost their own words or checkboxes. The first was “Pay {mirror of #90}”.`,
  ]
}

test "a cut's own `mirror of` lines don't count, though their branch has changed" {
  tab = open_tab("/")
  text = cut_row(tab, [9])
  tab.type(field([1, 3, 7]), "Ask Sam")
  tab.paste(field([13]), text)
  expect text.contains(`{mirror of #7}`) and warnings(tab).is_empty()
}

test "a long line's quote is shortened and wrapped, but keeps its tag" {
  tab = open_tab("/")
  tab.paste(field([1]), "- {"long".repeat(400)} \{#123}\n")
  expect not tab.overflows_horizontally(css(".toast"))
  expect warnings(tab)[0].size < 300 and warnings(tab)[0].ends_with(`…{#123}”.`)
}
