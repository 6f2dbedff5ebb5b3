import test_tabs { css, open_tab }
import ./driving { field, open_with, shown, top_count }

with test_tabs

test "the outline copies out, and pastes into another browser with live mirrors" {
  home = open_tab("/")
  home.click("Copy out as text…")
  home.click("Copy all")
  home.click("Download")
  text = home.copied() else ""
  expect home.value("Indented text") == text and home.downloads()[0].text() == text
  expect text.lines().size == 17 and text.lines()[10] == `  - Launch checklist {mirror of #3}`

  away = open_with(text.replace("Noor", "Sam"), browser: "away")
  expect top_count(away) == "6 open"
  away.type(field([16, 18, 22]), "Ask everyone")
  expect shown(away).count(words => words == "Ask everyone") == 2
  expect away.texts(css(".places")) == ["2 places", "3 places", "2 places", "3 places"]
}

test "a mirror that's cut and pasted is still a mirror" {
  tab = open_tab("/")
  tab.press_in(field([1, 3]), "escape")
  tab.press("ctrl+x")
  expect tab.count(field([1, 3])) == 0
  tab.paste(field([13]), tab.copied() else "")
  tab.type(field([3, 5]), "Still shared")
  expect tab.value(field([9, 3, 5])) == "Still shared"
}

test "a few words are pasted into the row itself" {
  tab = open_tab("/")
  tab.type(field([1, 2]), "See ")
  tab.paste(field([1, 2]), "page 4\n")
  expect shown(tab)[1] == "See page 4 " and shown(tab).size == 19
}

test "words that end like a tag are pasted whole" {
  tab = open_tab("/")
  tab.type(field([1, 2]), "See ")
  tab.paste(field([1, 2]), `ticket {#12}`)
  expect shown(tab)[1] == `See ticket {#12}` and shown(tab).size == 19
}

test "pasted text with a loop is refused, and the blank row that it was meant for stays" {
  tab = open_tab("/")
  tab.click("Add a bullet")
  before = shown(tab)
  tab.paste(field([16]), "- A \{#90}\n  - A \{mirror of #90}")
  expect shown(tab) == before and tab.has_text(css(".toast"), "inside itself")
}

test "a text file is added at the end, and any other file is refused" {
  tab = open_tab("/#9_0")
  tab.focus(field([9, 3]))
  tab.add_file("photo.txt", "text/plain", [0xff, 0xd8])
  tab.add_file("trip.txt", "text/plain", "Trip\n\t[ ] Pack".bytes)
  tab.click("Copy out as text…")
  tab.type(css("[type=file]"), "photo.txt")
  expect tab.has_text(css(".toast"), "isn’t plain text")
  tab.type(css("[type=file]"), "trip.txt")
  expect shown(tab)[19..] == ["Trip", "Pack"] and tab.count(css(".selected")) == 2
}

test "rows that are pasted in the title go beneath it, and Tab can leave the title" {
  tab = open_tab("/#13_0")
  tab.paste("Title", "Paint\nSweep")
  expect tab.value("Title") == "Someday" and shown(tab)[2..] == ["Paint", "Sweep"]
  tab.press_in("Title", "tab")
  expect tab.is_focused(css("header .tally"))
  tab.press("tab")
  expect tab.is_focused(css("#rows"))
}
