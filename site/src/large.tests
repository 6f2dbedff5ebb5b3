import test_tabs { BrowserTab, css, role }
import ./driving { field, open_with, shown, top_count, words_at_caret }
import ./rules/copying { whole_text }
import ./rules/model { doubling }

with test_tabs

fn many_projects() -> Text {
  var text = ""
  for project in 1..=100 {
    text.add("- Project {project}\n")
    for job in 1..=49 { text.add("  - [ ] Job {project}.{job} of a long year\n") }
  }

  text
}

test "five thousand bullets can be counted, searched and typed in" {
  set_time_limit(120s)
  tab = open_with(many_projects())
  expect top_count(tab) == "4,900 open"
  tab.press("ctrl+f")
  tab.type("Search for", "88.44")
  tab.press("enter")
  expect words_at_caret(tab) == "Job 88.44 of a long year"
  for _ in 0..40 { tab.press("down") }
  expect words_at_caret(tab) == "Job 89.34 of a long year"
  tab.press("enter")
  expect top_count(tab) == "4,901 open"

  // Typing goes on even if its row has been scrolled far out of sight.
  tab.scroll_by(css("textarea:focus"), 0.0, -9000.0)
  for letter in ["a", "b", "c", "d", "e"] { tab.press(letter) }
  expect words_at_caret(tab) == "abcde"
}

test "a hundred headings over five thousand bullets are ungrouped at once, and brought back" {
  set_time_limit(120s)
  tab = open_with(many_projects())
  tab.press("ctrl+shift+g")
  expect tab.is_visible("Ungrouped 100 bullets.") and tab.is_visible("Selected 4900 bullets")
  expect top_count(tab) == "4,900 open"
  tab.press("ctrl+z")
  expect tab.is_visible("Selected 100 bullets")
}

test "mirrors that unfold into a trillion rows don't stop the page" {
  set_time_limit(120s)
  tab = open_with(whole_text(doubling(40)) + "- Last\n  - Needle")
  tab.click("More")
  tab.click(role(:menuitem, "Unfold everything"))
  expect top_count(tab) == "40 open"
  expect not tab.overflows_horizontally(css("#rows"))
  expect tab.has_text(css(".alert"), "Only the first 20,000 rows")
  tab.press("ctrl+f")
  tab.type("Search for", "10")
  expect tab.is_visible("1 bullet in 1,024 places") and tab.count(role(:option)) == 100
  tab.click("Show more than these 100")
  expect tab.count(role(:option)) == 200

  tab.type("Search for", "needle")
  tab.press("enter")
  expect words_at_caret(tab) == "Needle" and tab.value("Title") == "Last"
}

// "First" has a mirror at the end, after more rows than can be laid out.
fn open_overflowing() -> BrowserTab {
  tab = open_with("- First \{#90}\n{whole_text(doubling(14))}- Last\n- First \{mirror of #90}")
  tab.click("More")
  tab.click(role(:menuitem, "Unfold everything"))
  tab
}

test "a search reaches a top bullet that's past the last row, and zooming out comes back" {
  set_time_limit(120s)
  tab = open_overflowing()
  tab.press("ctrl+f")
  tab.type("Search for", "last")
  tab.press("enter")
  expect words_at_caret(tab) == "Last"
  tab.press("ctrl+,")
  expect tab.texts(css("h1")) == ["All notes"]
}

test "wherever a command takes the caret past the last row, typing goes on there" {
  set_time_limit(120s)
  (keys, typed) =
    each(("ctrl+j", "Firstx"), ("ctrl+g enter", "Firstx"), ("ctrl+d enter", "Firstx"), ("", "x"))
  tab = open_overflowing()
  tab.press_in(field([16]), "end")
  if keys.is_empty() { tab.click("Add a bullet") }
  for key in keys.words() { tab.press(key) }
  tab.press("x")
  expect tab.value("Title") == typed
}

test "hidden rows use up none of those that are laid out, and the caret outlasts their return" {
  set_time_limit(120s)
  tab = open_with("{whole_text(doubling(14)).replace("[ ]", "[x]")}- Last")
  tab.click("More")
  tab.click(role(:menuitem, "Unfold everything"))
  expect tab.has_text(css(".alert"), "Only the first 20,000 rows")
  tab.press_in(css("#rows"), "escape")
  tab.press("ctrl+o")
  expect shown(tab) == ["Last"] and tab.count(css(".alert")) == 0
  expect tab.texts(css(".hidden-count")) == ["2 hidden"]
  for key in ["enter", "ctrl+o", "x"] { tab.press(key) }
  expect tab.value("Title") == "Lastx"
}
