import test_tabs { BrowserTab, css, open_tab, role, wait }
import ./driving {
  as_text, field, open_on_touch_screen, open_with, pick, press_all, said_by_tops, shown, top_count,
  type_command, words_at_caret,
}

with test_tabs

fn is_on(tab: BrowserTab) -> Bool { tab.attribute("Hide done", "aria-pressed") == "true" }

fn hidden_counts(tab: BrowserTab) -> List<Text> { tab.texts(css(".hidden-count")) }

test "the switch hides a finished row in each place, changes nothing, and outlasts a reload" {
  set_time_limit(120s)
  (tab, other) = (open_tab("/"), open_tab("/"))
  other.type(field([13]), "Later")
  wait(1s)
  (before, text, saved) = (shown(tab), as_text(tab), tab.stored(:unsent, "outline"))
  expect not is_on(tab)
  tab.press("ctrl+o")
  left = before.filter(words => words != "Photograph the bread")
  expect is_on(tab) and shown(tab) == left and left.size == before.size - 2
  expect tab.texts(css(".mirror .hidden-count")) == ["1 hidden", "1 hidden"]
  expect hidden_counts(tab).size == 2 and top_count(tab) == "6 open" and tab.is_disabled("Undo")
  expect as_text(tab) == text and tab.stored(:unsent, "outline") == saved
  wait(1s)
  expect shown(other) == before and other.is_enabled("Undo") and not is_on(other)
  tab.reload()
  expect shown(tab) == left and shown(open_tab("/")) == left
  tab.press("ctrl+o")
  expect shown(tab) == before and hidden_counts(tab).is_empty() and not is_on(open_tab("/"))
}

test "the button and the palette work the switch too, and leave the caret where it was" {
  tab = open_tab("/")
  tab.type(field([1, 3, 4]), "ac")
  tab.press("left")
  tab.click("Hide done")
  tab.press("b")
  expect words_at_caret(tab) == "abc" and tab.count(field([9, 3, 4])) == 0
  tab.press("ctrl+k")
  type_command(tab, "hide done")
  expect not is_on(tab) and tab.is_focused(field([1, 3, 4]))
}

test "if the choice can't be saved, the switch still works, and the page says so" {
  tab = open_tab("/")
  tab.set_storage_full(true)
  tab.press("ctrl+o")
  expect is_on(tab) and tab.has_text(css(".toast"), "wouldn’t save that choice")
}

test "a to-do that's ticked by key stays until it's left, and its other places go at once" {
  tab = open_tab("/")
  tab.press("ctrl+o")
  tab.press_in(field([1, 3, 7]), "ctrl+enter")
  expect shown(tab).count(words => words.starts_with("Ask Noor")) == 1
  expect tab.is_focused(field([1, 3, 7]))
  tab.press("down")
  expect tab.is_focused(field([1, 8])) and not shown(tab).has("Ask Noor about delivery zones")
  expect hidden_counts(tab) == ["2 hidden", "2 hidden", "1 hidden"] and top_count(tab) == "5 open"
  tab.press("ctrl+z")
  expect shown(tab).count(words => words.starts_with("Ask Noor")) == 3
    and top_count(tab) == "6 open"
  expect is_on(tab)
}

test "a finished title shows, and says how many of its rows are hidden" {
  tab = open_with("[x] a\n  [x] b\n  [x] c")
  press_all(tab, "ctrl+o ctrl+.")
  expect words_at_caret(tab) == "a" and shown(tab).is_empty()
  expect tab.texts(css("header .hidden-count")) == ["2 hidden"] and tab.is_visible("Add a bullet")
}

const jobs = """
  - Jobs
    - [ ] Buy flour
    - [x] Pay Sam
    - [ ] Call Sam
    - [x] Order boxes
      - Ask for the blue ones
    - [x] Fix the oven
      - [ ] Send the invoice
  """

const open_jobs: List<Text> = ["Jobs", "Buy flour", "Call Sam", "Fix the oven", "Send the invoice"]

fn open_jobs_hidden() -> BrowserTab {
  tab = open_with(jobs)
  tab.press("ctrl+o")
  tab
}

// The field of one of the jobs, which are numbered by their lines.
fn job(line: Int) -> Text { field([16, 16 + line]) }

// Turns the switch off to see.
fn all_jobs(tab: BrowserTab) -> Text {
  tab.press("ctrl+o")
  count = tab.count(css(`[aria-level="2"]`))
  lines = as_text(tab).lines().filter(line => line.starts_with("  - "))
  expect lines.size == count and hidden_counts(tab).is_empty()
  lines.map(line => Text(line[8..])).join(", ")
}

test "a ticked row shows until the last open to-do beneath it is ticked and left" {
  tab = open_jobs_hidden()
  expect shown(tab) == open_jobs and said_by_tops(tab) == ["2 hidden", "3 open"]
  tab.press_in(field([16, 22, 23]), "ctrl+enter")
  expect shown(tab) == open_jobs
  tab.click(field([16]))
  wait(1s)
  expect shown(tab) == open_jobs[..3] and said_by_tops(tab) == ["3 hidden", "2 open"]
}

test "a selection is copied, deleted, cut or shifted without the hidden row that it spans" {
  (key, expected) = each(
    ("delete", "Pay Sam, Order boxes, Fix the oven"),
    ("ctrl+x", "Pay Sam, Order boxes, Fix the oven"),
    ("alt+shift+down", "Pay Sam, Order boxes, Fix the oven, Buy flour, Call Sam"),
  )
  tab = open_jobs_hidden()
  tab.press_in(job(1), "escape")
  press_all(tab, "shift+down ctrl+c")
  expect tab.copied() == "- [ ] Buy flour\n- [ ] Call Sam\n" and tab.count(css(".selected")) == 2
  expect tab.has_text(css(".toast"), "Copied 2 bullets.")
  tab.press(key)
  expect all_jobs(tab) == expected
}

test "Undo brings a selection back without the hidden row, and the switch going off takes it in" {
  tab = open_jobs_hidden()
  tab.press_in(job(1), "escape")
  press_all(tab, "shift+down delete ctrl+z")
  expect shown(tab) == open_jobs and tab.count(css(".selected")) == 2
  press_all(tab, each("ctrl+o", "delete ctrl+o ctrl+z"))
  expect tab.count(css(".selected")) == 3 and not is_on(tab)
}

test "Tab, Alt Shift ↑ and Delete go by the rows that show" {
  (line, keys, expected) = each(
    (3, "tab", "Buy flour, Pay Sam, Order boxes, Fix the oven"),
    (3, "alt+shift+up", "Call Sam, Buy flour, Pay Sam, Order boxes, Fix the oven"),
    (1, "end delete", "Buy flourCall Sam, Pay Sam, Order boxes, Fix the oven"),
  )
  tab = open_jobs_hidden()
  tab.focus(job(line))
  press_all(tab, keys)
  expect not shown(tab).has("Pay Sam") and all_jobs(tab) == expected
  expect tab.count(field([16, 17, 19])) == Int(keys == "tab") and tab.is_checked("Done: Pay Sam")
}

test "a search lists finished bullets last, and shows the one that it goes to" {
  tab = open_with(jobs)
  for order in ["Pay Sam, Call Sam", "Call Sam, Pay Sam"] {
    tab.press("ctrl+f")
    tab.type("Search for", "sam")
    expect tab.texts(css(".match")).join(", ") == order
    tab.press("escape")
    if not is_on(tab) { tab.press("ctrl+o") }
  }

  tab.press("ctrl+f")
  tab.type("Search for", "blue")
  tab.click(role(:option))
  expect tab.is_focused(field([16, 20, 21])) and said_by_tops(tab) == ["1 hidden", "3 open"]
  expect shown(tab)[3..5] == ["Order boxes", "Ask for the blue ones"] and is_on(tab)
  tab.click(job(1))
  wait(1s)
  expect shown(tab) == open_jobs and said_by_tops(tab) == ["2 hidden", "3 open"]
}

test "a hidden bullet can be picked, and a branch is cut and pasted with its hidden rows" {
  tab = open_jobs_hidden()
  tab.press_in(job(1), "ctrl+d")
  pick(tab, "boxes")
  tab.click(field([16]))
  expect shown(tab)[3..6] == ["Order boxes", "Ask for the blue ones", "Buy flour"]
  expect said_by_tops(tab) == ["1 hidden", "3 open"]
  tab.click("Fold Order boxes")
  tab.click(field([16]))
  expect shown(tab)[3..5] == ["Order boxes", "Fix the oven"]
  press_all(tab, "escape ctrl+x")
  tab.paste(css("#rows"), tab.copied() else "")
  tab.press("ctrl+o")
  expect shown(tab)[1..4] == ["Buy flour", "Pay Sam", "Call Sam"]
    and tab.is_checked("Done: Pay Sam")
  expect tab.texts(css(".places")) == ["2 places", "2 places"]
}

test "finished rows that are pasted, or jumped to, show until they're left" {
  tab = open_jobs_hidden()
  tab.paste(job(1), "[x] a \{#90}\n[x] b\n[x] a \{mirror of #90}")
  expect shown(tab)[2..5] == ["a", "b", "a"]
  tab.press("enter")
  expect shown(tab)[2..4] == ["a", "Call Sam"]
  tab.press("ctrl+j")
  expect tab.is_focused(field([16, 24])) and shown(tab)[2..4] == ["a", "Call Sam"]
}

test "a selected row that another tab ticks stays selected, and the hidden one stays out" {
  (tab, other) = (open_jobs_hidden(), open_tab("/"))
  tab.press_in(job(1), "escape")
  press_all(tab, "shift+down shift+down")
  other.press_in(job(3), "ctrl+enter")
  wait(1s)
  expect shown(tab) == open_jobs
  tab.press("delete")
  expect all_jobs(tab) == "Pay Sam, Order boxes"
}

test "a finished row that's left by a click stays until the button is up, so the caret lands true" {
  tab = open_tab("/")
  tab.press("ctrl+o")
  tab.press_in(field([1, 3, 5]), "ctrl+enter")
  tab.point_at(field([1, 3, 6]), 40.0, 15.0)
  before = tab.bounding_box(field([1, 3, 6]))
  tab.pointer_down()
  wait(200ms)
  expect tab.bounding_box(field([1, 3, 6])) == before
  tab.point_at(field([1, 3, 6]), 41.0, 15.0)
  tab.pointer_up()
  wait(1s)
  expect not shown(tab).has("Proofread the menu") and tab.is_focused(field([1, 3, 6]))
  tab.press("x")
  expect words_at_caret(tab).ends_with("card payment")
}

test "on a phone the switch fits, and a tap leaves a finished row" {
  tab = open_on_touch_screen(size: (360, 740))
  tab.tap(field([1, 3, 4]))
  tab.tap("Hide done")
  expect tab.is_focused(field([1, 3, 4])) and not tab.overflows_horizontally(css("html"))
  tab.tap(field([1, 3, 5]))
  wait(1s)
  expect not shown(tab).has("Photograph the bread")
}
