import test_tabs { css, open_tab, wait }
import ../driving { field, open_with, top_level, weeks }

with test_tabs

test "the panel draws and lists every way to the bullet with the caret" {
  tab = open_tab("/")
  tab.click(field([9, 3, 5]))
  expect tab.texts(css("aside h2")) == ["“Proofread the menu” is in 2 places"]
  expect tab.texts(css(".node")) == [
    "All notes",
    "Launch the bakery’s website",
    "Monday meeting",
    "Launch checklist",
    "Proofread the menu",
  ]
  expect tab.count(css("figure path")) == 5 and tab.count(css("figure path.mirror")) == 2
  expect tab.texts(css("aside [aria-current]")) == ["Monday meeting › Launch checklist"]

  tab.click("Launch the bakery’s website › Launch checklist")
  expect tab.is_focused(field([1, 3, 5]))
}

test "one key goes round all of a bullet's places" {
  tab = open_tab("/")
  tab.press_in(field([9, 3, 7]), "ctrl+j")
  expect tab.is_focused(field([9, 11, 7]))
  tab.press("ctrl+j")
  expect tab.is_focused(field([1, 3, 7]))
}

test "on a narrow screen, a mirror's count of places opens them" {
  tab = open_tab("/")
  tab.resize(390, 800)
  tab.click(css(".line:has(#text-1_0-3_0) .places"))
  tab.click(css("dialog button", text: "Monday meeting"))
  expect tab.is_focused(field([9, 3]))
}

test "a command that has no bullet to act on says so" {
  tab = open_tab("/")
  tab.click(css("aside button", showing: "Indent"))
  expect tab.has_text(css(".toast"), "Choose a bullet first.")
}

test "each line of the drawing runs from a parent to its child" {
  tab = open_tab("/")
  tab.click(field([9, 3]))
  middles =
    tab.bounding_boxes(css(".node")).map(box => (box.x + box.width / 2.0, box.y + box.height / 2.0))
  curves = tab.bounding_boxes(css("figure path"))

  // The nodes are the top, the project, the meeting and the checklist.
  for number, (parent, child) in [(0, 1), (0, 2), (1, 3), (2, 3)] {
    (from, to, curve) = (middles[parent], middles[child], curves[number])
    expect (curve.x + curve.width / 2.0 - (from.0 + to.0) / 2.0).abs() < 1.0
    expect (curve.y + curve.height / 2.0 - (from.1 + to.1) / 2.0).abs() < 1.0
  }
}

test "the list of a bullet's places closes when another tab deletes the bullet" {
  (tab, other) = (open_tab("/"), open_tab("/"))
  tab.click(css(".line:has(#text-1_0-3_0) .places"))
  other.press_in(field([1, 3]), "ctrl+shift+backspace")
  wait(1s)
  expect tab.texts(css("dialog h2")) == ["“Launch checklist” is in 1 place"]
  other.press_in(field([9, 3]), "ctrl+shift+backspace")
  wait(1s)
  expect tab.count(css("dialog")) == 0
  other.press("ctrl+z")
  wait(1s)
  expect tab.count(css("dialog")) == 0
}

test "the panel lists a bullet's first 20 places, and the key goes round them all" {
  set_time_limit(120s)
  count = each(20, 21)
  tab = open_with(weeks(count, week => if week == 1 {
    `Rota {#900}`
  } else {
    `Rota {mirror of #900}`
  }))

  rotas = top_level(tab).map(week => field([week, 17]))
  tab.click(rotas[0])
  expect tab.texts(css("aside h2")) == ["“Rota” is in {count} places"]
  expect tab.texts(css("aside .trail")) == List.filled_by(20, index => "Week {index + 1}")
  expect tab.is_visible("Search for it to see the rest.") == (count == 21)
  for next in rotas[1..] + [rotas[0]] {
    tab.press("ctrl+j")
    expect tab.is_focused(next)
  }
}
