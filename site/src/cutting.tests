// Cutting rows that have mirrors in them, and pasting them later.
import test_tabs { css, open_tab, wait }
import ./driving { as_text, cut_row, field, pick, press_all, shown, top_count, warnings }

with test_tabs

test "a cut mirror joins its branch as it now stands, and Undo takes back the paste alone" {
  tab = open_tab("/")
  text = cut_row(tab, [9, 3])
  tab.press_in(field([1, 3, 5]), "ctrl+enter")
  tab.type(field([1, 3]), "Launch checklist v2")
  before = shown(tab)
  tab.paste(field([9, 10]), text)
  expect top_count(tab) == "5 open" and warnings(tab).is_empty()
  expect tab.value(field([9, 3])) == "Launch checklist v2"
  expect tab.texts(css(".line:has(#text-9_0-3_0) .places")) == ["2 places"]
  expect tab.count(css(".line:has(#text-9_0-3_0-5_0) :checked")) == 1
  tab.press("ctrl+z")
  expect shown(tab) == before and top_count(tab) == "5 open"
}

test "mirrors join from deep in the rows that were cut" {
  tab = open_tab("/")
  text = cut_row(tab, [9])
  tab.press_in(field([1, 3, 7]), "ctrl+enter")
  tab.paste(field([13]), text)
  expect top_count(tab) == "5 open" and warnings(tab).is_empty()
  expect tab.texts(css(".places")) == ["2 places", "3 places", "2 places", "3 places", "3 places"]
  expect tab.count(css(`[aria-label="Done: Ask Noor about delivery zones"]:checked`)) == 3
}

test "a cut mirror is refused where its branch has since come to hold the row" {
  tab = open_tab("/")
  text = cut_row(tab, [9, 3])
  tab.press_in(field([9, 11]), "ctrl+d")
  pick(tab, "launch checklist")
  before = tab.stored(:unsent, "outline")
  tab.paste(field([9, 11, 12]), text)
  expect tab.stored(:unsent, "outline") == before
  expect warnings(tab).size == 1 and warnings(tab)[0].contains("inside itself")
}

// Things to do in the launch's checklist while a mirror of it, or of its last to-do, is cut.
table Meanwhile | row: Int | keys: Str {
  tick          | 7        | "ctrl+enter"
  reword        | 7        | "end x"
  add_row       | 7        | "end enter x"
  add_child     | 7        | "end enter x tab"
  delete_row    | 5        | "ctrl+shift+backspace"
  move_row_out  | 5        | "shift+tab"
  reorder       | 7        | "alt+shift+up"
  undo_some     | 7        | "end x ctrl+enter ctrl+z"
}

test "whatever changes in between, rows that are cut and pasted back are as if they had stayed" {
  set_time_limit(120s)
  meanwhile = Meanwhile.all[each(0..Meanwhile.all.size)]
  (row, above): (List<Int>, List<Int>) = each(([9, 3], [9, 10]), ([9, 11], [9, 3]), ([9], [1]))
  (tab, uncut) = (open_tab("/"), open_tab("/", browser: "uncut"))
  text = cut_row(tab, row)
  for either in [tab, uncut] {
    either.focus(field([1, 3, meanwhile.row]))
    press_all(either, meanwhile.keys)
  }

  tab.paste(field(above), text)
  expect warnings(tab).is_empty() and top_count(tab) == top_count(uncut)
  expect as_text(tab) == as_text(uncut)
}

// What may come between a cut and a paste, and whether the paste is then still of that cut.
table Interlude    | keeps_cut: Bool {
  pasted_before    | true
  undone_cut       | true
  windows_lines    | true
  copied_nothing   | true
  copied_row       | false
  cut_row          | false
  copied_all       | false
  copied_words     | false
  cut_words        | false
  reloaded         | false
  other_tab_change | false
  edited_text      | false
}

test "a cut lasts until the next cut or copy, a reload, or another tab's change" {
  set_time_limit(120s)
  interlude = Interlude.all[each(0..Interlude.all.size)]
  tab = open_tab("/")
  var text = cut_row(tab, [9, 3])
  tab.focus(field([1, 2]))
  match interlude {
    :pasted_before => tab.paste(field([9, 10]), text)
    :undone_cut => tab.press("ctrl+z")
    :windows_lines => text = text.replace("\n", "\r\n")
    :copied_nothing => tab.press("ctrl+c")
    :copied_row => press_all(tab, "escape ctrl+c")
    :cut_row => press_all(tab, "escape ctrl+x")
    :copied_all => {
      for button in ["Copy out as text…", "Copy all", "Close"] { tab.click(button) }
    }
    :copied_words => press_all(tab, "ctrl+a ctrl+c")
    :cut_words => press_all(tab, "ctrl+a ctrl+x")
    :reloaded => tab.reload()
    :other_tab_change => open_tab("/").press_in(field([1, 2]), "x")
    :edited_text => text.add("- More\n")
  }

  wait(1s)
  tab.press_in(field([1, 3, 5]), "ctrl+enter")
  tab.paste(field([13]), text)
  expect top_count(tab) == if interlude.keeps_cut { "5 open" } else { "7 open" }
}

test "a cut mirror isn't taken for a bullet that's added after Undo has taken it away" {
  tab = open_tab("/")
  tab.paste(field([13]), "- Old \{#90}\n- Old \{mirror of #90}")
  text = cut_row(tab, [16])
  press_all(tab, "ctrl+z ctrl+z")
  tab.paste(field([13]), "- New\n")
  tab.paste(field([13]), text)
  expect shown(tab)[19..] == ["Old", "New"]
}
