import ./scenes { editing, place_of, run_of, written }

fn ungroup_chosen(edit editor: Editor) {
  editor.ungroup(run_of(editor))
  editor.fill_selection()
}

// The parent's children, with a star on each that's selected.
fn starred(editor: Editor, parent: Place = Place {}) -> Text {
  var names = List<Text>()
  for position, row in editor.outline.children(parent.item()) {
    is_selected = editor.cursor is :selecting(_, _, _)
      and editor.run() is some(run)
      and run.covers(editor.outline, editor.child(parent, position))
    names.push("{if is_selected { "*" } else { "" }}{editor.outline.text(row.item)}")
  }

  names.join(" ")
}

test "a heading's children take its place with their folds, and only that level goes" {
  var editor = editing("a / [ ] h /   [x] b /   c /     d / e", "h")
  editor.set_folded(place_of(editor, "c"), true)
  editor.set_folded(place_of(editor, "h"), each(true, false))
  ungroup_chosen(edit editor)
  expect written(editor) == "a / [x] b / c /   d / e" and starred(editor) == "a *b *c e"
  expect editor.fold(place_of(editor, "c")) == :folded
}

test "rows with no children stay, and if there are no others, so does the cursor" {
  var editor = editing("a / b / h /   c / d / e", "a")
  editor.select_to(place_of(editor, "b"))
  before = copy editor.cursor
  ungroup_chosen(edit editor)
  expect written(editor) == "a / b / h /   c / d / e" and editor.cursor == before
  editor.select_to(place_of(editor, "d"))
  ungroup_chosen(edit editor)
  expect starred(editor) == "*a *b *c *d e"
}

test "ungrouping a mirror leaves its other place whole, and mirrors its children" {
  var editor = editing(`h {#1} /   a / p /   h {mirror of #1}`, "h")
  ungroup_chosen(edit editor)
  expect written(editor) == `a {#2} / p /   h /     a {mirror of #2}`
}

test "ungrouping inside a mirrored branch shows in each of its places" {
  var editor = editing(`p {#1} /   h /     a / p {mirror of #1}`, "h")
  ungroup_chosen(edit editor)
  expect written(editor) == `p {#1} /   a / p {mirror of #1}`
}

test "a heading that's also a child of another that's ungrouped still comes up from there" {
  var editor = editing(`g /   h {#1} /     a / h {mirror of #1}`, "g")
  editor.select_all()
  ungroup_chosen(edit editor)
  expect written(editor) == `h /   a {#3} / a {mirror of #3}` and starred(editor) == "*h *a"
}

test "a child that comes up beside its twins is the only one of them that's selected" {
  var editor = editing(`a {#1} / h /   a {mirror of #1} / a {mirror of #1}`, "h")
  ungroup_chosen(edit editor)
  expect starred(editor) == "a *a a"
}

test "an emptied mirror gets its words back if it's ungrouped, and not if it stays or comes up" {
  var editor = editing(`h {#1} /   a {#2} / a {mirror of #2} / p /   h {mirror of #1}`, "h")
  (heading, leaf) = (place_of(editor, "h"), place_of(editor, "a", skip: 1))
  editor.erase_to(heading, "", 0)
  editor.erase_to(leaf, "", 0)
  editor.select(editor.run_between(heading, leaf))
  ungroup_chosen(edit editor)
  expect written(editor) == ` {#2} /  {mirror of #2} / p /   h /      {mirror of #2}`
}

test "an emptied mirror gets its words back even beneath a row that's ungrouped with it" {
  var editor = editing(`h {#1} /   a / g /   h {mirror of #1}`, "h")
  editor.erase_to(place_of(editor, "h"), "", 0)
  editor.select_all()
  ungroup_chosen(edit editor)
  expect starred(editor) == "*a *h"
}

test "hidden children come up unselected, and a hidden heading in the selection isn't ungrouped" {
  var editor = editing("g /   [x] a /   b / [x] s /   t / h /   [x] c /   d /   [x] e", "g")
  editor.hides_done = true
  editor.select_all()
  ungroup_chosen(edit editor)
  expect starred(editor) == "a *b s c *d e"
}

test "finished rows that showed because they were selected stay selected" {
  var editor = editing("h /   [x] a /   [x] b / [ ] c / d", "b")
  editor.hides_done = true
  editor.select_to(place_of(editor, "d"))
  editor.outline.set_mark(place_of(editor, "c").item(), :done)
  ungroup_chosen(edit editor)
  expect starred(editor) == "a *b *c *d"
}

test "with nothing left to select, the cursor goes where a deletion would take it" {
  var editor = editing(
    each(
      "a / h /   [x] b / [x] c / d",
      "a / [x] c / h /   [x] b",
      "[x] p /   [ ] h /     [x] b",
      "h /   [x] b",
    ),
    "h",
  )
  editor.hides_done = true
  heading = place_of(editor, "h")
  if each(true, false) { editor.select_row(heading) }
  var deleted = copy editor
  deleted.delete(editor.run_between(heading, heading))
  ungroup_chosen(edit editor)
  expect editor.cursor == deleted.cursor
}
