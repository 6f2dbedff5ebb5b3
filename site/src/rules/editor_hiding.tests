import ./scenes { editing, place_of, run_of, written }

fn hiding(text: Str, at: Str) -> Editor { Editor { ..editing(text, at), hides_done: true } }

fn in_sight(editor: Editor) -> Text {
  rows.under(editor.outline.nesting, editor.zoom, veil: editor.veil())
    .map(row => Text(editor.outline.text(row.place.item())))
    .join(" ")
}

test "a finished row shows with its notes while the caret is in it or beneath it" {
  var editor = hiding("a / [x] b /   c /   [x] d / e", "b")
  expect in_sight(editor) == "a b c e"
  editor.go_down(place_of(editor, "b"), 0)
  expect in_sight(editor) == "a b c e"
  editor.go_down(place_of(editor, "c"), 0)
  expect in_sight(editor) == "a e"
}

test "selected rows that are ticked stay, and can be unticked without those that were hidden" {
  var editor = hiding("[x] g / [ ] a / [x] h / [ ] b / [ ] c / [x] i", "a")
  editor.select_all()
  editor.tick(run_of(editor))
  editor.fill_selection()
  expect in_sight(editor) == "a b c"
  editor.stretch(:up)
  expect in_sight(editor) == "a b"
  editor.tick(run_of(editor))
  expect written(editor) == "[x] g / [ ] a / [x] h / [ ] b / [x] c / [x] i"
}

test "a selected row's hidden twin isn't selected" {
  var editor = hiding(`[x] a {#1} / [x] a {mirror of #1} / b / c`, "a")
  editor.select_to(place_of(editor, "b"))
  expect in_sight(editor) == "a b c"
  editor.delete(run_of(editor))
  expect written(editor) == "[x] a / c" and in_sight(editor) == "c"
}

test "a skipped row joins the selection once it shows" {
  var editor = hiding("a / [x] h / b", "a")
  editor.select_all()
  editor.hides_done = false
  editor.fill_selection()
  expect run_of(editor).size() == 3
}

test "with no sibling that shows, Tab and the shifts do nothing" {
  var editor = hiding("[x] g / a / [x] h", "a")
  editor.indent(run_of(editor))
  editor.shift(run_of(editor), each(Direction.up, Direction.down))
  expect written(editor) == "[x] g / a / [x] h"
}

test "after a deletion the caret goes to a sibling that shows, or else to the parent" {
  (text, expected) = each(
    ("p /   b /   a /   [x] h /   c", "c"),
    ("p /   b /   [x] g /   a /   [x] h", "b"),
    ("p /   [x] g /   a /   [x] h", "p"),
    ("[x] p /   [ ] a", "p"),
    ("[x] g / a / [x] h", ""),
  )
  var editor = hiding(text, "a")
  editor.delete(run_of(editor))
  expect editor.outline.text(editor.cursor.typed_item() else root) == expected
}

test "a join passes over hidden rows, and the children of the lower one keep their order" {
  (before, after) = each(
    ("a / [x] h / b", "ab / [x] h"),
    ("a /   [x] h /   b /     c /     [x] i /   d", "ab /   [x] h /   c /   [x] i /   d"),
    ("a /   [x] h / b /   c", "ab /   [x] h /   c"),
    ("- /   [x] h / b", "b /   [x] h"),
  )
  var editor = hiding(before, "b")
  if each(true, false) {
    editor.erase_backward(place_of(editor, "b"))
  } else {
    editor.type_at_end(editor.child(Place {}, 0))
    editor.erase_forward(editor.child(Place {}, 0))
  }

  expect written(editor) == after
}

test "a row whose children are all hidden isn't blank, and Enter starts its first child" {
  var editor = hiding("- /   [x] h", "")
  editor.erase_backward(place_of(editor, ""))
  editor.paste("b")
  editor.split(place_of(editor, ""), 0, 0)
  expect written(editor) == " /   [ ]  /   [x] h / b"
}

test "deleting everything takes the hidden rows too" {
  var editor = hiding("[x] g / a / [x] h", "a")
  editor.delete_everything()
  expect editor.outline.children(root).size == 1 and written(editor) == ""
}
