import ./nesting { InsideItself }
import ./scenes { editing, place_of, run_of, written }

test "indenting unfolds the new parent, and keeps the caret" {
  var editor = editing("a /   b / cd", "cd")
  editor.set_folded(place_of(editor, "a"), true)
  editor.indent(run_of(editor))
  expect written(editor) == "a /   b /   cd" and editor.is_unfolded_in_zoom(place_of(editor, "cd"))
  expect editor.cursor == :typing(place_of(editor, "cd"), 2)
}

test "outdenting puts a row after its parent, but never out of the zoom" {
  var editor = editing("a /   b /     c /   d", "c")
  editor.zoom = place_of(editor, "a")
  editor.outdent(run_of(editor))
  editor.outdent(run_of(editor))
  expect written(editor) == "a /   b /   c /   d"
}

test "a row can't be indented under a mirror of something that it holds" {
  var editor = editing(`b {#1} / a /   b {mirror of #1}`, "a")
  expect editor.indent(run_of(editor)) fails InsideItself {}
}

test "rows shift among their siblings, and stop at the end" {
  var editor = editing("a / b / c", "a")
  for _ in 0..3 { editor.shift(run_of(editor), :down) }
  editor.shift(run_of(editor), :up)
  expect written(editor) == "b / a / c"
}

test "deleting the first appearance, or its parent, leaves the other whole" {
  (deleted, expected) = each(("list", "p / m /   list /     x"), ("p", "m /   list /     x"))
  var editor = editing(`p /   list {#1} /     x / m /   list {mirror of #1}`, deleted)
  editor.delete(run_of(editor))
  expect written(editor) == expected
}

test "ticking a selection ticks twins once, and leaves its notes alone" {
  var editor = editing(`[ ] a {#1} / b / [ ] a {mirror of #1} / [x] c`, "a")
  editor.select_all()
  editor.tick(run_of(editor))
  expect written(editor) == `[x] a {#1} / b / [x] a {mirror of #1} / [x] c`
}

// "a" and "b" are selected, and the rows between them aren't.
fn skipping() -> Editor {
  var editor = editing("top / [ ] a / [x] h /   i / [ ] j / [ ] b / z", "a")
  editor.select(Run { parent: Place {}, start: 1, end: 5, skipped_offsets: Set.of([1, 2]) })
  editor
}

test "rows that a selection skips stay as they are, whatever is done with it" {
  (deed, expected) = each(
    ("delete", "top / [x] h /   i / [ ] j / z"),
    ("tick", "top / [x] a / [x] h /   i / [ ] j / [x] b / z"),
    ("checkbox", "top / a / [x] h /   i / [ ] j / b / z"),
    ("indent", "top /   [ ] a /   [ ] b / [x] h /   i / [ ] j / z"),
    ("up", "[ ] a / [ ] b / top / [x] h /   i / [ ] j / z"),
    ("down", "top / [x] h /   i / [ ] j / z / [ ] a / [ ] b"),
    (
      "mirror",
      `top / [ ] a {#2} / [x] h /   i / [ ] j / [ ] b {#6} / z`
        + ` /   [ ] a {mirror of #2} /   [ ] b {mirror of #6}`,
    ),
  )
  var editor = skipping()
  run = run_of(editor)
  match deed {
    "delete" => editor.delete(run)
    "tick" => editor.tick(run)
    "checkbox" => editor.toggle_checkboxes(run)
    "indent" => editor.indent(run)
    "up" => editor.shift(run, :up)
    "down" => editor.shift(run, :down)
    else => editor.mirror(run, editor.end_of(place_of(editor, "z")))
  }

  expect written(editor) == expected
  expect deed == "delete"
    or run_of(editor).appearances(editor.outline).map(row => row.item) == [2, 6]
}

test "a selection that's folded, or dropped where it is, leaves the skipped rows alone" {
  var editor = skipping()
  editor.set_run_folded(run_of(editor), true)
  editor.move(run_of(editor), Gap { parent: Place {}, at: each(1..=5) })
  expect editor.outline.same_as(skipping().outline) and editor.cursor == skipping().cursor
}
