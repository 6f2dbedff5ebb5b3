import ./copying
import ./nesting { InsideItself }
import ./scenes { editing, place_of, run_of, written }

test "pasted rows take the place of a blank row, and follow any other" {
  var editor = editing("a / - / z", "")
  editor.paste("b\nc")
  editor.paste("d")
  expect written(editor) == "a / b / c / d / z"
}

test "a refused paste or pick leaves the blank row, the zoom and the cursor as they were" {
  var editor = editing("a /   -", "")
  editor.zoom = place_of(editor, "a")
  before = copy editor
  expect editor.mirror_here(editor.zoom.item()) fails InsideItself {}
  expect editor.paste(`a {mirror of #1}`) fails InsideItself {}
  expect editor.paste_at_end("b \{#9}\n  b \{mirror of #9}") fails InsideItself {}
  expect written(editor) == "a /   "
    and editor.zoom == before.zoom
    and editor.cursor == before.cursor
}

// Cuts the first row that says `text`, and returns what goes on the clipboard.
fn cut_row(edit editor: Editor, text: Str) -> Text {
  editor.go_to(place_of(editor, text))
  run = run_of(editor)
  copied = copying.text_of(editor.outline, run.appearances(editor.outline))
  editor.cut(run)
  copied
}

test "a mirror whose places were all cut is still one branch, however often it's pasted" {
  var editor = editing(`p /   a {#1} /     b {#2} /   a {mirror of #1} / b {mirror of #2}`, "p")
  text = cut_row(edit editor, "p")
  editor.write(place_of(editor, "b"), "c", 1)
  for _ in 0..2 { editor.paste(text, was_cut: true) }
  expect written(editor)
    == `c {#3} / p /   a {#2} /     c {mirror of #3} /   a {mirror of #2}`
      + ` / p /   a {mirror of #2} /   a {mirror of #2}`
}

test "a cut mirror whose other place was changed and then deleted comes back as it was cut" {
  var editor = editing(`a {#1} /   b / a {mirror of #1} / z`, "a")
  text = cut_row(edit editor, "a")
  editor.write(place_of(editor, "b"), "c", 1)
  editor.go_to(place_of(editor, "a"))
  editor.delete(run_of(editor))
  editor.paste(text, was_cut: true)
  expect written(editor) == "z / a /   b"
}

test "a cut mirror that's pasted over its own emptied last place keeps what was changed there" {
  var editor = editing(`[ ] a {#1} / [ ] a {mirror of #1}`, "a")
  text = cut_row(edit editor, "a")
  editor.tick(run_of(editor))
  editor.erase_to(place_of(editor, "a"), "", 0)
  editor.paste(text, was_cut: true)
  expect written(editor) == "[x] a"
}
