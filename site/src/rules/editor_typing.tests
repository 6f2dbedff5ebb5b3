import ./scenes { editing, place_of, written }

test "Enter splits a row at the caret, and drops what's selected" {
  (start, end, expected) =
    each((2, 2, "ab / cd"), (1, 3, "a / d"), (4, 4, "abcd / "), (0, 0, " / abcd"))
  var editor = editing("abcd", "abcd")
  editor.split(place_of(editor, "abcd"), start, end)
  expect written(editor) == expected
}

test "Enter on an unfolded parent starts its first child, which is a to-do among to-dos" {
  var editor = editing("List /   [x] Milk", "List")
  editor.split(place_of(editor, "List"), 4, 4)
  expect written(editor) == "List /   [ ]  /   [x] Milk"
  expect editor.cursor == :typing(place_of(editor, ""), 0)
}

test "Enter doesn't cut a mirror's words in two" {
  var editor = editing(`abcd {#1} / abcd {mirror of #1}`, "abcd")
  editor.split(place_of(editor, "abcd"), 2, 2)
  expect written(editor) == `abcd {#1} /  / abcd {mirror of #1}`
}

test "Backspace joins rows, and keeps their children" {
  (before, after) = each(("a / b /   c", "ab /   c"), ("a /   b /     c /   d", "ab /   c /   d"))
  var editor = editing(before, "b")
  editor.erase_backward(place_of(editor, "b"))
  expect written(editor) == after and editor.cursor == :typing(place_of(editor, "ab"), 1)
}

test "Backspace takes a checkbox off before it joins anything" {
  var editor = editing("a / [ ] b", "b")
  editor.erase_backward(place_of(editor, "b"))
  expect written(editor) == "a / b"
}

test "Delete joins the next row, and doesn't lose its to-do" {
  var editor = editing("a / [ ] b", "a")
  editor.erase_forward(place_of(editor, "a"))
  expect written(editor) == "[ ] ab"
}

test "a mirror is joined to nothing" {
  var editor = editing(`a {#1} / b / a {mirror of #1}`, "b")
  expect editor.erase_backward(place_of(editor, "b")) fails JoinsMirror {}
  expect editor.erase_forward(place_of(editor, "b")) fails JoinsMirror {}
}

test "the last blank row can be erased" {
  var editor = editing("-", "")
  editor.erase_backward(place_of(editor, ""))
  expect editor.outline.children(0).is_empty() and editor.cursor == :nowhere
}

test "typing [] and a space makes a to-do" {
  var editor = editing("Milk", "Milk")
  editor.write(place_of(editor, "Milk"), "[] Milk", 3)
  expect written(editor) == "[ ] Milk" and editor.cursor == :typing(place_of(editor, "Milk"), 0)
}
