import ./scenes { editing, place_of, written }

// Erases the first row that says `text`, and returns its place.
fn erase(edit editor: Editor, text: Str) -> Place {
  place = place_of(editor, text)
  for size in reverse 0..text.size { editor.erase_to(place, text[..size], size) }
  place
}

fn delete_row(edit editor: Editor, place: Place) { editor.delete(editor.run_between(place, place)) }

test "each emptied mirror in a selection gets its own words back" {
  var editor = editing(`[x] ab {#1} /   c / de {#2} / ab {mirror of #1} / de {mirror of #2}`, "ab")
  first = erase(edit editor, "ab")
  second = erase(edit editor, "de")
  editor.delete(editor.run_between(first, second))
  expect written(editor) == "[x] ab /   c / de"
}

test "deleting a branch above an emptied mirror brings nothing back" {
  var editor = editing(`p /   ab {#1} / q / ab {mirror of #1}`, "ab")
  place = erase(edit editor, "ab")
  delete_row(edit editor, place.parent())
  expect written(editor) == "q / "
}

test "an emptied mirror that's moved stays blank until it's deleted" {
  var editor = editing(`p / ab {#1} / ab {mirror of #1}`, "ab")
  place = erase(edit editor, "ab")
  editor.indent(editor.run_between(place, place))
  expect editor.outline.text(place.item()) == ""
  delete_row(edit editor, place_of(editor, ""))
  expect written(editor) == "p / ab"
}

test "deleting a mirror that's only half erased changes no words" {
  var editor = editing(`ab {#1} / ab {mirror of #1}`, "ab")
  editor.erase_to(place_of(editor, "ab"), "a", 1)
  delete_row(edit editor, place_of(editor, "a"))
  expect written(editor) == "a"
}

test "erasing down to [] and a space doesn't make a to-do" {
  var editor = editing(`a {#1} / a {mirror of #1}`, "a")
  editor.write(place_of(editor, "a"), "[] a", 4)
  place = erase(edit editor, "[] a")
  delete_row(edit editor, place)
  expect editor.outline.contents[place.item()] == Content { text: "[] a", mark: :note }
}

test "a paste doesn't replace an emptied mirror that has children" {
  var editor = editing(`ab {#1} /   c / ab {mirror of #1}`, "ab")
  _ = erase(edit editor, "ab")
  editor.paste("d")
  expect written(editor) == ` {#1} /   c / d /  {mirror of #1}`
}

test "a join says which row it took away, if that had been emptied" {
  (text, key) = (each("a / b / c", "a / - / c"), each("delete above", "delete", "backspace below"))
  var editor = editing(text, "a")
  row = editor.child(Place {}, 1)
  editor.erase_to(row, "", 0)
  match key {
    "delete above" => editor.erase_forward(place_of(editor, "a"))
    "delete" => editor.erase_forward(row)
    else => editor.erase_backward(place_of(editor, "c"))
  }

  expect written(editor) == "a / c"
  expect editor.erased_row == if text == "a / b / c" { row } else { none }
}

test "a pick says which row it replaced, unless that has come back with it" {
  (picked, is_replaced) = each(("c", true), ("p", false))
  var editor = editing(`a {#1} / p /   a {mirror of #1} / c`, "a")
  row = place_of(editor, "a")
  editor.mirror_over(editor.typed_over(row), place_of(editor, picked).item())
  expect editor.replaced_row() == if is_replaced { row } else { none }
}

test "a bracket that a composing keyboard sends twice is still typed over the words" {
  var editor = editing("ab", "ab")
  place = place_of(editor, "ab")
  editor.write(place, "(", 1)
  editor.erase_to(place, "(", 1)
  expect editor.typed_over(place).words == "ab"
}
