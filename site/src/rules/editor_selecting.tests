import ./scenes { editing, place_of }

test "a selection across levels takes whole branches" {
  var editor = editing("a / b /   c / d /   e / f", "e")
  editor.select_to(place_of(editor, "c"))
  expect editor.run() == Run { parent: Place {}, start: 1, end: 3 }
}

test "a selection stretches over its siblings, and then takes their parent" {
  var editor = editing("a /   b /   c / d", "b")
  editor.select_row(place_of(editor, "b"))
  editor.stretch(:down)
  expect editor.run() == Run { parent: place_of(editor, "a"), start: 0, end: 2 }
  editor.stretch(:down)
  expect editor.run() == Run { parent: Place {}, start: 0, end: 1 }
}
