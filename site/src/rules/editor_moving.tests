import ./scenes { editing, place_of }

const garden = "Beds /   Roses /     Prune /   Beans / Shed /   Oil"

test "going to a row that's folded away zooms out and unfolds only what it must" {
  var editor = editing(garden, "Shed")
  editor.set_all_folded(true)
  editor.zoom_in(place_of(editor, "Beans"))
  editor.go_to(place_of(editor, "Prune"))
  expect editor.zoom == place_of(editor, "Beds")
    and editor.is_unfolded_in_zoom(place_of(editor, "Prune"))
  editor.zoom_out(0)
  expect not editor.is_unfolded_in_zoom(place_of(editor, "Oil"))
  expect editor.cursor.place() == place_of(editor, "Beds")
}

test "folding a branch takes the cursor out of it" {
  var editor = editing(garden, "Prune")
  editor.set_folded(place_of(editor, "Beds"), true)
  expect editor.cursor.place() == place_of(editor, "Beds")
  editor.select_next(:down)
  expect editor.cursor.place() == place_of(editor, "Shed")
}

test "the caret keeps its column in characters" {
  var editor = editing("abc / ééé", "abc")
  editor.go_down(place_of(editor, "abc"), 1)
  expect editor.cursor == :typing(place_of(editor, "ééé"), 2)
}

test "a cursor isn't left in a row that was folded away from another appearance" {
  var editor = editing(`a {#1} /   b /     c / a {mirror of #1}`, "c")
  editor.set_all_folded(false)
  editor.set_folded(place_of(editor, "b", skip: 1), true)
  expect editor.cursor == :nowhere
}
