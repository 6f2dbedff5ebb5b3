import ./model { Growth, all_places, grown }

fn is_refused(take editor: Editor, purpose: Purpose, item: Id) -> Bool {
  apply(edit editor, purpose, item) catch _ { return true }
  false
}

test "a choice is marked as a loop just when it would be refused" (
  steps: List<Growth>,
  purpose: Purpose,
  row: u8,
) {
  var editor = Editor { outline: grown(steps) }
  editor.add_last_row()
  everywhere = all_places(editor.outline)
  editor.go_to(everywhere[Int(row) % everywhere.size])
  for choice in choices(editor, Atlas(editor.outline.nesting), purpose, "") {
    expect choice.would_loop == is_refused(editor, purpose, choice.item)
  }
}
