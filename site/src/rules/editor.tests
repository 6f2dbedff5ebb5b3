// Edits outlines at random, and checks what has to be true after every step.
import ./copying
import ./model { Growth, all_places, grown }

type Act =
  | split
  | backspace
  | forward_delete
  | indent
  | outdent
  | shift(Direction)
  | move
  | mirror
  | copy_and_paste
  | delete
  | fold
  | fold_all
  | zoom_in
  | zoom_out
  | go_to
  | select_to
  | stretch(Direction)

fn act(edit editor: Editor, action: Act, place: Place, other: Place) {
  run = editor.run() else editor.run_between(place, place)
  size = editor.outline.text(place.item()).size
  match action {
    :split => editor.split(place, size, size)
    :backspace => editor.erase_backward(place)
    :forward_delete => editor.erase_forward(place)
    :indent => editor.indent(run)
    :outdent => editor.outdent(run)
    :shift(direction) => editor.shift(run, direction)
    :move => editor.move(run, editor.end_of(other))
    :mirror => editor.mirror(run, Gap { parent: other.parent(), at: 0 })
    :copy_and_paste =>
      editor.paste(copying.text_of(editor.outline, [Appearance { item: other.item() }]))
    :delete => editor.delete(run)
    :fold => editor.set_folded(place, editor.fold(place) == :unfolded)
    :fold_all => editor.set_all_folded(true)
    :zoom_in => editor.zoom_in(place)
    :zoom_out => editor.zoom_out(editor.zoom.depth() - 1)
    :go_to => editor.go_to(other)
    :select_to => editor.select_to(place)
    :stretch(direction) => editor.stretch(direction)
  }
}

fn bytes_written(outline: Outline) -> Int {
  Set.of(all_places(outline).map(place => place.item())).keys().sum(item => outline.text(item).size)
}

test "the cursor stays on a row that shows, and only a deletion loses words" (
  start: List<Growth>,
  steps: List<(Act, u8, u8)>,
) {
  var editor = Editor { outline: grown(start) }
  for (action, first, second) in steps[..min(steps.size, 30)] {
    if editor.child_count(editor.zoom) == 0 { editor.add_last_row() }
    (shown, everywhere) =
      (rows.under(editor.outline.nesting, editor.zoom), all_places(editor.outline))
    var next = editor
    act(
      edit next,
      action,
      shown[Int(first) % shown.size].place,
      everywhere[Int(second) % everywhere.size],
    ) catch _ {
      continue
    }

    var settled = copy next
    settled.settle()
    expect settled.cursor == next.cursor and settled.zoom == next.zoom
    if action is not :delete | :copy_and_paste {
      expect bytes_written(next.outline) == bytes_written(editor.outline)
    }

    editor = next
  }
}
