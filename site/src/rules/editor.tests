// Edits outlines at random, and checks what has to be true after every step.
import ./copying
import ./model { Growth, all_places, grown, is_finished_at }

type Act =
  | split
  | backspace
  | forward_delete
  | indent
  | outdent
  | shift(Direction)
  | move
  | mirror
  | copy_and_paste
  | delete
  | ungroup
  | fold
  | fold_all
  | zoom_in
  | zoom_out
  | go_to
  | select_to
  | stretch(Direction)
  | select_all
  | tick
  | checkbox

fn act(edit editor: Editor, action: Act, place: Place, other: Place) {
  run = editor.run() else editor.run_between(place, place)
  size = editor.outline.text(place.item()).size
  match action {
    :split => editor.split(place, size, size)
    :backspace => editor.erase_backward(place)
    :forward_delete => editor.erase_forward(place)
    :indent => editor.indent(run)
    :outdent => editor.outdent(run)
    :shift(direction) => editor.shift(run, direction)
    :move => editor.move(run, editor.end_of(other))
    :mirror => editor.mirror(run, Gap { parent: other.parent(), at: 0 })
    :copy_and_paste =>
      editor.paste(copying.text_of(editor.outline, [Appearance { item: other.item() }]))
    :delete => editor.delete(run)
    :ungroup => editor.ungroup(run)
    :fold => editor.set_folded(place, editor.fold(place) == :unfolded)
    :fold_all => editor.set_all_folded(true)
    :zoom_in => editor.zoom_in(place)
    :zoom_out => editor.zoom_out(editor.zoom.depth() - 1)
    :go_to => editor.go_to(other)
    :select_to => editor.select_to(place)
    :stretch(direction) => editor.stretch(direction)
    :select_all => editor.select_all()
    :tick => editor.tick(run)
    :checkbox => editor.toggle_checkboxes(run)
  }
}

fn bytes_written(outline: Outline) -> Int {
  Set.of(all_places(outline).map(place => place.item())).keys().sum(item => outline.text(item).size)
}

test "the cursor stays on a row that shows, and only a deletion or an ungrouping loses words" (
  start: List<Growth>,
  steps: List<(Act, u8, u8)>,
) {
  var editor = Editor { outline: grown(start) }
  for (action, first, second) in steps[..min(steps.size, 30)] {
    if editor.child_count(editor.zoom) == 0 { editor.add_last_row() }
    (shown, everywhere) =
      (rows.under(editor.outline.nesting, editor.zoom), all_places(editor.outline))
    var next = editor
    act(
      edit next,
      action,
      shown[Int(first) % shown.size].place,
      everywhere[Int(second) % everywhere.size],
    ) catch _ {
      continue
    }

    var settled = copy next
    settled.settle()
    expect settled.cursor == next.cursor and settled.zoom == next.zoom
    if action is not :delete | :ungroup | :copy_and_paste {
      expect bytes_written(next.outline) == bytes_written(editor.outline)
    }

    editor = next
  }
}

// The places of the rows that a command would act on.
fn chosen(editor: Editor) -> List<Place> {
  run = editor.run() else return []
  all_places(editor.outline).filter(place => {
    place.parent() == run.parent and run.covers(editor.outline, place)
  })
}

// The rows that should show, by the README's words.
fn due_in_sight(editor: Editor) -> List<Place> {
  var held = chosen(editor)
  if editor.cursor is :selecting(anchor, head, _) { held.extend([anchor, head]) }
  unfolded = rows.under(editor.outline.nesting, editor.zoom).map(row => row.place)
  hidden = unfolded.filter(place => {
    editor.hides_done
      and is_finished_at(editor.outline, place)
      and not held.any(row => row == place or row.is_beneath(place))
  })

  unfolded.filter(place => not hidden.any(top => place == top or place.is_beneath(top)))
}

fn open_among(outline: Outline, laid_out: [rows.Row]) -> List<Place> {
  laid_out.map(row => row.place).filter(place => outline.mark(place.item()) == :open)
}

// Returns the rows that show, once it has checked them and the arrows' way through them.
fn checked_sight(editor: Editor) -> List<Place> {
  laid_out = rows.under(editor.outline.nesting, editor.zoom, veil: editor.veil())
  shown = laid_out.map(row => row.place)
  expect shown == due_in_sight(editor)
  expect open_among(editor.outline, laid_out)
    == open_among(editor.outline, rows.under(editor.outline.nesting, editor.zoom))
  if editor.cursor.place() is some(place) and place != editor.zoom {
    at = shown.find(place) else panic("the cursor's row is hidden")
    expect editor.row_below(place) == shown.get(at + 1)
    expect at == 0 or editor.row_above(place) == shown[at - 1]
  }

  shown
}

// The items that are out of sight in every place, and inside none of these branches.
fn out_of_reach(outline: Outline, shown: [Place], branches: [Place]) -> Set<Id> {
  everywhere = all_places(outline)
  reached = everywhere.filter(place => {
    shown.has(place) or branches.any(top => place == top or place.is_beneath(top))
  })

  Set.of(everywhere.map(place => place.item()))
    .difference(Set.of(reached.map(place => place.item())))
}

fn rows_of(items: Set<Id>, outline: Outline, parent: Id) -> List<Id> {
  outline.children(parent).map(row => row.item).filter(item => items.has(item))
}

test "while what's done is hidden, the right rows show, and no edit reaches another" (
  start: List<Growth>,
  steps: List<(Act, u8, u8)>,
) {
  var editor = Editor { outline: grown(start), hides_done: true }
  for (action, first, second) in steps[..min(steps.size, 30)] {
    if editor.row_below(editor.zoom) is none { editor.add_last_row() }
    (choices, everywhere) = (checked_sight(editor), all_places(editor.outline))
    (place, other) = (choices[Int(first) % choices.size], everywhere[Int(second) % everywhere.size])
    if action is :split | :backspace | :forward_delete or editor.run() is none {
      editor.type_at_end(place)
    }

    shown = checked_sight(editor)
    var next = editor
    act(edit next, action, place, other) catch _ { continue }
    next.fill_selection()
    _ = checked_sight(next)
    if action is :select_to | :stretch(_) | :select_all {
      expect chosen(next).all(row => shown.has(row))
    }

    branches = match action {
      :forward_delete => [editor.row_below(place) else place].list()
      :copy_and_paste => [other].list()
      else => chosen(editor)
    }

    untouched = out_of_reach(editor.outline, shown + [editor.zoom], branches)
    for item, content in editor.outline.contents {
      expect rows_of(untouched, next.outline, item) == rows_of(untouched, editor.outline, item)
      expect next.outline.contents[item] == content or not untouched.has(item)
    }

    editor = next
  }
}

// Each row beneath the parent as its depth, appearance and content, in reading order. The `dropped`
// rows are left out, and what's beneath them is a level higher.
fn listing(outline: Outline, parent: Place, dropped: [Place]) -> List<(Int, Appearance, Content)> {
  all_places(outline, under: parent).filter(place => not dropped.has(place)).map(place => {
    position = place.position(outline.nesting) else panic("every place that's listed exists")
    (
      place.depth() - dropped.count(row => place.is_beneath(row)),
      outline.children(place.parent().item())[position],
      outline.contents[place.item()],
    )
  })
}

test "an ungrouping drops just the headings, and selects what showed of the rest" (
  start: List<Growth>,
  hides_done: Bool,
  steps: List<(Bool, u8, u8, u8)>,
) {
  var editor = Editor { outline: grown(start), hides_done }
  for (is_typing, folded, first, second) in steps[..min(steps.size, 6)] {
    everywhere = all_places(editor.outline)
    if everywhere.is_empty() { return }
    editor.set_folded(everywhere[Int(folded) % everywhere.size], true)
    editor.go_to(everywhere[Int(first) % everywhere.size])
    choices = due_in_sight(editor)
    if not is_typing { editor.select_to(choices[Int(second) % choices.size]) }

    (before, shown, taken) = (copy editor, due_in_sight(editor), chosen(editor))
    run = editor.run() else panic("the cursor is on a row")
    headings = taken.filter(place => before.child_count(place) > 0)
    editor.ungroup(run)
    editor.fill_selection()
    _ = checked_sight(editor)
    expect listing(editor.outline, run.parent, []) == listing(before.outline, run.parent, headings)

    // For each of the parent's children, the place that it had.
    origins = all_places(before.outline).filter(place => {
      headings.has(place.parent()) or (place.parent() == run.parent and not headings.has(place))
    })

    due = origins.filter(row => {
      is_hidden = hides_done and is_finished_at(before.outline, row) and not shown.has(row)
      taken.has(row) or (headings.has(row.parent()) and not is_hidden)
    })

    if headings.is_empty() {
      expect editor.cursor == before.cursor
    } else if due.is_empty() {
      var deleted = copy before
      deleted.delete(run)
      expect editor.cursor.place()?.item() == deleted.cursor.place()?.item()
      expect editor.cursor.typed_item() == deleted.cursor.typed_item()
    } else {
      expect editor.cursor is :selecting(_, _, _)
      expect chosen(editor).map(place => origins[editor.position(place)]) == due
    }
  }
}
