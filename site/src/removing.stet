// Takes rows away. With mirrors about, it's worth saying how far that has reached.
import widgets/toasts
import ./editing
import ./notebook
import ./rules/editor { Editor, JoinsMirror, Run }
import ./rules/nesting { Appearance, Id, InsideItself }
import ./rules/places { Place }
import ./views/words

pub fn delete(run: Run) {
  rows = run.appearances(notebook.outline)
  editing.change(it => it.delete(run))
  report("Deleted", rows, run.parent)
}

pub fn ungroup(run: Run) {
  headings = run.headings(notebook.outline)
  if headings.is_empty() { return toasts.show("Nothing to ungroup.") }
  editing.change(it => it.ungroup(run))
  report("Ungrouped", headings, run.parent)
}

// A row is named only once it has gone, since an emptied one has then got its words back.
fn report(verb: Str, gone: [Appearance], parent: Place) {
  [row] = gone else return toasts.show("{verb} {gone.size} bullets{reach_under(parent)}.")
  (name, left) = (words.quoted(notebook.outline, row.item), notebook.atlas.place_count(row.item))
  rest = if left > 0 { " It’s still in {words.place_count(left)}." } else { "" }
  toasts.show("{verb} {name}{reach_under(parent)}.{rest}")
}

pub fn cut(run: Run) {
  name = words.rows(notebook.outline, run)
  editing.change(it => it.cut(run))
  toasts.show("Cut {name}{reach_under(run.parent)}.")
}

pub fn erase_emptied_mirror(place: Place) {
  editing.change(it => it.erase_emptied_mirror(place))
  fate = if notebook.outline.text(place.item()).is_blank() {
    "are blank"
  } else {
    "keep their words"
  }

  toasts.show("Deleted this mirror{reach_under(place.parent())}. Its other places {fate}.")
}

// Makes a join, a paste or a pick, any of which may take away a row that has been emptied. A
// pick may take the row that was `typed_over` too, unless another tab has deleted it.
pub fn change_over_blank_row(
  make: fn(edit Editor) fails InsideItself | JoinsMirror,
  typed_over: Id? = none,
) {
  var emptied =
    notebook.now().erasings.keys().filter(item => notebook.outline.text(item).is_empty())
  if typed_over is some(item)
      and notebook.atlas.items.has(item)
      and not notebook.outline.text(item).is_empty() {
    emptied.push(item)
  }

  counts = emptied.map(item => (item, notebook.atlas.place_count(item)))
  editing.change(make)

  for (item, places_before) in counts {
    lost = places_before - notebook.atlas.place_count(item)
    if lost > 1 {
      toasts.show("Deleted {words.quoted(notebook.outline, item)}{reach(lost)}.")
    }
  }
}

fn reach_under(parent: Place) -> Text { reach(notebook.atlas.place_count(parent.item())) }

fn reach(place_count: Int) -> Text {
  if place_count > 1 { " from a branch that’s in {words.place_count(place_count)}" } else { "" }
}
