// Takes rows away. With mirrors about, it's worth saying how far that has reached.
import widgets/toasts
import ./editing
import ./notebook
import ./rules/editor { Editor, JoinsMirror, Run }
import ./rules/nesting { Appearance, InsideItself }
import ./rules/places { Place }
import ./views/words

pub fn delete(run: Run) {
  rows = run.appearances(notebook.outline)
  editing.change(it => it.delete(run))
  report("Deleted", rows, run.parent)
}

pub fn ungroup(run: Run) {
  headings = run.headings(notebook.outline)
  if headings.is_empty() { return toasts.show("Nothing to ungroup.") }
  editing.change(it => it.ungroup(run))
  report("Ungrouped", headings, run.parent)
}

// A row is named only once it has gone, since an emptied one has then got its words back.
fn report(verb: Str, gone: [Appearance], parent: Place) {
  [row] = gone else return toasts.show("{verb} {gone.size} bullets{reach_under(parent)}.")
  (name, left) = (words.quoted(notebook.outline, row.item), notebook.atlas.place_count(row.item))
  rest = if left > 0 { " It’s still in {words.place_count(left)}." } else { "" }
  toasts.show("{verb} {name}{reach_under(parent)}.{rest}")
}

pub fn cut(run: Run) {
  name = words.rows(notebook.outline, run)
  editing.change(it => it.cut(run))
  toasts.show("Cut {name}{reach_under(run.parent)}.")
}

pub fn erase_emptied_mirror(place: Place) {
  editing.change(it => it.erase_emptied_mirror(place))
  fate = if notebook.outline.text(place.item()).is_blank() {
    "are blank"
  } else {
    "keep their words"
  }

  toasts.show("Deleted this mirror{reach_under(place.parent())}. Its other places {fate}.")
}

// Makes a join, in which a row that has been emptied just goes.
pub fn join(make: fn(edit Editor) fails InsideItself | JoinsMirror) {
  var gone: Place? = none
  editing.change(it => {
    make(edit it)
    gone = it.erased_row
  })

  if gone is some(row) { report_erased(row) }
}

// Brings a paste or a pick to the cursor, where it takes the place of a row that has been emptied.
pub fn make_way_for(bring: fn(edit Editor) fails InsideItself) {
  var gone: Place? = none
  editing.change(it => {
    bring(edit it)
    gone = it.replaced_row()
  })

  if gone is some(row) { report_erased(row) }
}

// Whoever erased the row saw it go, so it's only news if it went from its parent's other places
// too.
fn report_erased(row: Place) {
  reach = reach_under(row.parent())
  if not reach.is_empty() {
    toasts.show("Deleted {words.quoted(notebook.outline, row.item())}{reach}.")
  }
}

// This is empty if the parent has just one place.
fn reach_under(parent: Place) -> Text {
  count = notebook.atlas.place_count(parent.item())
  if count > 1 { " from a branch that’s in {words.place_count(count)}" } else { "" }
}
