// Which rows are drawn.
import page { Window }
import ./notebook
import ./rules/hiding { Veil }
import ./rules/nesting { Id }
import ./rules/places { Place }
import ./rules/rows

// A page can't ask how slow a double click may be, but that's usually half a second.
const click_pause = 700ms

pub live finished = if notebook.hides_done {
  hiding.finished_items(notebook.outline, notebook.atlas)
} else {
  Set<Id>()
}

// This seldom changes as the cursor moves, and the rows are only laid out again when it does.
live spared = if @finished.is_empty() {
  Set<Place>()
} else {
  notebook.now().spared_among(@finished)
}

var lingering = Set<Place>()
pub live veil = Veil { finished: @finished, spared: @spared.union(@lingering) }
pub live drawn_rows = rows.under(notebook.outline.nesting, notebook.zoom, veil: @veil)

// A finished row that's left by a click goes only once the clicking is over. Otherwise the words
// would slide from under the pointer while it's placing the caret, or selecting one of them.
pub action hold_rows_still() {
  restart if running

  if @veil.spared.is_empty() { return }
  @lingering = @veil.spared
  await Window.wait_for(["mouseup", "contextmenu", "dragend", "keydown", "blur"])
  await sleep(click_pause)
  @lingering = Set()
}

// Whether a row is past the last one that's laid out.
pub fn is_cut_off(place: Place) -> Bool {
  @drawn_rows.size == rows.most_rows
    and place != notebook.zoom
    and not @drawn_rows.any(row => row.place == place)
}
