// Which rows are drawn.
import page { Window }
import ./notebook
import ./rules/hiding { Veil }
import ./rules/nesting { Id }
import ./rules/places { Place }
import ./rules/rows

// A page can't ask how slow a double click may be, but that's usually half a second.
const click_pause = 700ms

// These are the two halves of `Editor.veil`, kept between edits. They seldom change as the cursor
// moves, and the rows are only laid out again when one does.
live cached_finished = if notebook.hides_done {
  hiding.finished_items(notebook.outline, notebook.atlas)
} else {
  Set<Id>()
}

live cached_spared = if @cached_finished.is_empty() {
  Set<Place>()
} else {
  notebook.now().spared_among(@cached_finished)
}

// Finished rows that the cursor has just left by a click.
var lingering = Set<Place>()

// This is `Editor.veil`, except that it spares the `lingering` rows too. Use it for what's drawn or
// pointed at. Keys and commands go by `Editor.veil`, so they never reach a row that's about to go.
pub live drawn_veil = Veil { finished: @cached_finished, spared: @cached_spared.union(@lingering) }
pub live drawn_rows = rows.under(notebook.outline.nesting, notebook.zoom, veil: @drawn_veil)

// A finished row that's left by a click goes only once the clicking is over. Otherwise the words
// would slide from under the pointer while it's placing the caret, or selecting one of them.
pub action hold_rows_still() {
  restart if running

  if @drawn_veil.spared.is_empty() { return }
  @lingering = @drawn_veil.spared
  await Window.wait_for(["mouseup", "contextmenu", "dragend", "keydown", "blur"])
  await sleep(click_pause)
  @lingering = Set()
}

// Whether a row is past the last one that's laid out.
pub fn is_cut_off(place: Place) -> Bool {
  @drawn_rows.size == rows.most_rows
    and place != notebook.zoom
    and not @drawn_rows.any(row => row.place == place)
}
