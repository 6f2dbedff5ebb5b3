// The page's state, and its history for Undo. editing.stet has the ways to change it.
import page { Window }
import extra/undo { History }
import ./rules/atlas { Atlas }
import ./rules/editor { Cursor, Editor, Erasing }
import ./rules/nesting { Id }
import ./rules/outline { Outline }
import ./rules/parents
import ./rules/places { Place }

pub const most_undo_steps = 200

// Typing in one row is a single step for Undo, until a pause of this long.
const typing_pause = 2s

// saving.stet opens the saved notes here, before anything is drawn.
pub var outline = Outline()
pub var zoom = Place {}
pub var cursor = Cursor.nowhere
var erasings = Map<Id, Erasing>()
pub var hides_done = false

pub var history = History<Editor>.new(max_steps: most_undo_steps)
var last_typed: (Place, Moment)? = none

pub live atlas = Atlas(@outline.nesting)
pub live first_parents = parents.first_two(@outline.nesting)

pub fn now() -> Editor {
  Editor {
    outline: @outline,
    zoom: @zoom,
    cursor: @cursor,
    erasings: @erasings,
    hides_done: @hides_done,
  }
}

// Writing the outline, the zoom or the switch lays all the rows out again, so none is written
// needlessly. Returns whether the outline changed.
pub fn adopt(next: Editor) -> Bool {
  has_changed = not next.outline.same_as(@outline)
  if has_changed { @outline = next.outline }
  if next.zoom != @zoom {
    @zoom = next.zoom
    Window.scroll("html", 0, 0)
  }

  if next.hides_done != @hides_done { @hides_done = next.hides_done }
  @cursor = next.cursor
  @erasings = next.erasings
  for item, _ in next.erasings {
    if item != next.cursor.typed_item() { leave(item) }
  }

  has_changed
}

// Takes notes that weren't made in this tab, with nothing to undo.
pub fn start_from(take next: Editor) {
  // Its next id counts too, even if it reads the same.
  @outline = next.outline
  @history.clear()
  end_typing()
  next.fill_selection()
  _ = adopt(next)
}

pub fn set_cursor(cursor: Cursor) { @cursor = cursor }

pub fn set_zoom(zoom: Place) { @zoom = zoom }

// An erasing ends when the cursor or the focus leaves an item that still has words.
pub fn leave(item: Id) {
  if @erasings.has(item) and not @outline.text(item).is_empty() { _ = @erasings.swap_remove(item) }
}

// Makes the state as it is now a step that Undo can come back to.
pub fn record_step() { @history.record(now()) }

// Begins a step for typing in this row, unless one is under way.
pub fn record_typing(place: Place) {
  time = Clock.now()
  continues = @last_typed is some((last_place, last_time))
    and last_place == place
    and time - last_time < typing_pause
  if not continues { record_step() }
  @last_typed = (place, time)
}

pub fn end_typing() { @last_typed = none }

// These two move through the history, and return the state to adopt.
pub fn step_back() -> Editor? {
  var version = now()
  if @history.undo(edit version) { brought_up_to_date(version) } else { none }
}

pub fn step_forward() -> Editor? {
  var version = now()
  if @history.redo(edit version) { brought_up_to_date(version) } else { none }
}

// An id that Undo frees isn't used again, since a cut's tag would then name the wrong bullet. The
// switch stays as it is.
fn brought_up_to_date(take version: Editor) -> Editor {
  version.outline.skip_ids_of(@outline)
  version.hides_done = @hides_done
  version
}
