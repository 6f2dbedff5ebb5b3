// The page's state, and its history for Undo. editing.stet has the ways to change it.
import page { Window }
import router
import storage
import extra/undo { History }
import ./last_cut
import ./overlay
import ./rules/atlas { Atlas }
import ./rules/editor { Cursor, Editor, Erasing }
import ./rules/nesting { Id }
import ./rules/outline { Outline }
import ./rules/parents
import ./rules/places { Place }
import ./rules/sample
import ./rules/saved { Saved }
import ./views/row_menu

const storage_key = "outline"
const switch_key = "hide_done"
pub const most_undo_steps = 200

// Typing in one row is a single step for Undo, until a pause of this long.
const typing_pause = 2s

// The area `:unsent` is the one that outlasts a browser's crash.
pub live slot = storage.slot(
  storage_key,
  Saved.of(sample.bakery()),
  from_text: saved.read,
  area: :unsent,
  shows_notice: false,
  on.outside_change: take_outside_change(),
)

pub var outline = saved_outline()
pub var zoom = Place {}
pub var cursor = Cursor.nowhere
var erasings = Map<Id, Erasing>()
pub var history = History<Editor>.new(max_steps: most_undo_steps)
var last_typed: (Place, Moment)? = none

// It's read just once, and not through a slot, since each open tab keeps its own.
pub var hides_done = Storage.get(:local, switch_key) == "on"

// The saved text that this tab's outline grew from.
var last_stored = stored_text()

// Why this tab's notes may be the only copy. Once the storage has been `cleared`, its next change
// saves them. If it's `behind`, it can't save them, since that would overwrite another tab's.
pub type Unsaved = cleared | behind

pub var unsaved: Unsaved? = none

pub live atlas = Atlas(@outline.nesting)
pub live first_parents = parents.first_two(@outline.nesting)

pub fn now() -> Editor {
  Editor {
    outline: @outline,
    zoom: @zoom,
    cursor: @cursor,
    erasings: @erasings,
    hides_done: @hides_done,
  }
}

// Writing the outline, the zoom or the switch lays all the rows out again, so none is written
// needlessly.
pub fn adopt(next: Editor) {
  if not next.outline.same_as(@outline) {
    @outline = next.outline
    save()
  }

  if next.zoom != @zoom {
    @zoom = next.zoom
    Window.scroll("html", 0, 0)
  }

  if next.hides_done != @hides_done { @hides_done = next.hides_done }
  @cursor = next.cursor
  @erasings = next.erasings
  for item, _ in next.erasings {
    if item != next.cursor.typed_item() { leave(item) }
  }
}

pub fn set_cursor(cursor: Cursor) { @cursor = cursor }

pub fn set_zoom(zoom: Place) { @zoom = zoom }

// An erasing ends when the cursor or the focus leaves an item that still has words.
pub fn leave(item: Id) {
  if @erasings.has(item) and not @outline.text(item).is_empty() { _ = @erasings.swap_remove(item) }
}

// Makes the state as it is now a step that Undo can come back to.
pub fn record_step() { @history.record(now()) }

// Begins a step for typing in this row, unless one is under way.
pub fn record_typing(place: Place) {
  time = Clock.now()
  continues = @last_typed is some((last_place, last_time))
    and last_place == place
    and time - last_time < typing_pause
  if not continues { record_step() }
  @last_typed = (place, time)
}

pub fn end_typing() { @last_typed = none }

// These two move through the history, and return the state to adopt.
pub fn step_back() -> Editor? {
  var version = now()
  if @history.undo(edit version) { brought_up_to_date(version) } else { none }
}

pub fn step_forward() -> Editor? {
  var version = now()
  if @history.redo(edit version) { brought_up_to_date(version) } else { none }
}

// An id that Undo frees isn't used again, since a cut's tag would then name the wrong bullet. The
// switch stays as it is.
fn brought_up_to_date(take version: Editor) -> Editor {
  version.outline.skip_ids_of(@outline)
  version.hides_done = @hides_done
  version
}

// Returns false if the browser refuses.
pub fn save_hiding() -> Bool {
  Storage.set(:local, switch_key, if @hides_done { "on" } else { "off" })
}

// A tab doesn't hear the others while it's frozen, or after a save of its own has failed.
fn save() {
  is_behind = stored_text() is some(text) and text != @last_stored and saved.read(text) is not none
  @unsaved = if is_behind { :behind } else { none }
  if is_behind { return }
  @slot.set(Saved.of(@outline))
  @last_stored = stored_text()
}

fn stored_text() -> Text? { Storage.get(:unsent, storage_key) }

task guard_unsaved_changes {
  run while @slot.has_failed or @unsaved is not none

  await router.ask_before_leaving("Leave without saving your changes?")
}

fn saved_outline() -> Outline {
  @slot.value.outline() else panic("the slot only takes what `saved.read` has checked")
}

// The history and the erased words go, or bringing them back would overwrite the other tab's work.
fn take_outside_change() {
  stored = stored_text() else return keep_after_clearing()
  if @unsaved is not none {
    @unsaved = :behind
    return
  }

  @last_stored = stored

  var next = Editor { ..now(), outline: saved_outline(), erasings: Map() }
  next.settle()
  if overlay.is_aimed() or row_menu.is_open { next.keep_aim(now()) }
  @outline = next.outline
  @history.clear()
  last_cut.forget()
  next.fill_selection()
  end_typing()
  adopt(next)
}

// Whoever cleared the storage may have meant to, so nothing is written until the next change.
fn keep_after_clearing() {
  @last_stored = none
  is_sample = Saved.of(@outline).items == Saved.of(sample.bakery()).items
  @unsaved = if is_sample { none } else { :cleared }
}

// A tab that's in the background may be frozen, and not hear of a clearing.
task look_for_clearing {
  loop {
    await Window.wait_for(["visibilitychange", "pageshow", "focus"])
    if @last_stored is not none and stored_text() is none { keep_after_clearing() }
  }
}
