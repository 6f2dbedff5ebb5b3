// The page's state. Every change to the outline goes through here.
import browser
import page { Window }
import router
import storage
import extra/undo { History }
import widgets/toasts
import ./keyboard
import ./last_cut
import ./overlay
import ./rules/atlas { Atlas }
import ./rules/editor { Cursor, Editor, Erasing, JoinsMirror }
import ./rules/hiding { Veil }
import ./rules/nesting { Id, InsideItself }
import ./rules/outline { Outline }
import ./rules/parents
import ./rules/places { Place }
import ./rules/rows
import ./rules/sample
import ./rules/saved { Saved }
import ./views/row_menu

const storage_key = "outline"
const switch_key = "hide_done"
pub const most_undo_steps = 200
const warning_time = 4s

// Typing in one row is a single step for Undo, until a pause of this long.
const typing_pause = 2s

// A page can't ask how slow a double click may be, but that's usually half a second.
const click_pause = 700ms

// The area `:unsent` is the one that outlasts a browser's crash.
pub live slot = storage.slot(
  storage_key,
  Saved.of(sample.bakery()),
  from_text: saved.read,
  area: :unsent,
  shows_notice: false,
  on.outside_change: take_outside_change(),
)

pub var outline = saved_outline()
pub var zoom = Place {}
pub var cursor = Cursor.nowhere
var erasings = Map<Id, Erasing>()
pub var history = History<Editor>.new(max_steps: most_undo_steps)
var last_typed: (Place, Moment)? = none

// It's read just once, and not through a slot, since each open tab keeps its own.
pub var hides_done = Storage.get(:local, switch_key) == "on"

// The saved text that this tab's outline grew from.
var last_stored = stored_text()

// Why this tab's notes may be the only copy. Once the storage has been `cleared`, its next change
// saves them. If it's `behind`, it can't save them, since that would overwrite another tab's.
pub type Unsaved = cleared | behind

pub var unsaved: Unsaved? = none

pub live atlas = Atlas(@outline.nesting)
pub live first_parents = parents.first_two(@outline.nesting)
pub live finished = if @hides_done { hiding.finished_items(@outline, @atlas) } else { Set<Id>() }

// This seldom changes as the cursor moves, and the rows are only laid out again when it does.
live spared = if @finished.is_empty() { Set<Place>() } else { now().spared_among(@finished) }
var lingering = Set<Place>()
pub live veil = Veil { finished: @finished, spared: @spared.union(@lingering) }
pub live shown_rows = rows.under(@outline.nesting, @zoom, veil: @veil)

pub fn now() -> Editor {
  Editor {
    outline: @outline,
    zoom: @zoom,
    cursor: @cursor,
    erasings: @erasings,
    hides_done: @hides_done,
  }
}

// Makes a change that Undo can take back. If it's refused, this says why, changes nothing and
// returns false.
pub fn change(
  make: fn(edit Editor) fails InsideItself | JoinsMirror,
  moves_focus: Bool = true,
) -> ignorable Bool {
  var next = now()
  make(edit next) catch refusal {
    reason = match refusal {
      InsideItself(_) => "That would put a branch inside itself, so nothing was changed."
      JoinsMirror(_) =>
        "A mirror can’t be joined to another bullet, since it appears elsewhere too."
    }

    warn(reason)
    return false
  }

  if not next.outline.same_as(@outline) { @history.record(now()) }
  keep_aim(edit next)
  show(next, moves_focus: moves_focus)
  true
}

// A key that's held down is refused many times a second, and one toast is enough.
action warn(reason: Text) {
  skip if running for reason

  toasts.show(reason, kind: :warning, duration: warning_time)
  await sleep(warning_time)
}

// Moves the cursor, folds or zooms, none of which is a step for Undo.
pub fn look(make: fn(edit Editor), moves_focus: Bool = true) {
  var next = now()
  make(edit next)
  keep_aim(edit next)
  show(next, moves_focus: moves_focus)
}

// Back, or a cut that's finishing, can move the cursor while a dialog is open.
fn keep_aim(edit next: Editor) {
  if overlay.is_aimed() { next.keep_aim(now()) }
}

pub fn toggle_hiding(moves_focus: Bool = true) {
  @hides_done = not @hides_done
  if not Storage.set(:local, switch_key, if @hides_done { "on" } else { "off" }) {
    warn("This browser wouldn’t save that choice, so it lasts only until you leave the page.")
  }

  show(now(), moves_focus: moves_focus)
}

// A finished row that's left by a click goes only once the clicking is over. Otherwise the words
// would slide from under the pointer while it's placing the caret, or selecting one of them.
pub action hold_rows_still() {
  restart if running

  if @veil.spared.is_empty() { return }
  @lingering = @veil.spared
  await Window.wait_for(["mouseup", "contextmenu", "dragend", "keydown", "blur"])
  await sleep(click_pause)
  @lingering = Set()
}

// Follows an edit that the browser has made, which left this text in a row's field.
pub fn write(place: Place, text: Str, make: fn(edit Editor)) {
  time = Clock.now()
  continues = @last_typed is some((last_place, last_time))
    and last_place == place
    and time - last_time < typing_pause
  if not continues { @history.record(now()) }
  @last_typed = (place, time)

  var next = now()
  make(edit next)
  adopt(next)

  // The browser has the caret in the right place, unless the text isn't what was typed.
  if @outline.text(place.item()) != text { focus_cursor() }
}

// Follows a caret that the browser has moved.
pub fn track_caret(place: Place, caret: Int) { @cursor = :typing(place, caret) }

// A field doesn't say where a click or an arrow has left its caret.
pub fn look_up_caret() {
  :typing(place, _) = copy @cursor else return
  field = document.get_element_by_id(field_id(place))?.as<HTMLTextAreaElement>() else return
  track_caret(place, String.slice(field.value, 0, field.selection_end).size)
}

// The cursor outlasts a click on the bare page, but nothing then marks its row.
pub fn drop_unseen_caret() {
  if @cursor is :typing(place, _) and not has_focus(place) { @cursor = :nowhere }
}

fn has_focus(place: Place) -> Bool { page.exists("#{field_id(place)}:focus") }

// An erasing ends when the cursor or the focus leaves an item that still has words.
pub fn leave(item: Id) {
  if @erasings.has(item) and not @outline.text(item).is_empty() { _ = @erasings.swap_remove(item) }
}

pub fn undo_step() {
  var next = now()
  if @history.undo(edit next) { go_back_to(next) }
}

pub fn redo_step() {
  var next = now()
  if @history.redo(edit next) { go_back_to(next) }
}

// An id that Undo frees isn't used again, since a cut's tag would then name the wrong bullet. The
// switch stays as it is.
fn go_back_to(take version: Editor) {
  version.outline.skip_ids_of(@outline)
  version.hides_done = @hides_done
  show(version)
}

fn show(take next: Editor, moves_focus: Bool = true) {
  next.fill_selection()
  @last_typed = none
  zoom_before = copy @zoom
  if next.zoom != zoom_before { Window.scroll("html", 0, 0) }
  adopt(next)
  if moves_focus {
    zoom_if_cut_off(zoom_before)
    focus_cursor()
  }
}

// A row that's past the last one to be laid out can only be shown from closer up.
fn zoom_if_cut_off(zoom_before: Place) {
  place = @cursor.place() else return
  if is_cut_off(place) { @zoom = place.parent() }

  // Failing that it's typed in as the title, unless someone has just zoomed out of it.
  has_come_out = zoom_before == place or zoom_before.is_beneath(place)
  if is_cut_off(place) and @cursor is :typing(_, _) and not has_come_out { @zoom = place }
}

fn is_cut_off(place: Place) -> Bool {
  @shown_rows.size == rows.most_rows
    and place != @zoom
    and not @shown_rows.any(row => row.place == place)
}

// Writing the outline or the zoom lays all the rows out again, so neither is written needlessly.
fn adopt(next: Editor) {
  if not next.outline.same_as(@outline) {
    @outline = next.outline
    save()
  }

  if next.zoom != @zoom { @zoom = next.zoom }
  @cursor = next.cursor
  @erasings = next.erasings
  for item, _ in next.erasings {
    if item != next.cursor.typed_item() { leave(item) }
  }
}

// A tab doesn't hear the others while it's frozen, or after a save of its own has failed.
fn save() {
  is_behind = stored_text() is some(text) and text != @last_stored and saved.read(text) is not none
  @unsaved = if is_behind { :behind } else { none }
  if is_behind { return }
  @slot.set(Saved.of(@outline))
  @last_stored = stored_text()
}

fn stored_text() -> Text? { Storage.get(:unsent, storage_key) }

task guard_unsaved_changes {
  run while @slot.has_failed or @unsaved is not none

  await router.ask_before_leaving("Leave without saving your changes?")
}

fn saved_outline() -> Outline {
  @slot.value.outline() else panic("the slot only takes what `saved.read` has checked")
}

// The history and the erased words go, or bringing them back would overwrite the other tab's work.
fn take_outside_change() {
  stored = stored_text() else return keep_after_clearing()
  if @unsaved is not none {
    @unsaved = :behind
    return
  }

  @last_stored = stored

  var next = Editor { ..now(), outline: saved_outline(), erasings: Map() }
  next.settle()
  if overlay.is_aimed() or row_menu.is_open { next.keep_aim(now()) }
  @outline = next.outline
  @history.clear()
  last_cut.forget()
  show(next, moves_focus: false)
}

// Whoever cleared the storage may have meant to, so nothing is written until the next change.
fn keep_after_clearing() {
  @last_stored = none
  is_sample = Saved.of(@outline).items == Saved.of(sample.bakery()).items
  @unsaved = if is_sample { none } else { :cleared }
}

// A tab that's in the background may be frozen, and not hear of a clearing.
task look_for_clearing {
  loop {
    await Window.wait_for(["visibilitychange", "pageshow", "focus"])
    if @last_stored is not none and stored_text() is none { keep_after_clearing() }
  }
}

pub fn field_id(place: Place) -> HtmlName { "text-{place.key()}" }

// As a dialog or a menu goes, it gives the focus back to wherever that was. That may be a button,
// or a row that the cursor has since left, so the cursor doesn't follow the focus while this runs.
pub action reclaim_focus() {
  restart if running

  await next_draw()
  if keyboard.is_covered() { return }

  // If the focus is right already, any selected words and the scrolling stay as they are.
  is_right = match @cursor {
    :nowhere => not page.exists("textarea:focus")
    :typing(place, _) => has_focus(place)
    :selecting(_, _, _) => page.exists("#rows:focus")
  }

  if not is_right { focus_cursor() }
}

pub fn focus_cursor() {
  place = @cursor.place() else return Window.focus("rows")
  Window.reveal_row("rows", place.key())
  :typing(_, caret) = @cursor else return Window.focus("rows")
  Window.focus(field_id(place))
  Window.place_caret(field_id(place), @outline.text(place.item()).first_bytes(caret))
}
