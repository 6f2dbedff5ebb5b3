// When the notes are loaded and saved. They're loaded as the page opens, and saved at once after
// each change to the outline, unless that would overwrite a save that this tab has missed.
import page { Window }
import router
import storage
import ./aim
import ./last_cut
import ./notebook
import ./rules/editor { Editor }
import ./rules/outline { Outline }
import ./rules/sample
import ./rules/saved { Saved }

const storage_key = "outline"
const switch_key = "hide_done"

// The area `:unsent` is the one that outlasts a browser's crash.
pub live slot = storage.slot(
  storage_key,
  Saved.of(sample.bakery()),
  from_text: saved.read,
  area: :unsent,
  shows_notice: false,
  on.outside_change: take_outside_change(),
)

// The saved text that this tab's outline grew from.
var last_stored = stored_text()

// Why this tab's notes may be the only copy. Once the storage has been `cleared`, its next change
// saves them. If it's `behind`, it can't save them, since that would overwrite another tab's.
pub type Unsaved = cleared | behind

pub var unsaved: Unsaved? = none

// The switch is read just once, and not through a slot, since each open tab keeps its own.
task load {
  hides_done = Storage.get(:local, switch_key) == "on"
  notebook.start_from(Editor { outline: saved_outline(), hides_done })
}

// A tab doesn't hear the others while it's frozen, or after a save of its own has failed.
pub fn save() {
  is_behind = stored_text() is some(text) and text != @last_stored and saved.read(text) is not none
  @unsaved = if is_behind { :behind } else { none }
  if is_behind { return }
  @slot.set(Saved.of(notebook.outline))
  @last_stored = stored_text()
}

// Returns false if the browser refuses.
pub fn save_switch() -> Bool {
  Storage.set(:local, switch_key, if notebook.hides_done { "on" } else { "off" })
}

fn stored_text() -> Text? { Storage.get(:unsent, storage_key) }

fn saved_outline() -> Outline {
  @slot.value.outline() else panic("the slot only takes what `saved.read` has checked")
}

task guard_unsaved_changes {
  run while @slot.has_failed or @unsaved is not none

  await router.ask_before_leaving("Leave without saving your changes?")
}

// The history and the erased words go, or bringing them back would overwrite the other tab's work.
fn take_outside_change() {
  stored = stored_text() else return keep_after_clearing()
  if @unsaved is not none {
    @unsaved = :behind
    return
  }

  @last_stored = stored

  var next = Editor { ..notebook.now(), outline: saved_outline(), erasings: Map() }
  next.settle()
  aim.hold(edit next, :other_tab)
  last_cut.forget()
  notebook.start_from(next)
}

// Whoever cleared the storage may have meant to, so nothing is written until the next change.
fn keep_after_clearing() {
  @last_stored = none
  is_sample = Saved.of(notebook.outline).items == Saved.of(sample.bakery()).items
  @unsaved = if is_sample { none } else { :cleared }
}

// A tab that's in the background may be frozen, and not hear of a clearing.
task look_for_clearing {
  loop {
    await Window.wait_for(["visibilitychange", "pageshow", "focus"])
    if @last_stored is not none and stored_text() is none { keep_after_clearing() }
  }
}
