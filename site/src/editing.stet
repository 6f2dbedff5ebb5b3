// The ways for a key, a click or a command to change the notebook. Each makes the change, and then
// sees to Undo, saving and the focus.
import widgets/toasts
import ./aim
import ./focus
import ./layout
import ./notebook
import ./rules/editor { Editor, JoinsMirror }
import ./rules/nesting { InsideItself }
import ./rules/places { Place }
import ./saving

const warning_time = 4s

// Makes a change that Undo can take back. If it's refused, this says why, changes nothing and
// returns false.
pub fn change(
  make: fn(edit Editor) fails InsideItself | JoinsMirror,
  moves_focus: Bool = true,
) -> ignorable Bool {
  var next = notebook.now()
  make(edit next) catch refusal {
    reason = match refusal {
      InsideItself(_) => "That would put a branch inside itself, so nothing was changed."
      JoinsMirror(_) =>
        "A mirror can’t be joined to another bullet, since it appears elsewhere too."
    }

    warn(reason)
    return false
  }

  if not next.outline.same_as(notebook.outline) { notebook.record_step() }
  aim.hold(edit next, :this_tab)
  show(next, moves_focus: moves_focus)
  true
}

// A key that's held down is refused many times a second, and one toast is enough.
action warn(reason: Text) {
  skip if running for reason

  toasts.show(reason, kind: :warning, duration: warning_time)
  await sleep(warning_time)
}

// Moves the cursor, folds or zooms, none of which is a step for Undo.
pub fn look(make: fn(edit Editor), moves_focus: Bool = true) {
  var next = notebook.now()
  make(edit next)
  aim.hold(edit next, :this_tab)
  show(next, moves_focus: moves_focus)
}

pub fn toggle_hiding(moves_focus: Bool = true) {
  look(it => it.hides_done = not it.hides_done, moves_focus: moves_focus)
  if not saving.save_switch() {
    warn("This browser wouldn’t save that choice, so it lasts only until you leave the page.")
  }
}

// Follows an edit that the browser has made, which left this text in a row's field.
pub fn write(place: Place, text: Str, make: fn(edit Editor)) {
  notebook.record_typing(place)
  var next = notebook.now()
  make(edit next)
  adopt(next)

  // The browser has the caret in the right place, unless the text isn't what was typed.
  if notebook.outline.text(place.item()) != text { focus.go_to_cursor() }
}

pub fn undo_step() {
  if notebook.step_back() is some(version) { show(version) }
}

pub fn redo_step() {
  if notebook.step_forward() is some(version) { show(version) }
}

fn show(take next: Editor, moves_focus: Bool = true) {
  zoom_before = copy notebook.zoom
  next.fill_selection()
  notebook.end_typing()
  adopt(next)
  if moves_focus {
    zoom_if_cut_off(zoom_before)
    focus.go_to_cursor()
  }
}

fn adopt(next: Editor) {
  if notebook.adopt(next) { saving.save() }
}

// A row that's past the last one to be laid out can only be shown from closer up.
fn zoom_if_cut_off(zoom_before: Place) {
  place = notebook.cursor.place() else return
  if layout.is_cut_off(place) { notebook.set_zoom(place.parent()) }

  // Failing that it's typed in as the title, unless someone has just zoomed out of it.
  has_come_out = zoom_before == place or zoom_before.is_beneath(place)
  if layout.is_cut_off(place) and notebook.cursor is :typing(_, _) and not has_come_out {
    notebook.set_zoom(place)
  }
}
