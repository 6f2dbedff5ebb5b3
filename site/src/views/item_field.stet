// The field in which an item's words are typed, with the keys that depend on where its caret is.
import page
import widgets/shortcuts
import ../aim
import ../editing
import ../focus
import ../layout
import ../notebook
import ../overlay
import ../removing
import ../rules/editor { mirror_shorthand }
import ../rules/places { Place }

pub view ItemField(place: Place, ...textarea) {
  <textarea
    id={focus.field_id(place)}
    rows="1"
    value={notebook.outline.text(place.item())}
    on.mousedown={layout.hold_rows_still()}
    on.focus={aim.follow_focus(place)}
    on.blur={leave(place)}
    // The browser has one Undo for all the fields, and it reaches those behind a dialog.
    on.beforeinput={if focus.has_open_dialog() { event.prevent_default() }}
    on.input={write(place, value, event)}
    on.keydown={
      if press(place, event) {
        event.prevent_default()
        event.stop_propagation()
      }
    }
    ...
  ></textarea>
}

// The picker that `mirror_shorthand` opens is the one dialog that doesn't end an erasing.
fn leave(place: Place) {
  if overlay.typed_over_item() != place.item() { notebook.leave(place.item()) }
}

fn write(place: Place, text: Str, input: TextEvent) {
  before: Text = notebook.outline.text(place.item())
  caret = input.selection?.1 else text.size
  if text == mirror_shorthand and before.size < text.size {
    row = notebook.now().typed_over(place)
    editing.write(place, row.words, it => it.take_back_shorthand(row))
    overlay.open(:pick(:mirror_here(row)))
  } else if only_erases(input.input_type, before, text, caret) {
    editing.write(place, text, it => it.erase_to(place, text, caret))
  } else {
    editing.write(place, text, it => it.write(place, text, caret))
  }
}

// The texts alone can't tell, since typing "C" over "Call" leaves what erasing "all" does. But a
// phone's keyboard erases by composing a shorter word, and then they're all there is to go by.
fn only_erases(input_type: Str, before: Str, after: Str, caret: Int) -> Bool {
  if input_type != "insertCompositionText" { return input_type.starts_with("delete") }
  after.size <= before.size
    and before.starts_with(after[..caret])
    and before.ends_with(after[caret..])
}

// Returns false if the key is left to the browser.
fn press(place: Place, key: KeyEvent) -> Bool {
  (start, end) = key.selection else return false
  text: Text = notebook.outline.text(place.item())
  (is_at_start, is_at_end) = (end == 0, start == text.size)
  focus.track_caret(place, end)

  // A caret that's at the end of one row goes to the end of the next.
  column = if is_at_end and not is_at_start {
    Int.max_value()
  } else {
    text.first_bytes(start).char_count()
  }

  match shortcuts.keys_of(key) else return false {
    "enter" | "shift+enter" => editing.change(it => it.split(place, start, end))
    "backspace" | "delete" if is_emptied_mirror(place) => removing.erase_emptied_mirror(place)
    "backspace" if is_at_start => removing.join(it => it.erase_backward(place))
    "delete" if is_at_end => removing.join(it => it.erase_forward(place))
    "left" if is_at_start => editing.look(it => it.go_up(place, Int.max_value()))
    "right" if is_at_end => editing.look(it => it.go_down(place, 0))
    "up" if is_at_start or not wraps(place) => editing.look(it => it.go_up(place, column))
    "down" if is_at_end or not wraps(place) => editing.look(it => it.go_down(place, column))
    "escape" => editing.look(it => it.select_row(place))
    "shift+up" if start == 0 => editing.look(it => it.select_row(place))
    "shift+down" if end == text.size => editing.look(it => it.select_row(place))
    "mod+a" if end - start == text.size => editing.look(it => it.select_all())
    else => return false
  }

  true
}

fn is_emptied_mirror(place: Place) -> Bool {
  item = place.item()
  place != notebook.zoom
    and notebook.outline.text(item).is_empty()
    and notebook.atlas.is_mirrored(item)
}

// In a row that wraps, the arrows go through its lines before they leave it. A bullet is one line
// high, whatever size the text is.
fn wraps(place: Place) -> Bool {
  field = page.rect(page.id_selector(focus.field_id(place))) else return false
  bullet = page.rect(".bullet") else return false
  place != notebook.zoom and field.height > bullet.height * 1.5
}
