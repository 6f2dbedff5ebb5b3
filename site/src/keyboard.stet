// What the keys do, apart from those that a row's field takes for itself.
import widgets/shortcuts
import ./commands { Command }
import ./editing
import ./focus
import ./notebook

pub fn press(key: KeyEvent) {
  if focus.has_open_dialog() { return }
  keys = shortcuts.keys_of(key) else return
  if key.in_text_field and keys is "mod+c" | "mod+x" { return }

  is_on_rows = focus.is_in_outline() and not key.in_text_field
  has_rows = focus.is_in_outline() and (key.in_text_field or notebook.cursor is :selecting(_, _, _))
  if press_command(keys, has_rows) or (is_on_rows and press_on_rows(keys)) { key.prevent_default() }
}

fn press_command(keys: Str, has_rows: Bool) -> Bool {
  usual_keys = if keys == "mod+y" { Command.redo.keys } else { keys }
  command = Command.all.first_where(each => each.keys == usual_keys) else return false

  // With no row to act on, Tab moves the focus as usual.
  if command.needs_rows and not (has_rows and commands.is_available(command)) { return false }
  commands.perform(command, :key)
  true
}

// The keys for when whole rows are selected, or none are.
fn press_on_rows(keys: Str) -> Bool {
  match keys {
    "down" => editing.look(it => it.select_next(:down))
    "enter" => editing.look(it => it.start_typing())
    "mod+a" => editing.look(it => it.select_all())
    _ if notebook.cursor is not :selecting(_, _, _) => return false
    "up" => editing.look(it => it.select_next(:up))
    "shift+up" => editing.look(it => it.stretch(:up))
    "shift+down" => editing.look(it => it.stretch(:down))
    "left" => commands.perform(:fold, :key)
    "right" => commands.perform(:unfold, :key)
    "space" => commands.perform(:tick, :key)
    "backspace" | "delete" => commands.perform(:delete, :key)
    "escape" => editing.look(it => it.cursor = :nowhere)
    else => return false
  }

  true
}
