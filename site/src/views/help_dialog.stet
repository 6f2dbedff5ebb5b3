import widgets/dialog { Dialog }
import widgets/shortcuts { Keys }
import ../aim
import ../commands { Command }

// The keys that aren't commands, since what they do depends on the caret or the selection.
const other_keys = [
  hint("New bullet", "enter"),
  hint("Select the bullet, or let it go", "escape"),
  hint("Select more", "shift+down"),
  hint("Paste rows", "mod+v"),
]

fn hint(label: Str, keys: Keys) -> shortcuts.Command<Text> {
  shortcuts.Command { id: Text(label), label, keys }
}

pub view HelpDialog() {
  keyed = Command.all.filter(command => not command.keys.is_empty())

  <Dialog class="help" aria-label="Keys and help" on.close={aim.close_dialog()}>
    <header class="row">
      <h2>"Keys and help"</h2>
      <button class="ghost end" on.click={aim.close_dialog()}>"Close"</button>
    </header>
    <p>
      "A diamond marks a mirror: one branch that appears in several places. None of them is the original. Edit any and they all change, or delete one and the rest stay."
    </p>
    <p>
      "Type "
      <code>"(("</code>
      " in an empty bullet to mirror a branch there, or "
      <code>"[]"</code>
      " and a space to make a to-do. Drag a bullet to move it, and hold Alt to leave a mirror. Select bullets before you copy or cut them. Your notes stay in this browser."
    </p>
    <shortcuts.Sheet
      class="keys"
      commands={other_keys + keyed.map(command => hint(command.label, command.keys))}
    />
  </Dialog>
}
