import widgets/menus { MenuItem }
import widgets/shortcuts { KeyCaps }
import ../commands { Command }

// Pressing it leaves the focus in the row, so that a phone's keyboard stays up.
pub view CommandButton(command: Command, children: view()) {
  <button
    class="ghost icon"
    aria-label={command.label}
    data-tip={command.label}
    disabled={not commands.is_available(command)}
    on.mousedown.prevent={}
    on.click={commands.perform(command, :bar)}
  >
    children()
  </button>
}

pub view CommandKeys(command: Command) { <KeyCaps keys={command.keys}/> }

pub view CommandItem(command: Command) {
  <MenuItem
    aria-label={command.label}
    disabled={not commands.is_available(command)}
    on.click={commands.perform(command, :menu)}
  >
    {command.label}<span class="end wide-only"><CommandKeys command={command}/></span>
  </MenuItem>
}
