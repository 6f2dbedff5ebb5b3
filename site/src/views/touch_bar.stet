import icons { Icon }
import ../commands
import ./command_parts { CommandButton }

// The keys that a phone hasn't got.
pub view TouchBar() {
  if commands.rows is none { return }

  <div role="toolbar" aria-label="This bullet">
    <CommandButton command={:outdent}><Icon name={icons.arrow_left_to_line}/></CommandButton>
    <CommandButton command={:indent}><Icon name={icons.arrow_right_to_line}/></CommandButton>
    <CommandButton command={:move_up}><Icon name={icons.arrow_up}/></CommandButton>
    <CommandButton command={:move_down}><Icon name={icons.arrow_down}/></CommandButton>
    <CommandButton command={:checkbox}><Icon name={icons.square_check}/></CommandButton>
    <CommandButton command={:mirror_to}><Icon name={icons.diamond_plus}/></CommandButton>
    <CommandButton command={:delete}><Icon name={icons.trash}/></CommandButton>
  </div>
}
