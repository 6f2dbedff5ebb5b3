// The menu of a row's commands, which all the rows share.
import widgets/menus { ContextMenu }
import ../commands { Command }
import ../editing
import ../focus
import ../overlay
import ../rules/places { Place }
import ./command_parts { CommandItem }

pub const groups: List<List<Command>> = [
  [:mirror_to, :mirror_here, :move_to, :zoom_in],
  [:tick, :checkbox],
  [:indent, :outdent, :move_up, :move_down, :ungroup],
  [:copy_rows, :cut_rows, :delete],
]

pub action open(place: Place, event: PointerEvent) {
  restart if running

  // The cursor takes the focus first, so that the menu gives it back there. A caret that's in this
  // row stays, as it would for a command's key.
  focus.look_up_caret()
  editing.look(it => {
    if it.cursor is not :typing(_, _) or it.cursor.place() != place { it.select(it.run_at(place)) }
  })

  await next_draw()
  overlay.set_row_menu(:point(event.client_x, event.client_y))
}

pub view RowMenu() {
  if overlay.row_menu is some(anchor) {
    <ContextMenu anchor={anchor} popup_label="Bullet" on.close={overlay.set_row_menu(none)}>
      for number, group in groups key number {
        if number > 0 { <hr/> }
        for command in group { <CommandItem command={command}/> }
      }
    </ContextMenu>
  }
}
