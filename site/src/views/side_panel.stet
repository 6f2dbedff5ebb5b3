import ../commands { Command }
import ../notebook
import ../rules/nesting { Id }
import ./command_parts { CommandKeys }
import ./whereabouts { Whereabouts }

pub const first_commands: List<Command> = [
  :mirror_to, :tick, :indent, :fold, :zoom_in, :palette, :help,
]

// The item with the cursor. Failing that it's the title, or else the most mirrored item.
fn subject() -> Id? {
  if notebook.cursor.place() is some(place) { return place.item() }
  if not notebook.zoom.is_top() { return notebook.zoom.item() }
  atlas = notebook.atlas
  atlas.items.keys().filter(item => atlas.is_mirrored(item)).max_by(item => atlas.place_count(item))
}

pub view SidePanel() {
  <aside>
    if subject() is some(item) { <div class="panel"><Whereabouts item={item}/></div> }
    <div role="group" aria-label="Main commands">
      for command in first_commands {
        <button
          class="plain"
          on.mousedown.prevent={}
          on.click={commands.perform(command, :side_panel)}
        >
          {command.label}<CommandKeys command={command}/>
        </button>
      }
    </div>
  </aside>
}
