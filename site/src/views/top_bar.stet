import icons { Icon }
import widgets/menus { Menu }
import ../aim
import ../commands { Command }
import ./command_parts { CommandButton, CommandItem, CommandKeys }

pub const more_commands: List<Command> = [:fold_all, :unfold_all, :palette, :help, :start_empty]

pub view TopBar() {
  <header>
    <span class="name">
      <svg viewBox="0 0 30 20" aria-hidden="true">
        <path d="M10 1l9 9-9 9-9-9z"/><path d="M20 1l9 9-9 9-9-9z"/>
      </svg>
      <span class="wide-only">"Mirrored Branches"</span>
    </span>
    <button class="search" aria-label="Search" on.click={commands.perform(:search, :bar)}>
      <Icon name={icons.search}/>
      "Search"
      <span class="wide-only end"><CommandKeys command={:search}/></span>
    </button>
    <div class="tools">
      <CommandButton command={:undo}><Icon name={icons.undo_2}/></CommandButton>
      <CommandButton command={:redo}><Icon name={icons.redo_2}/></CommandButton>
      <CommandButton command={:as_text}><Icon name={icons.file_text}/></CommandButton>
      <Menu class="ghost icon" aria-label="More" on.pointerdown={aim.prepare_top_menu()}>
        view label() { <Icon name={icons.ellipsis_vertical}/> }
        for command in more_commands { <CommandItem command={command}/> }
      </Menu>
    </div>
  </header>
}
