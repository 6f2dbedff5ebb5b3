// One table of commands feeds the keys, the menus, the buttons and the help.
import widgets/dialog
import widgets/shortcuts
import widgets/toasts
import ./aim { Way }
import ./clipboard
import ./editing
import ./notebook
import ./overlay
import ./removing
import ./rules/editor { Run }

// A command that `needs_rows` acts on the selection, or on the row with the caret.
pub table Command | label: Str                     | keys: Str             | needs_rows: Bool {
  mirror_to       | "Mirror to…"                   | "mod+d"               | true
  mirror_here     | "Mirror a branch here…"        | ""                    | false
  move_to         | "Move to…"                     | "mod+g"               | true
  tick            | "Tick or untick"               | "mod+enter"           | true
  checkbox        | "Add or remove checkbox"       | "mod+shift+enter"     | true
  indent          | "Indent"                       | "tab"                 | true
  outdent         | "Outdent"                      | "shift+tab"           | true
  move_up         | "Move up"                      | "alt+shift+up"        | true
  move_down       | "Move down"                    | "alt+shift+down"      | true
  ungroup         | "Ungroup"                      | "mod+shift+g"         | true
  fold            | "Fold"                         | "mod+up"              | true
  unfold          | "Unfold"                       | "mod+down"            | true
  copy_rows       | "Copy"                         | "mod+c"               | true
  cut_rows        | "Cut"                          | "mod+x"               | true
  delete          | "Delete from here"             | "mod+shift+backspace" | true
  next_place      | "Go to its next place"         | "mod+j"               | true
  show_places     | "Show its places…"             | ""                    | true
  zoom_in         | "Zoom in"                      | "mod+."               | true
  zoom_out        | "Zoom out"                     | "mod+,"               | false
  search          | "Search"                       | "mod+f"               | false
  hide_done       | "Hide done"                    | "mod+o"               | false
  as_text         | "Copy out as text…"            | ""                    | false
  fold_all        | "Fold everything"              | ""                    | false
  unfold_all      | "Unfold everything"            | ""                    | false
  undo            | "Undo"                         | "mod+z"               | false
  redo            | "Redo"                         | "mod+shift+z"         | false
  palette         | "All commands…"                | "mod+k"               | false
  help            | "Keys and help"                | "mod+/"               | false
  start_empty     | "Start with an empty outline…" | ""                    | false
}

pub live rows = notebook.now().run()

pub live in_palette = Command.all
  .filter(command => command != :palette and is_available(command))
  .map(command => shortcuts.Command { id: command, label: command.label, keys: command.keys })

pub fn is_available(command: Command) -> Bool {
  match command {
    :undo => notebook.history.can_undo()
    :redo => notebook.history.can_redo()
    :zoom_out => not notebook.zoom.is_top()
    else => not command.needs_rows or @rows is not none
  }
}

pub fn perform(command: Command, way: Way) {
  aim.run_command(way, command == :palette, () => carry_out(command))
}

fn carry_out(command: Command) {
  match command {
    :zoom_out => editing.look(it => it.zoom_out(it.zoom.depth() - 1))
    :fold_all => editing.look(it => it.set_all_folded(true))
    :unfold_all => editing.look(it => it.set_all_folded(false))
    :hide_done => editing.toggle_hiding()
    :mirror_here => overlay.open(:pick(:mirror_here(none)))
    :as_text => overlay.open(:text)
    :palette => overlay.open(:palette)
    :help => overlay.open(:help)
    :start_empty => start_empty()
    :search => overlay.open(:search)
    :undo => editing.undo_step()
    :redo => editing.redo_step()
    else => if copy @rows is some(run) {
      carry_out_on(run, command)
    } else {
      toasts.show("Choose a bullet first.")
    }
  }
}

fn carry_out_on(run: Run, command: Command) {
  match command {
    :mirror_to => overlay.open(:pick(:mirror_to))
    :move_to => overlay.open(:pick(:move_to))
    :tick => editing.change(it => it.tick(run))
    :checkbox => editing.change(it => it.toggle_checkboxes(run))
    :indent => editing.change(it => it.indent(run))
    :outdent => editing.change(it => it.outdent(run))
    :move_up => editing.change(it => it.shift(run, :up))
    :move_down => editing.change(it => it.shift(run, :down))
    :ungroup => removing.ungroup(run)
    :fold => editing.look(it => it.set_run_folded(run, true))
    :unfold => editing.look(it => it.set_run_folded(run, false))
    :next_place => editing.look(it => it.go_to_next_place(run.first(it.outline)))
    :show_places => overlay.open(:whereabouts(run.first(notebook.outline).item()))
    :zoom_in => editing.look(it => it.zoom_in(run.first(it.outline)))
    :copy_rows | :cut_rows => clipboard.copy_rows(run, command == :cut_rows)
    :delete => removing.delete(run)
    else => panic("this command doesn't act on rows")
  }
}

action start_empty() {
  skip if running

  is_sure = await dialog.confirm(
    "Start with an empty outline?",
    detail: "Undo can bring your notes back, until you leave this page, make {notebook.most_undo_steps} more changes, or change anything in another tab.",
    accept: "Delete everything",
    is_destructive: true,
  )
  if is_sure { editing.change(it => it.delete_everything()) } else { aim.close_dialog() }
}
