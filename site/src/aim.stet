// A command acts on the rows that had the caret, or were selected, when it was asked for or when
// its dialog or menu opened, or else on none. This file has all three parts of that rule:
//
// 1. Before a command runs, a caret that no one can see is dropped.
// 2. While a dialog or a menu is open, the cursor is held on its rows, or let go.
// 3. Once that closes, the focus comes back to the cursor, and not the other way round.
//
// So a new button only has to call `commands.perform` with its `Way`. A new dialog needs a case in
// `Overlay` and in `is_held`, and closes by `close_dialog`.
import ./focus
import ./notebook
import ./overlay
import ./rules/editor { Editor }
import ./rules/places { Place }

// How a command was asked for. A `menu` is a row's or the ⋮ one, and a `bar` is the top one or a
// phone's.
pub type Way = key | palette | menu | side_panel | bar

pub fn run_command(way: Way, opens_palette: Bool, perform: fn()) {
  if drops_unseen_caret(way, opens_palette) { drop_unseen_caret() }
  focus.look_up_caret()
  perform()
  if way == :menu { reclaim_focus() }
}

// The cursor outlasts a click on the bare page, but nothing then marks its row. So it's dropped on
// each way that could still lead to a command for that row.
table drops_unseen_caret(way: Way, opens_palette: Bool) -> Bool {
  // A row's own keys need the focus to be in it, but Ctrl K works from anywhere.
  :key              | true  => true
  :key              | false => false

  // The panel is always there, and nearly all of its buttons are for a row.
  :side_panel       | _     => true

  // These have the focus themselves by now, so it had to be settled as they opened.
  :palette or :menu | _     => false

  // The top bar has nothing for a row, and a phone's bar goes on working once the focus has gone.
  :bar              | _     => false
}

// The ⋮ menu leads to the palette. Its button takes the focus, so this has to run as it's pressed.
pub fn prepare_top_menu() { drop_unseen_caret() }

fn drop_unseen_caret() {
  if notebook.cursor is :typing(place, _) and not focus.is_in(place) {
    notebook.set_cursor(:nowhere)
  }
}

// Where a change comes from. Behind a dialog, this tab's own are Back, Forward and a cut that's
// finishing.
pub type Origin = this_tab | other_tab

// `editing.change`, `editing.look` and another tab's save pass the notebook's next state through
// here. Typing and Undo can't reach it from behind a dialog.
pub fn hold(edit next: Editor, origin: Origin) {
  if is_held(origin) { next.keep_aim(notebook.now()) }
}

fn is_held(origin: Origin) -> Bool {
  match overlay.current {
    // These close before their choice is carried out, so any change meanwhile is from behind them.
    some(:palette | :pick(_)) => true

    // A row's menu is still open as its own command runs, and that has to move the cursor.
    some(:search | :text | :help | :whereabouts(_)) | none =>
      overlay.has_row_menu and origin == :other_tab
  }
}

// Call this before carrying out what was chosen, or that would count as a change from behind.
pub fn close_dialog() {
  overlay.close()
  reclaim_focus()
}

// As a dialog or a menu goes, the browser gives the focus back to wherever that was. That may be a
// button, or a row that the cursor has since left.
action reclaim_focus() {
  restart if running

  await next_draw()

  // If the focus is right already, any selected words and the scrolling stay as they are.
  if not focus.has_open_dialog() and not focus.is_at_cursor() { focus.go_to_cursor() }
}

// A row's field has got the focus, and the cursor goes there too, unless that's only being given
// back.
pub fn follow_focus(place: Place) {
  if reclaim_focus.running { return }
  if notebook.cursor is :typing(current, _) and current == place { return }
  focus.track_caret(place, notebook.outline.text(place.item()).size)
}
