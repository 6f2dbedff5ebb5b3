import browser
import site
import widgets/dialog
import widgets/shortcuts
import widgets/toasts
import widgets/tooltips
import ./address
import ./aim
import ./clicks
import ./clipboard
import ./commands
import ./editing
import ./focus
import ./keyboard
import ./notebook
import ./overlay
import ./rules/editor { Editor }
import ./rules/nesting { Nesting }
import ./saving
import ./views/help_dialog { HelpDialog }
import ./views/pick_dialog { PickDialog }
import ./views/row_drag { DragLabel }
import ./views/row_menu { RowMenu }
import ./views/search_dialog { SearchDialog }
import ./views/sheet { Sheet }
import ./views/side_panel { SidePanel }
import ./views/text_dialog { TextDialog }
import ./views/top_bar { TopBar }
import ./views/touch_bar { TouchBar }
import ./views/whereabouts { WhereaboutsDialog }

const config = site.Config { base: "./", render: :in_browser }

// Nothing on the page can take a row away except by these, which claim what they leave.
claim never uses Nesting.remove except [Nesting.move, Editor.cut, Editor.remove_row]
claim never uses Nesting.ungroup except [Editor.ungroup]
claim never uses Editor.cut except [Editor.delete, clipboard.copy_rows]

// Nor can it bring text in except by these, which warn of what was dropped.
claim never uses Editor.paste except [clipboard.paste, clipboard.add_at_end]

// An edit reaches the notebook only by way of the function that saves it.
claim never uses notebook.adopt except [editing.adopt, notebook.start_from]
claim never uses notebook.start_from except [saving.load, saving.take_outside_change]

// No dialog closes without bringing the focus back to the cursor.
claim never uses overlay.close except [aim.close_dialog]

view Page() {
  <div
    on.mount={clicks.watch(element)}
    on.keydown={if not row_drag.takes_key(event) { keyboard.press(event) }}
    on.keyup={row_drag.note_alt(event.alt)}
    on.pointermove={row_drag.note_alt(event.alt)}
    on.copy={clipboard.note_copied_words(event)}
    on.cut={clipboard.note_copied_words(event)}
    on.paste={if focus.is_in_outline() { clipboard.paste(event) }}
  >
    <TopBar/>
    <div class="desk"><Sheet/><SidePanel/></div>
    <TouchBar/>
    <RowMenu/>
    <DragLabel/>
    <OpenDialog/>
    <dialog.ConfirmDialog/>
    <toasts.ToastList/>
    <tooltips.Tooltips/>
  </div>
}

view OpenDialog() {
  match overlay.current {
    some(:search) => <SearchDialog/>
    some(:pick(purpose)) => <PickDialog purpose={purpose}/>
    some(:text) => <TextDialog/>
    some(:help) => <HelpDialog/>
    some(:palette) => <shortcuts.Palette
      commands={commands.in_palette}
      on.run={commands.perform(value, :palette)}
      on.close={aim.close_dialog()}
    />
    some(:whereabouts(item)) => <WhereaboutsDialog item={item}/>
    none => {}
  }
}
