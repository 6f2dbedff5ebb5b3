import browser
import icons { Icon }
import uploads { FileButton }
import widgets/dialog { Dialog }
import widgets/toasts
import ../aim
import ../clipboard
import ../notebook
import ../rules/copying

pub view TextDialog() {
  live text = copying.whole_text(notebook.outline)

  action add_file(file: File) {
    queue if running

    added = await Files.read_text(file)
      else return toasts.show("That file isn’t plain text.", kind: :error)

    aim.close_dialog()
    clipboard.add_at_end(added)
  }

  <Dialog class="text-dialog" aria-label="Your notes as text" on.close={aim.close_dialog()}>
    <h2>"Your notes as text"</h2>
    <p class="muted">
      "Paste this into any bullet, here or in another browser, and it comes back with its mirrors. The tags in braces tie them together."
    </p>
    <textarea readonly aria-label="Indented text" wrap="off" value={@text}></textarea>
    <div class="row">
      <button class="primary" autofocus on.click={clipboard.copy_everything()}>
        <Icon name={icons.clipboard_copy}/>"Copy all"
      </button>
      <button on.click={Files.download(File([@text], "notes.txt"))}>
        <Icon name={icons.download}/>"Download"
      </button>
      <FileButton accept=".txt,.md,text/*" on.files={for file in value { add_file(file) }}>
        <Icon name={icons.upload}/>"Add a text file"
      </FileButton>
      <button class="ghost end" on.click={aim.close_dialog()}>"Close"</button>
    </div>
  </Dialog>
}
