// Copying and pasting whole rows, as indented text.
import browser
import widgets/toasts
import ./notebook
import ./removing
import ./rules/copying
import ./rules/editor { Editor, Run }
import ./rules/pasting
import ./views/words

pub action copy_rows(run: Run, cuts: Bool) {
  skip if running

  claim before Editor.cut(_, _) { Clipboard.write returned true }

  (before, name) = (notebook.now(), words.rows(notebook.outline, run))
  text = copying.text_of(before.outline, run.appearances(before.outline))
  if not await write(text) { return }

  // Rows are cut only once they're on the clipboard, and only if they're still the same rows.
  if cuts and notebook.outline.same_as(before.outline) and notebook.cursor == before.cursor {
    removing.cut(run)
    notebook.remember_cut(text)
  } else {
    toasts.show("Copied {name}.")
  }
}

pub action copy_everything() {
  skip if running

  if await write(copying.whole_text(notebook.outline)) { toasts.show("Copied all your notes.") }
}

fn write(text: Str) -> Bool {
  is_written = await Clipboard.write(text)
  if is_written {
    notebook.forget_cut()
  } else {
    toasts.show("This browser wouldn’t copy that.", kind: :error)
  }

  is_written
}

// Follows a copy or a cut of words, which the browser makes. With none selected, it makes none.
pub fn note_copied_words(event: TextEvent) {
  has_words = match event.selection {
    some((start, end)) => start < end
    none => document.get_selection()?.is_collapsed == false
  }

  if has_words { notebook.forget_cut() }
}

// A few words that are pasted in a row are left to the browser.
pub fn paste(event: TextEvent) {
  if event.in_text_field and not pasting.has_rows(event.text) { return }
  event.prevent_default()
  was_cut = notebook.is_last_cut(event.text)
  removing.change_over_blank_row(it => it.paste(event.text, was_cut: was_cut))
}
