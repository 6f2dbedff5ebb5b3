// Copying and pasting whole rows, as indented text.
import browser
import widgets/toasts
import ./editing
import ./last_cut
import ./notebook
import ./removing
import ./rules/copying
import ./rules/editor { Editor, Run }
import ./rules/losses { Losses }
import ./rules/pasting
import ./views/words

// A warning about a paste is the only trace of what was dropped, so it's given time and room.
const warning_time = 20s
const longest_quote = 200

pub action copy_rows(run: Run, cuts: Bool) {
  skip if running

  claim before Editor.cut(_, _) { Clipboard.write returned true }

  (before, name) = (notebook.now(), words.rows(notebook.outline, run))
  text = copying.text_of(before.outline, run.appearances(before.outline))
  if not await write(text) { return }

  // Rows are cut only once they're on the clipboard, and only if they're still the same rows.
  if cuts and notebook.outline.same_as(before.outline) and notebook.cursor == before.cursor {
    removing.cut(run)
    last_cut.remember(text)
  } else {
    toasts.show("Copied {name}.")
  }
}

pub action copy_everything() {
  skip if running

  if await write(copying.whole_text(notebook.outline)) { toasts.show("Copied all your notes.") }
}

fn write(text: Str) -> Bool {
  is_written = await Clipboard.write(text)
  if is_written {
    last_cut.forget()
  } else {
    toasts.show("This browser wouldn’t copy that.", kind: :error)
  }

  is_written
}

// Follows a copy or a cut of words, which the browser makes. With none selected, it makes none.
pub fn note_copied_words(event: TextEvent) {
  has_words = match event.selection {
    some((start, end)) => start < end
    none => document.get_selection()?.is_collapsed == false
  }

  if has_words { last_cut.forget() }
}

// A few words that are pasted in a row are left to the browser.
pub fn paste(event: TextEvent) {
  if event.in_text_field and not pasting.has_rows(event.text) { return }
  event.prevent_default()
  was_cut = last_cut.matches(event.text)
  var losses = Losses {}
  removing.make_way_for(it => losses = it.paste(event.text, was_cut: was_cut))
  warn_of(losses)
}

pub fn add_at_end(text: Str) {
  var losses = Losses {}
  editing.change(it => losses = it.paste_at_end(text))
  warn_of(losses)
}

fn warn_of(losses: Losses) {
  warn_of_lines(
    losses.unmirrored,
    "line with a tag arrived as an ordinary bullet, not a mirror, and lost its tag",
    "lines with tags arrived as ordinary bullets, not mirrors, and lost their tags",
  )
  warn_of_lines(
    losses.overruled,
    "line that names a mirror didn’t match it, and lost its own words or checkbox",
    "lines that name mirrors didn’t match them, and lost their own words or checkboxes",
  )
}

fn warn_of_lines(lines: [Text], of_one: Str, of_several: Str) {
  first = lines.first() else return
  (said, some(tag)) = first.cut_last('{') else panic("only tagged lines are reported")
  quote = "“{words.shortened(said, longest_quote)}\{{tag}”"
  warning = if lines.size == 1 {
    "1 {of_one}: {quote}."
  } else {
    "{lines.size.with_commas()} {of_several}. The first was {quote}."
  }

  toasts.show(warning, kind: :warning, duration: warning_time)
}
