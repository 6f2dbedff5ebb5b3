// Keeps the browser's focus and caret in step with the notebook's cursor.
import browser
import page { Window }
import ./notebook
import ./rules/places { Place }

pub fn field_id(place: Place) -> HtmlName { "text-{place.key()}" }

pub fn is_in(place: Place) -> Bool { page.exists("#{field_id(place)}:focus") }

// The outline also gets the keys while nothing has the focus.
pub fn is_in_outline() -> Bool {
  page.exists(":is(#rows, h1):focus-within") or not (page.exists(":focus") or has_open_dialog())
}

// While a dialog is open, keys can still come from outside it, as from a toast.
pub fn has_open_dialog() -> Bool { page.exists("dialog[open]") }

pub fn is_at_cursor() -> Bool {
  match notebook.cursor {
    :nowhere => not page.exists("textarea:focus")
    :typing(place, _) => is_in(place)
    :selecting(_, _, _) => page.exists("#rows:focus")
  }
}

pub fn go_to_cursor() {
  place = notebook.cursor.place() else return Window.focus("rows")
  Window.reveal_row("rows", place.key())
  :typing(_, caret) = notebook.cursor else return Window.focus("rows")
  Window.focus(field_id(place))
  Window.place_caret(field_id(place), notebook.outline.text(place.item()).first_bytes(caret))
}

// Follows a caret that the browser has moved.
pub fn track_caret(place: Place, caret: Int) { notebook.set_cursor(:typing(place, caret)) }

// A field doesn't say where a click or an arrow has left its caret.
pub fn look_up_caret() {
  :typing(place, _) = copy notebook.cursor else return
  field = document.get_element_by_id(field_id(place))?.as<HTMLTextAreaElement>() else return
  track_caret(place, String.slice(field.value, 0, field.selection_end).size)
}
