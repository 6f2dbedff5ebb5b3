// The first click of two or three may hide a row, zoom or close a dialog, and so leave another
// bullet under the pointer. A later click counts only if it's about what the first was.
import browser
import ./commands
import ./notebook
import ./rules/nesting { Id }

// These can stay under the pointer while the bullet that they're about changes.
const cursor_buttons = "aside, [role=toolbar], .add"

var first_target: Element? = none
var first_bullet: Id? = none

pub fn watch(page: HTMLElement) {
  page.on_mousedown(event => note_press(event), capture: true)
  page.on_click(event => drop_if_astray(event), capture: true)
}

fn note_press(event: MouseEvent) {
  if event.detail > 1 { return drop_if_astray(event) }
  @first_target = target_of(event)
  @first_bullet = bullet_at_cursor()
}

fn drop_if_astray(event: MouseEvent) {
  if event.detail <= 1 { return }
  target = target_of(event) else return
  has_same_bullet = target.closest(cursor_buttons) is none or bullet_at_cursor() == @first_bullet
  if target.is_same_node(@first_target) and has_same_bullet { return }
  event.prevent_default()
  event.stop_propagation()
}

// A button counts as one thing with its icon and its words.
fn target_of(event: MouseEvent) -> Element? {
  element = try event.target?.as<Element>()
  element.closest("button") else element
}

fn bullet_at_cursor() -> Id? { commands.rows.map(run => run.first(notebook.outline).item()) }
