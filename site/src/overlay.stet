// Which dialog is open over the outline.
import ./focus
import ./rules/nesting { Id }
import ./rules/picking { Purpose }

pub type Overlay = search | pick(Purpose) | text | palette | help | whereabouts(Id)

pub var current: Overlay? = none

// The item whose row the picker was opened for, by typing over its words.
pub fn typed_over_item() -> Id? {
  if @current is some(:pick(purpose)) { purpose.typed_over_item() } else { none }
}

// Whether what's chosen in the dialog will act on the rows at the cursor.
pub fn is_aimed() -> Bool { @current is some(:palette | :pick(_)) }

pub fn open(overlay: Overlay) { @current = overlay }

pub fn close() {
  @current = none
  focus.reclaim()
}
