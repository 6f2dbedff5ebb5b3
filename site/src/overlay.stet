// Which dialog or menu is open over the outline.
import widgets/floating { Anchor }
import ./rules/nesting { Id }
import ./rules/picking { Purpose }

pub type Overlay = search | pick(Purpose) | text | palette | help | whereabouts(Id)

pub var current: Overlay? = none

// Where a row's menu is, if it's open.
pub var row_menu: Anchor? = none
pub live has_row_menu = @row_menu is not none

// The item whose row the picker was opened for, by typing over its words.
pub fn typed_over_item() -> Id? {
  if @current is some(:pick(purpose)) { purpose.typed_over_item() } else { none }
}

pub fn open(overlay: Overlay) { @current = overlay }

// A dialog calls `aim.close_dialog`, which sees to the focus too.
pub fn close() { @current = none }

pub fn set_row_menu(anchor: Anchor?) { @row_menu = anchor }
