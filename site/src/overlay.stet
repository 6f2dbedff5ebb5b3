// Which dialog is open over the outline.
import ./rules/nesting { Id }
import ./rules/picking { Purpose }

pub type Overlay = search | pick(Purpose) | text | palette | help | whereabouts(Id)

pub var current: Overlay? = none

pub fn open(overlay: Overlay) { @current = overlay }

pub fn close() { @current = none }
