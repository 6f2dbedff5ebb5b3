// Which dialog is open over the outline.
import ./rules/picking { Purpose }

pub type Overlay = search | pick(Purpose) | text | palette | help

pub var current: Overlay? = none

pub fn open(overlay: Overlay) { @current = overlay }

pub fn close() { @current = none }
