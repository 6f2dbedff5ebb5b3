// Which dialog is open over the outline.
pub type Overlay = search

pub var current: Overlay? = none

pub fn open(overlay: Overlay) { @current = overlay }

pub fn close() { @current = none }
