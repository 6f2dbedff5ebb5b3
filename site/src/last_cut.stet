// The text of the rows that this tab last cut, for as long as a paste of it counts as moving them.
var text: Text? = none

pub fn remember(cut: Str) { @text = Text(cut) }

pub fn forget() { @text = none }

// A clipboard may give the lines other endings.
pub fn matches(pasted: Str) -> Bool { @text is some(cut) and cut.lines() == pasted.lines() }
