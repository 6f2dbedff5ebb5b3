// The page's state. Every change to the outline goes through here.
import ./rules/atlas { Atlas }
import ./rules/editor { Editor }
import ./rules/rows
import ./rules/sample

pub var now = Editor { outline: sample.bakery() }

pub live map = Atlas(@now.outline.nesting)
pub live shown_rows = rows.under(@now.outline.nesting, @now.zoom)
