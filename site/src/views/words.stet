// Phrases and colors that several views share.
import ../rules/atlas { most_places }
import ../rules/nesting { Id }
import ../rules/outline { Outline }

pub fn title(outline: Outline, item: Id) -> Text {
  if item == nesting.root { return "All notes" }
  if outline.text(item).is_blank() { "Untitled" } else { outline.text(item) }
}

pub fn place_count(count: Int) -> Text {
  if count >= most_places {
    "{most_places.with_commas()}+ places"
  } else {
    count.with_noun("place", "places")
  }
}

// The class that gives all of a mirror's appearances the same color.
pub fn tint(item: Id) -> HtmlName { "tint-{item % 5}" }
