// Phrases and colors that several views share.
import ../rules/atlas { most_places }
import ../rules/editor { Run }
import ../rules/nesting { Id }
import ../rules/outline { Outline }

pub fn title(outline: Outline, item: Id) -> Text {
  if item == nesting.root { return "All notes" }
  if outline.text(item).is_blank() { "Untitled" } else { outline.text(item) }
}

const longest_quote = 40

pub fn quoted(outline: Outline, item: Id) -> Text {
  "“{shortened(title(outline, item), longest_quote)}”"
}

pub fn also_in(outline: Outline, parent: Id) -> Text {
  if parent == nesting.root { return "also at the top level" }
  "also in {shortened(title(outline, parent), longest_quote)}"
}

pub fn rows(outline: Outline, run: Run) -> Text {
  if run.size() > 1 { return "{run.size()} bullets" }
  quoted(outline, run.first(outline).item())
}

pub fn shortened(text: Str, most_characters: Int) -> Text {
  if text.char_count() <= most_characters { return text }
  var kept = ""
  for character in text.chars {
    if kept.char_count() == most_characters - 1 { break }
    kept.push_char(character)
  }

  "{kept.trim()}…"
}

pub fn place_count(count: Int) -> Text {
  if count >= most_places {
    "{most_places.with_commas()}+ places"
  } else {
    count.with_noun("place", "places")
  }
}

pub fn hidden_count(count: Int) -> Text { "{count.with_commas()} hidden" }

// The class that gives all of a mirror's appearances the same color.
pub fn tint(item: Id) -> HtmlName { "tint-{item % 5}" }
