// Finds items by their words, and every path to each.
import text_search
import ./atlas { Atlas }
import ./nesting { Id, root }
import ./outline { Outline }
import ./places { Place }

// The items that have all of the query's words, in reading order. Case and accents are ignored.
pub fn matches(outline: Outline, atlas: Atlas, query: Str) -> List<Id> {
  words = query.words().list().map(word => text_search.fold(word))
  atlas.items.keys().filter(item => {
    text = text_search.fold(outline.text(item))
    item != root and words.all(word => text.contains(word))
  })
}

// Every place of the first item, then of the second, and so on, up to `limit` in all.
pub fn paths(atlas: Atlas, items: [Id], limit: Int) -> List<Place> {
  var found = List<Place>()
  for item in items { found.append(atlas.places(item, limit - found.size)) }
  found
}

pub data Piece { text: Text, is_match: Bool }

// Cuts a text into the pieces that the query matches, and those in between.
pub fn pieces(text: Str, query: Str) -> List<Piece> {
  spans = query.words().list().flat_map(word => text_search.find_all(text, word))
  var cut = List<Piece>(), at = 0
  for span in spans.sorted_by(span => span.start) {
    if span.start > at {
      cut.push(Piece { text: text[at..span.start], is_match: false })
    }

    if span.end > at {
      cut.push(Piece { text: text[max(at, span.start)..span.end], is_match: true })
    }

    at = max(at, span.end)
  }

  if at < text.size { cut.push(Piece { text: text[at..], is_match: false }) }
  cut
}
