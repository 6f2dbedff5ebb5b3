// Finds items by their words, and every path to each.
import text_search
import unicode
import ./atlas { Atlas }
import ./nesting { Id, Nesting, never_inside_itself, root }
import ./outline { Outline }
import ./places { Place }

pub fn is_blank(query: Str) -> Bool { unicode.words(query).is_empty() }

// The items that have all of the query's words, in reading order. Case and accents are ignored.
pub fn matches(outline: Outline, atlas: Atlas, query: Str) -> List<Id> {
  claim every item: Id {
    result.has(item) == (atlas.source.holds(root, item) and has_words(outline.text(item), query))
  }

  claim result.all_distinct(item => item)

  proof never_inside_itself(atlas.source, root)
  words = unicode.words(query).map(word => text_search.fold(word))
  atlas.items.keys().filter(item => {
    text = text_search.fold(outline.text(item))
    item != root and words.all(word => text.contains(word))
  })
}

spec fn has_words(text: Str, query: Str) -> Bool {
  every word in unicode.words(query) { text_search.fold(text).contains(text_search.fold(word)) }
}

// The same items, with the `finished` ones after the rest.
pub fn finished_last(items: [Id], finished: Set<Id>) -> List<Id> {
  claim is_permutation(result, items)
  claim every later in 0..result.size {
    every earlier in 0..later {
      finished.has(result[later]) or not finished.has(result[earlier])
    }
  }

  items.filter(item => not finished.has(item)) + items.filter(item => finished.has(item))
}

// Every place of the first item, then of the second, and so on, up to `limit` in all.
pub fn paths(atlas: Atlas, items: [Id], limit: Int) -> List<Place> {
  claim lists_paths(result, atlas.source, items, limit)

  var found = List<Place>()
  for at, item in items {
    invariant lists_paths(found, atlas.source, items[..at], limit)

    found.append(atlas.places(item, limit - found.size))
  }

  found
}

// Each is a real path to one of the items, none is repeated, and none is missing unless the list is
// full.
spec fn lists_paths(found: [Place], nesting: Nesting, items: [Id], limit: Int) -> Bool {
  every place: Place {
    is_wanted = items.has(place.item()) and place.leads_to(nesting, place.item())
    (if found.has(place) { is_wanted })
      and (if items.all_distinct(item => item) { found.count_of(place) <= 1 })
      and (if is_wanted and found.size < limit { found.has(place) })
  }
}

pub data Piece { text: Text, is_match: Bool }

// Cuts a text into the pieces that the query matches, and those in between.
pub fn pieces(text: Str, query: Str) -> List<Piece> {
  spans = unicode.words(query).flat_map(word => text_search.find_all(text, word))
  var cut = List<Piece>(), at = 0
  for span in spans.sorted_by(span => span.start) {
    if span.start > at {
      cut.push(Piece { text: text[at..span.start], is_match: false })
    }

    if span.end > at {
      cut.push(Piece { text: text[max(at, span.start)..span.end], is_match: true })
    }

    at = max(at, span.end)
  }

  if at < text.size { cut.push(Piece { text: text[at..], is_match: false }) }
  cut
}
