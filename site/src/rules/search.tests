import ./model { Growth, all_places, grown }
import ./pasting { outline_of }

test "a search finds each path to a match, once" (steps: List<Growth>) {
  outline = grown(steps)
  (atlas, query) = (Atlas(outline.nesting), each("", "a"))
  found = paths(atlas, matches(outline, atlas, query), 1_000_000)
  expected =
    all_places(outline).filter(place => text_search.contains(outline.text(place.item()), query))
  expect found.size == expected.size and Set.of(found) == Set.of(expected)
}

test "words match in any order, and deleted items don't" {
  var outline = outline_of("Café menu\nMenu\nOld cafe menu")
  outline.nesting.remove(root, 2, 3)
  expect matches(outline, Atlas(outline.nesting), "MENU cafe") == [1]
}

test "overlapping matches leave the text whole" {
  cut = pieces("a café!", "afe caf a")
  expect cut.map(piece => piece.text).join("") == "a café!"
  expect cut.filter(piece => not piece.is_match).map(piece => piece.text) == [" ", "!"]
}
