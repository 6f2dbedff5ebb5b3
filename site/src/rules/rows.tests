import ./model { Growth, all_places, doubling, grown }
import ./pasting { outline_of }

test "with nothing folded, there's a row for every place" (steps: List<Growth>) {
  outline = grown(steps)
  rows = under(outline.nesting, Place {})
  expect rows.map(row => row.place) == all_places(outline)
  expect Set.of(rows.map(row => row.id)).size == rows.size
}

test "a folded appearance hides its children" {
  outline = outline_of("- A \{#1}\n  - B\n- A \{mirror of #1}")
  expect under(outline.nesting, Place {}).map(row => row.fold) == [:unfolded, :leaf, :folded]
}

expect under(doubling(80).nesting, Place {}, limit: 100).size == 100
