import ./model { Growth, all_places, doubling, grown }
import ./pasting { outline_of }

test "a row's other parent is that of its first place under a different bullet" (
  steps: List<Growth>,
) {
  outline = grown(steps)
  (everywhere, parents) = (all_places(outline), first_two(outline.nesting))
  for row in everywhere {
    elsewhere = everywhere.first_where(place => {
      place.item() == row.item() and place.parent().item() != row.parent().item()
    })

    expect other_than(row.parent().item(), parents[row.item()])
      == elsewhere.map(place => place.parent().item())
  }
}

test "it's the order of the places that counts, and not that of the parents" {
  outline = outline_of("a\n  b\n    m \{#1}\n  m \{mirror of #1}\nm \{mirror of #1}")
  expect first_two(outline.nesting)[3] == [2, 1]
}

expect first_two(doubling(80).nesting)[80] == [79]
