import ./atlas { Atlas }
import ./hiding { finished_items }
import ./model { Growth, all_places, doubling, grown, is_finished_at }
import ./outline { Content, Outline }
import ./pasting { outline_of }

test "with nothing folded, there's a row for every place" (steps: List<Growth>) {
  outline = grown(steps)
  rows = under(outline.nesting, Place {})
  expect rows.map(row => row.place) == all_places(outline)
  expect Set.of(rows.map(row => row.id)).size == rows.size
}

test "a folded appearance has no rows for its children" {
  outline = outline_of("- A \{#1}\n  - B\n- A \{mirror of #1}")
  expect under(outline.nesting, Place {}).map(row => row.fold) == [:unfolded, :leaf, :folded]
}

expect under(doubling(80).nesting, Place {}, limit: 100).size == 100

fn veil_over(outline: Outline, spared: [Place]) -> Veil {
  Veil { finished: finished_items(outline, Atlas(outline.nesting)), spared: Set.of(spared) }
}

test "a finished row is left out with all that's beneath it, and counted by its parent" (
  steps: List<Growth>,
  choices: List<u8>,
) {
  outline = grown(steps)
  everywhere = all_places(outline)
  if everywhere.is_empty() { return }
  spared = choices.map(choice => everywhere[Int(choice) % everywhere.size])
  hidden = everywhere.filter(place => is_finished_at(outline, place) and not spared.has(place))
  rows = under(outline.nesting, Place {}, veil: veil_over(outline, spared))
  expect rows.map(row => row.place)
    == everywhere.filter(place => not hidden.any(top => place == top or place.is_beneath(top)))
  for row in rows {
    expect row.hidden == hidden.count(place => place.parent() == row.place)
  }
}

test "hidden rows use up none of the limit, however many places they have" {
  var outline = doubling(20)
  for _ in 0..5000 { _ = outline.add(20, 0, Content { mark: :done }) }
  rows = under(outline.nesting, Place {}, veil: veil_over(outline, []))
  expect rows.size == most_rows and rows.all(row => row.place.item() <= 20)
  expect rows[19].hidden == 5000
}
