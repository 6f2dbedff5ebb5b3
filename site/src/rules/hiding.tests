import ./model { Growth, all_places, doubling, grown, is_finished_at }
import ./pasting { outline_of }

test "a bullet is finished if it's ticked, and no open to-do is beneath it" (steps: List<Growth>) {
  outline = grown(steps)
  finished = finished_items(outline, Atlas(outline.nesting))
  for place in all_places(outline) {
    expect finished.has(place.item()) == is_finished_at(outline, place)
  }
}

test "an open to-do counts through notes, mirrors and folds, but not once it's deleted" {
  var outline = outline_of("[ ] a \{#1}\n[x] b\n  c\n    [ ] a \{mirror of #1}\n[x] d\n  e")
  outline.nesting.set_folded(2, 0, true)
  expect finished_items(outline, Atlas(outline.nesting)).keys() == [4]
  outline.nesting.remove(2, 0, 1)
  expect finished_items(outline, Atlas(outline.nesting)).keys() == [2, 4]
}

test "mirrors that multiply are gone through only once" {
  var outline = doubling(80)
  for level in 1..=80 {
    outline.set_mark(level, if level == 78 { :open } else { :done })
  }

  expect finished_items(outline, Atlas(outline.nesting)).keys() == [79, 80]
}
