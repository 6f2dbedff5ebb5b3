import ./model { Growth, all_places, grown }
import ./nesting { Appearance, root }
import ./outline { Content }

test "a to-do that's mirrored twice under one parent counts once there" {
  var outline = Outline()
  project = outline.add(root, 0, Content { text: "Project", mark: :open })
  call = outline.add(project, 0, Content { text: "Call Ann", mark: :open })
  outline.nesting.insert(project, 1, [Appearance { item: call }])
  expect beneath(outline, project) == Tally { open: 1, done: 0 }
  expect beneath(outline, root) == Tally { open: 2, done: 0 }
  expect beneath(outline, call) == Tally { open: 0, done: 0 }
}

test "notes aren't counted, and a done or folded parent hides nothing from the count" {
  var outline = Outline()
  finished = outline.add(root, 0, Content { text: "Finished", mark: :done })
  note = outline.add(finished, 0, Content { text: "Afterthoughts" })
  _ = outline.add(note, 0, Content { text: "Say thanks", mark: :open })
  outline.nesting.set_folded(root, 0, true)
  expect beneath(outline, root) == Tally { open: 1, done: 1 }
}

test "every count agrees with the outline written out in full" (steps: List<Growth>) {
  outline = grown(steps)
  for place in all_places(outline) {
    items = Set.of(all_places(outline, under: place).map(inner => inner.item()))
    expect beneath(outline, place.item()).open == items.count(item => outline.mark(item) == :open)
  }
}
