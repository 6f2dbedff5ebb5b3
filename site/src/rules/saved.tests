import ./copying { whole_text }
import ./model { Growth, grown }

test "a saved outline reads back the same" (steps: List<Growth>) {
  outline = grown(steps)
  restored = read(json.encode(Saved.of(outline)))?.outline() else panic("it should be readable")
  expect whole_text(restored) == whole_text(outline) and restored.next_id == outline.next_id
}

fn linking(links: [(Id, List<Id>)]) -> Saved {
  items = links.map(((id, children)) => SavedItem {
    id,
    text: "",
    mark: :note,
    children: children.map(item => Appearance { item }),
  })

  Saved { items, next_id: 3 }
}

test "a loop, a missing item or a clash of ids is damage" {
  expect linking([(0, [1]), (1, [2]), (2, [])]).outline() is not none
  expect linking([(0, [1]), (1, [2]), (2, [1])]).outline() is none
  expect linking([(0, [1])]).outline() is none
  expect linking([(1, [])]).outline() is none
  expect linking([(0, [1]), (1, []), (1, [])]).outline() is none
  expect linking([(0, [3]), (3, [])]).outline() is none
}

test "a line break in saved words doesn't become a second bullet when they're copied" {
  var kept = linking([(0, [1]), (1, [])])
  kept.items[1].text = "a\n- b"
  expect whole_text(kept.outline() else panic("it isn't damaged")) == "- a - b\n"
}
