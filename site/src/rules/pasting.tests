import ./atlas { Atlas }
import ./copying { text_of, whole_text }
import ./model { Growth, all_places, doubling, grown }
import ./nesting { InsideItself }
import ./outline { Content }

// Each place's depth and words, and the first place that shows the same item.
fn described(outline: Outline) -> List<(Int, Content, Int?)> {
  everywhere = all_places(outline)
  items = everywhere.map(place => place.item())
  everywhere.map(place => (place.depth(), outline.contents[place.item()], items.find(place.item())))
}

const shared_checklist =
  "- Project\n  - Checklist \{#2}\n    - [ ] Test\n- Meeting\n  - Checklist \{mirror of #2}\n"

test "any outline pastes back with its mirrors intact" (steps: List<Growth>) {
  outline = grown(steps)
  expect described(outline_of(whole_text(outline))) == described(outline)
}

test "any outline that's cut and pasted in place is as it was" (steps: List<Growth>) {
  var outline = grown(steps)
  (text, before) = (whole_text(outline), described(outline))
  outline.nesting.remove(root, 0, outline.children(root).size)
  _ = paste(edit outline, root, 0, text)
  expect described(outline) == before
}

test "pasting another outline leaves what was there alone" (
  ours: List<Growth>,
  theirs: List<Growth>,
) {
  var outline = grown(ours)
  before = described(outline)
  _ = paste(edit outline, root, outline.children(root).size, whole_text(grown(theirs)))
  after = described(outline)
  expect after[..before.size] == before
  expect after[before.size..].map(row => (row.0, row.1))
    == described(grown(theirs)).map(row => (row.0, row.1))
}

test "a copied mirror joins the others when it's pasted" {
  var outline = outline_of(shared_checklist)
  text: Text = each(text_of(outline, outline.children(1)), `- Checklist {mirror of #2}`)
  _ = paste(edit outline, root, 0, text)
  expect Atlas(outline.nesting).place_count(2) == 3
}

test "a copy that no longer agrees becomes a branch of its own" {
  var outline = outline_of(shared_checklist)
  _ = paste(edit outline, root, 2, shared_checklist.replace("[ ]", "[x]"))
  expect whole_text(outline)
    == shared_checklist + shared_checklist.replace("[ ]", "[x]").replace("#2", "#6")
}

test "a repeat may come before its branch" {
  outline = outline_of("- A \{mirror of #9}\n- A \{#9}\n  - B")
  expect whole_text(outline) == "- A \{#1}\n  - B\n- A \{mirror of #1}\n"
}

test "a label that's used twice names two branches" {
  outline = outline_of("- A \{#1}\n- B \{#1}\n- B \{mirror of #1}")
  expect whole_text(outline) == "- A\n- B \{#2}\n- B \{mirror of #2}\n"
}

test "a repeat of an unknown branch keeps its words, and what's under it" {
  expect whole_text(outline_of("- [ ] A \{mirror of #9}\n  - B")) == "- [ ] A\n  - B\n"
}

test "text with a branch inside itself is refused" {
  expect outline_of("- A \{#1}\n  - B\n    - A \{mirror of #1}") fails InsideItself {}
  expect outline_of(
    "- A \{#1}\n  - B \{mirror of #2}\n- B \{#2}\n  - A \{mirror of #1}"
  ) fails InsideItself {}
}

test "a mirror can't be pasted inside itself" {
  var outline = outline_of(shared_checklist)
  expect paste(edit outline, 3, 0, shared_checklist) fails InsideItself {}
}

test "uneven indents, tabs, blank lines and Windows line ends are understood" {
  outline = outline_of("  A\r\n\r\n\t\tB\r\n\tC\r\nD")
  expect whole_text(outline) == "- A\n  - B\n  - C\n- D\n"
}

test "mirrors inside mirrors don't make the text or the work grow" {
  var outline = doubling(80)
  text = whole_text(outline)
  expect text.lines().size == 160 and whole_text(outline_of(text)) == text
  expect paste(edit outline, root, 0, text).count == 2 and outline.next_id == 81
}

expect has_rows("a\nb") and has_rows("- [ ] a\n") and not has_rows("a\n") and not has_rows("- a")
expect has_rows("- \n") and not has_rows("-\n")

test "a branch doesn't join a lookalike if that would part it from a mirror of its child" {
  var outline = outline_of("- A\n  - B")
  _ = paste(edit outline, root, 1, "- A \{#1}\n  - B \{#9}\n- B \{mirror of #9}")
  expect whole_text(outline) == "- A\n  - B\n- A\n  - B \{#4}\n- B \{mirror of #4}\n"
}

test "whatever is copied is taken for rows when it's pasted" (
  steps: List<Growth>,
  content: Content,
) {
  var outline = grown(steps)
  _ = outline.add(root, 0, content)
  expect has_rows(text_of(outline, outline.children(root)[..1])) and has_rows(whole_text(outline))
}

fn is_refused(take outline: Outline, parent: Id, text: Str) -> Bool {
  _ = paste(edit outline, parent, 0, text) catch _ { return true }
  false
}

test "a copied row is refused just where one of its mirrors would be inside itself" (
  steps: List<Growth>,
  row: u8,
) {
  var outline = grown(steps)
  _ = outline.add(root, 0, Content {})
  (everywhere, atlas) = (all_places(outline), Atlas(outline.nesting))
  copied = everywhere[Int(row) % everywhere.size]
  mirrors =
    ([copied] + all_places(outline, under: copied)).filter(place => atlas.is_mirrored(place.item()))
  inside = mirrors.flat_map(place => [place] + all_places(outline, under: place))
  text = text_of(outline, [Appearance { item: copied.item() }])
  for parent in atlas.items {
    expect is_refused(outline, parent, text) == inside.any(place => place.item() == parent)
  }
}
