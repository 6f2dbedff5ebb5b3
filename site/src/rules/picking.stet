// The commands that need a second item to be picked.
import ./atlas { Atlas }
import ./editor { Editor, TypedOver }
import ./nesting { Id, root }
import ./search

pub type Purpose = mirror_to | move_to | mirror_here(TypedOver?)

pub fn Purpose.typed_over_item(self) -> Id? {
  if self is :mirror_here(some(row)) { row.place.item() } else { none }
}

pub data Choice { item: Id, would_loop: Bool }

// Branches come before single bullets, and what would be refused comes last.
pub fn choices(editor: Editor, atlas: Atlas, purpose: Purpose, query: Str) -> List<Choice> {
  var items = search.matches(editor.outline, atlas, query)
  if purpose is not :mirror_here(_) and search.is_blank(query) { items.insert(0, root) }
  items.retain(item => item == root or not editor.outline.text(item).is_blank())
  items.retain(item => item != purpose.typed_over_item())

  looping = looping_items(editor, atlas, purpose)
  items
    .map(item => Choice { item, would_loop: looping.has(item) })
    .sorted_by(choice => (choice.would_loop, editor.outline.children(choice.item).is_empty()))
}

fn looping_items(editor: Editor, atlas: Atlas, purpose: Purpose) -> Set<Id> {
  if purpose is :mirror_here(_) {
    return atlas.with_ancestors([editor.insertion_gap().parent.item()])
  }

  run = editor.run() else return Set()
  editor.outline.nesting.items_in(run.appearances(editor.outline))
}

pub fn apply(edit editor: Editor, purpose: Purpose, item: Id) {
  if purpose is :mirror_here(some(row)) { return editor.mirror_over(row, item) }
  if purpose is :mirror_here(none) { return editor.mirror_here(item) }
  run = editor.run() else return

  // Any of the new parent's places would do, so this takes one that's near the zoom.
  nearby = Atlas(editor.outline.nesting).places(item, 100)
  parent = nearby.min_by(place => -place.shared_with(editor.zoom).depth()) else return
  gap = editor.end_of(parent)
  if purpose == :move_to { editor.move(run, gap) } else { editor.mirror(run, gap) }
}
