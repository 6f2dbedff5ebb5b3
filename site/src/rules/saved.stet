// The form in which an outline is kept in the browser.
import json { Json }
import ./nesting { Appearance, Id, root }
import ./outline { Content, Mark, Outline }

pub data SavedItem { id: Id, text: Text, mark: Mark, children: List<Appearance> }

// Ids are kept, since addresses and copied text refer to them.
pub data Saved { items: List<SavedItem>, next_id: Id }
Saved is Json

// Items that no longer appear anywhere are left out.
pub fn Saved.of(outline: Outline) -> Saved {
  items = outline.nesting.items_in([Appearance { item: root }]).map(id => SavedItem {
    id,
    text: outline.text(id),
    mark: outline.mark(id),
    children: outline.children(id),
  })

  Saved { items, next_id: outline.next_id }
}

// Builds the outline by the same calls as editing does, so what was saved gets no way round the
// rules. Returns none if it's damaged.
pub fn Saved.outline(self) -> Outline? {
  contents = Map.of(@items, item => (item.id, Content { text: item.text, mark: item.mark }))
  if contents.size < @items.size { return none }

  var outline = try Outline.with_contents(contents, @next_id)
  for item in @items {
    if item.children.any(child => child.item == root or not outline.contents.has(child.item)) {
      return none
    }

    if item.children.is_empty() { continue }
    outline.nesting.insert(item.id, 0, item.children) catch _ { return none }
  }

  outline
}

pub fn read(text: Str) -> Saved? {
  found = try json.try_decode<Saved>(text)
  if found.outline() is none { none } else { found }
}
