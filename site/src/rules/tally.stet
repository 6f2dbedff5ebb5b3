// Counts the to-dos beneath an item.
import ./nesting { Id }
import ./outline { Mark, Outline }

pub data Tally { open: Int, done: Int }

pub fn Tally.total(self) -> Int { @open + @done }

pub fn beneath(outline: Outline, parent: Id) -> Tally {
  claim result.open == marked_beneath(outline, parent, :open).size
  claim result.done == marked_beneath(outline, parent, :done).size

  items = outline.nesting.items_in(outline.children(parent))
  proof counts_each_once(outline, parent, items, :open)
  proof counts_each_once(outline, parent, items, :done)
  Tally {
    open: items.count(item => has_mark(outline, item, :open)),
    done: items.count(item => has_mark(outline, item, :done)),
  }
}

// What a count should cover. This goes through the outline's items and not their appearances, so
// each is taken once, however many paths lead to it.
spec fn marked_beneath(outline: Outline, parent: Id, mark: Mark) -> [Id] {
  outline.contents.keys()
    .filter(item => outline.nesting.holds(parent, item) and has_mark(outline, item, mark))
}

fn has_mark(outline: Outline, item: Id, mark: Mark) -> Bool {
  claim result == (outline.contents.has(item) and outline.contents[item].mark == mark)

  outline.contents.get(item)?.mark == mark
}

proof fn counts_each_once(outline: Outline, parent: Id, items: Set<Id>, mark: Mark) {
  require every item: Id { items.has(item) == outline.nesting.holds(parent, item) }
  claim items.keys().count(item => has_mark(outline, item, mark))
    == marked_beneath(outline, parent, mark).size

  counted = items.keys().filter(item => has_mark(outline, item, mark))
  expected = marked_beneath(outline, parent, mark)
  pigeonhole(counted, item => item, expected)
  pigeonhole(expected, item => item, counted)
}
