// Tells a mirror's rows apart, by the other parents that it has.
import ./nesting { Id, Nesting, root }

// The first two different parents of each item, going by its places in reading order. Whichever
// parent a row is under, one of those two is the first that's another.
pub fn first_two(nesting: Nesting) -> Map<Id, List<Id>> {
  var found = Map<Id, List<Id>>(), waiting = rows_under(nesting, root)
  while waiting.pop() is some((parent, item)) {
    // A branch's later places have no parents inside them that its first didn't.
    if not found.has(item) { waiting.append(rows_under(nesting, item)) }
    edit parents = found.get_or_insert(item, [])
    if parents.size < 2 and not parents.has(parent) { parents.push(parent) }
  }

  found
}

// The first of the rows goes on top.
fn rows_under(nesting: Nesting, parent: Id) -> List<(Id, Id)> {
  nesting.children(parent).reversed().map(child => (parent, child.item))
}

pub fn other_than(parent: Id, parents: [Id]) -> Id? { parents.first_where(each => each != parent) }
