// A mirrored item can be reached in several ways, so its id doesn't say where someone is in the
// outline. A place does, by listing each step down from the top.
import ./nesting { Appearance, Id, Nesting, root }

// `twin` is how many earlier siblings are appearances of the same item. Unlike a position, that
// stays the same while other rows come and go.
pub data Step { item: Id, twin: Int = 0 }

// With no steps, it's the top of the outline.
pub data Place { steps: List<Step> = [] }

pub fn Place.item(self) -> Id { @steps.last()?.item else root }

pub fn Place.depth(self) -> Int { @steps.size }

pub fn Place.is_top(self) -> Bool { @steps.is_empty() }

// The item that's reached after this many steps.
pub spec fn Place.item_at(self, depth: Int) -> Id { @steps.get(depth - 1)?.item else root }

// Whether it's a path from the top of the outline to the item, with a row for each step.
pub spec fn Place.leads_to(self, nesting: Nesting, item: Id) -> Bool {
  @item() == item and every depth, step in @steps { has_step(nesting, @item_at(depth), step) }
}

pub spec fn has_step(nesting: Nesting, parent: Id, step: Step) -> Bool {
  any position in 0..nesting.children(parent).size { step == step_to(nesting, parent, position) }
}

pub fn Place.ancestor(self, depth: Int) -> Place { Place { steps: @steps[..depth] } }

pub fn Place.parent(self) -> Place { @ancestor(@depth() - 1) }

pub fn Place.then(self, step: Step) -> Place { Place { steps: copy @steps + [step] } }

pub fn Place.is_beneath(self, other: Place) -> Bool {
  @depth() > other.depth() and @steps[..other.depth()] == other.steps
}

// The deepest place that's on the way to both.
pub fn Place.shared_with(self, other: Place) -> Place {
  var depth = 0
  while depth < @depth() and @steps[depth] == other.steps.get(depth) { depth += 1 }
  @ancestor(depth)
}

// A name that no other place has.
pub fn Place.key(self) -> Text { @steps.map(step => "{step.item}_{step.twin}").join("-") }

// Reads as much of a key as makes sense.
pub fn Place.from_key(key: Str) -> Place {
  var steps = List<Step>()
  for part in key.split('-') { steps.push(read_step(part) else break) }
  Place { steps }
}

fn read_step(text: Str) -> Step? {
  (item, some(twin)) = text.cut('_') else return none
  Step { item: try Id.of(try item.to_int()), twin: try twin.to_int() }
}

pub fn Place.child(self, nesting: Nesting, position: Int) -> Place {
  children = nesting.children(@item())
  item = children[position].item
  @then(Step { item, twin: children[..position].count(child => child.item == item) })
}

// Its position among its siblings, or none for the top or a row that has gone.
pub fn Place.position(self, nesting: Nesting) -> Int? {
  claim if result is some(position) {
    nesting.children(@parent().item()).get(position)?.item == @item()
  }

  spec parent = parent_item(self)
  claim every position in 0..nesting.children(parent).size {
    (result == position) == (@steps.last() == step_to(nesting, parent, position))
  }

  steps_under(nesting, parent_item(self)).find(try @steps.last())
}

fn parent_item(place: Place) -> Id { place.steps.get(place.depth() - 2)?.item else root }

// As much of the way here as can still be followed.
pub fn Place.surviving(self, nesting: Nesting) -> Place {
  var reached = Place {}
  for step in @steps {
    if not steps_under(nesting, reached.item()).has(step) { break }
    reached.steps.push(step)
  }

  reached
}

// The step to the row at this position among its siblings.
pub spec fn step_to(nesting: Nesting, parent: Id, position: Int) -> Step {
  require 0 <= position < nesting.children(parent).size

  siblings = nesting.children(parent)
  item = siblings[position].item
  Step { item, twin: siblings[..position].count(sibling => sibling.item == item) }
}

// The step to each of an item's children.
pub fn steps_under(nesting: Nesting, parent: Id) -> List<Step> {
  spec children = nesting.children(parent)
  claim result.size == children.size
    and every at, step in result { step == step_to(nesting, parent, at) }

  var steps = List<Step>(), seen = Map<Id, Int>()
  for position, child in nesting.children(parent) {
    invariant steps.size == position
      and every at, step in steps { step == step_to(nesting, parent, at) }
    invariant every item: Id {
      (seen.get(item) else 0) == children[..position].count(each => each.item == item)
    }

    steps.push(Step { item: child.item, twin: seen.get(child.item) else 0 })
    seen.increment(child.item)
  }

  steps
}

// No two rows have the same step, even if they're twins.
pub proof fn steps_differ(nesting: Nesting, parent: Id, earlier: Int, later: Int) {
  require 0 <= earlier < later < nesting.children(parent).size

  about step_to(nesting, parent, earlier), step_to(nesting, parent, later)
  claim step_to(nesting, parent, earlier) != step_to(nesting, parent, later)

  siblings = nesting.children(parent)
  prove siblings[..later]
    == siblings[..earlier] + [siblings[earlier]] + siblings[earlier + 1..later]
}

// A row keeps its position, whatever happens after it.
pub proof fn position_is_kept(before: Nesting, after: Nesting, place: Place) {
  spec parent = parent_item(place)
  claim if place.position(before) is some(row)
      and before.children(parent)[..row + 1].is_prefix_of(after.children(parent)) {
    step_to(after, parent, row) == place.steps.last()
  }
}
