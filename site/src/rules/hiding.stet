// Which rows "Hide done" keeps out of sight.
import ./atlas { Atlas }
import ./nesting { Id, Nesting, branch_is_placed }
import ./outline { Mark, Outline }
import ./places { Place, Step, step_to, steps_under }

// Whether an item is a ticked to-do in the outline, with no open one beneath it.
pub spec fn is_finished(outline: Outline, item: Id) -> Bool {
  outline.nesting.is_placed(item)
    and outline.contents.get(item)?.mark == :done
    and every inner: Id {
      not (outline.nesting.holds(item, inner) and outline.contents.get(inner)?.mark == :open)
    }
}

pub fn finished_items(outline: Outline, atlas: Atlas) -> Set<Id> {
  claim if identical(atlas.source, outline.nesting) {
    every item: Id { result.has(item) == is_finished(outline, item) }
  }

  prove every item: Id {
    every inner: Id {
      if outline.nesting.is_placed(item) and outline.nesting.holds(item, inner) {
        outline.nesting.is_placed(inner)
      }
    }
  } by {
    if outline.nesting.is_placed(item) { branch_is_placed(outline.nesting, item) }
  }

  unfinished = atlas.with_ancestors(marked(outline, atlas, :open))
  Set.of(marked(outline, atlas, :done).filter(item => not unfinished.has(item)))
}

fn marked(outline: Outline, atlas: Atlas, mark: Mark) -> List<Id> {
  claim every item: Id {
    result.has(item) == (atlas.source.is_placed(item) and outline.contents.get(item)?.mark == mark)
  }

  atlas.items.keys().filter(item => outline.contents.get(item)?.mark == mark)
}

// A veil hides the `finished` items, except in the places that are `spared` because the cursor is
// there. With the switch off, it has neither.
pub data Veil { finished: Set<Id> = Set(), spared: Set<Place> = Set() }

// Whether a row is hidden even while its parent shows.
pub fn Veil.hides(self, parent: Place, step: Step) -> Bool {
  @finished.has(step.item) and not @spared.has(parent.then(step))
}

// Whether a row is hidden, by itself or with a row between it and the title.
pub fn Veil.hides_way_to(self, title: Place, row: Place) -> Bool {
  for depth in title.depth()..row.depth() {
    if @hides(row.ancestor(depth), row.steps[depth]) { return true }
  }

  false
}

// Whether there's a child at this position, and it isn't hidden.
pub spec fn Veil.shows(self, nesting: Nesting, parent: Place, position: Int) -> Bool {
  0 <= position < nesting.children(parent.item()).size
    and not @hides(parent, step_to(nesting, parent.item(), position))
}

// The positions of the children that aren't hidden.
pub fn Veil.showing_under(self, nesting: Nesting, parent: Place) -> List<Int> {
  claim every position: Int { result.has(position) == @shows(nesting, parent, position) }
  claim every later in 0..result.size {
    every earlier in 0..later { result[earlier] < result[later] }
  }

  var showing = List<Int>()
  for position, step in steps_under(nesting, parent.item()) {
    invariant every each: Int {
      showing.has(each) == (each < position and @shows(nesting, parent, each))
    }

    if not @hides(parent, step) { showing.push(position) }
  }

  showing
}
