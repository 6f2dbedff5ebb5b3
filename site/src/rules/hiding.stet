// Which rows "Hide done" keeps out of sight.
import ./atlas { Atlas }
import ./nesting { Id, Nesting }
import ./outline { Mark, Outline }
import ./places { Place, Step, steps_under }

// The ticked to-dos that have no open one beneath them.
pub fn finished_items(outline: Outline, atlas: Atlas) -> Set<Id> {
  unfinished = atlas.with_ancestors(marked(outline, atlas, :open))
  Set.of(marked(outline, atlas, :done).filter(item => not unfinished.has(item)))
}

fn marked(outline: Outline, atlas: Atlas, mark: Mark) -> List<Id> {
  atlas.items.keys().filter(item => outline.mark(item) == mark)
}

// A veil hides the `finished` items, except in the places that are `spared` because the cursor is
// there. With the switch off, it has neither.
pub data Veil { finished: Set<Id> = Set(), spared: Set<Place> = Set() }

// Whether a row is hidden even while its parent shows.
pub fn Veil.hides(self, parent: Place, step: Step) -> Bool {
  @finished.has(step.item) and not @spared.has(parent.then(step))
}

// Whether a row is hidden, by itself or with a row between it and the title.
pub fn Veil.covers(self, title: Place, row: Place) -> Bool {
  for depth in title.depth()..row.depth() {
    if @hides(row.ancestor(depth), row.steps[depth]) { return true }
  }

  false
}

// The positions of the children that aren't hidden.
pub fn Veil.showing_under(self, nesting: Nesting, parent: Place) -> List<Int> {
  var showing = List<Int>()
  for position, step in steps_under(nesting, parent.item()) {
    if not @hides(parent, step) { showing.push(position) }
  }

  showing
}
