// What "Hide done" leaves in sight, given where the cursor is.
part of editor

import ./hiding { Veil, finished_items, is_finished }

fn Editor.finished(self) -> Set<Id> {
  claim every item: Id {
    result.has(item) == (@hides_done and is_finished(@outline, item))
  }

  if @hides_done { finished_items(@outline, Atlas(@outline.nesting)) } else { Set() }
}

// Every edit goes by this. The page draws by `layout.drawn_veil`, which keeps a row a moment longer
// after a click.
pub fn Editor.veil(self) -> Veil {
  claim every item: Id {
    result.finished.has(item) == (@hides_done and is_finished(@outline, item))
  }

  // No open to-do is hidden, and nor is any row that leads to one.
  claim every row: (Place, Step) {
    every item, content in @outline.contents {
      if content.mark == :open
          and (row.1.item == item or @outline.nesting.holds(row.1.item, item)) {
        not result.hides(row.0, row.1)
      }
    }
  }

  finished = @finished()
  Veil { spared: @spared_among(finished), finished }
}

// The finished rows that have the caret or are selected, or that lead to one that is.
pub fn Editor.spared_among(self, finished: Set<Id>) -> Set<Place> {
  claim every place: Place {
    result.has(place) == (finished.has(place.item()) and @is_held(place))
  }

  if finished.is_empty() { return Set() }
  places: List<Place> = match @cursor {
    :nowhere => []
    :typing(place, _) => way_to(place)
    :selecting(anchor, head, _) => way_to(anchor) + way_to(head) + @selected_rows()
  }

  Set.of(places.filter(place => finished.has(place.item())))
}

spec fn Editor.is_held(self, row: Place) -> Bool {
  match @cursor {
    :nowhere => false
    :typing(place, _) => is_on_way(row, place)
    :selecting(anchor, head, _) =>
      is_on_way(row, anchor) or is_on_way(row, head) or @is_selected(row)
  }
}

spec fn is_on_way(row: Place, to: Place) -> Bool {
  not row.is_top() and row.steps.is_prefix_of(to.steps)
}

spec fn Editor.is_selected(self, row: Place) -> Bool {
  @run() is some(run) and any position in 0..@child_count(run.parent) {
    run.has(position)
      and row.steps == run.parent.steps + [step_to(@outline.nesting, run.parent.item(), position)]
  }
}

fn way_to(place: Place) -> List<Place> {
  claim every row: Place { result.has(row) == is_on_way(row, place) }

  List.filled_by(place.depth(), above => place.ancestor(above + 1))
}

fn Editor.selected_rows(self) -> List<Place> {
  claim every row: Place { result.has(row) == @is_selected(row) }

  run = @run() else return []
  var selected = List<Place>()
  for position, step in steps_under(@outline.nesting, run.parent.item()) {
    invariant every row: Place {
      selected.has(row) == any at in 0..position {
        run.has(at)
          and row.steps == run.parent.steps + [step_to(@outline.nesting, run.parent.item(), at)]
      }
    }

    if run.has(position) { selected.push(run.parent.then(step)) }
  }

  selected
}

// The position of the nearest child that shows, going up or down from the one at `from`.
fn Editor.next_showing(self, veil: Veil, parent: Place, from: Int, direction: Direction) -> Int? {
  claim if result is some(found) {
    veil.shows(@outline.nesting, parent, found) and is_beyond(found, from, direction)
  }

  claim every other: Int {
    if veil.shows(@outline.nesting, parent, other) and is_beyond(other, from, direction) {
      result is some(found) and not is_beyond(found, other, direction)
    }
  }

  showing = veil.showing_under(@outline.nesting, parent)
  match direction {
    :up => showing.last_where(position => position < from)
    :down => showing.first_where(position => position > from)
  }
}

spec fn is_beyond(position: Int, from: Int, direction: Direction) -> Bool {
  if direction == :up { position < from } else { position > from }
}

// Selects from one row to the other, and skips those between them that are hidden.
fn Editor.select_showing(edit self, veil: Veil, anchor: Place, head: Place) {
  claim if @run() returns taken {
    taken is some(selected) and every position in selected.start + 1..selected.end - 1 {
      selected.has(position) == veil.shows(@outline.nesting, selected.parent, position)
    }
  }

  run = @run_between(anchor, head)
  steps = steps_under(@outline.nesting, run.parent.item())
  prove every later in 0..steps.size {
    every earlier in 0..later { steps[earlier] != steps[later] }
  } by {
    places.steps_differ(@outline.nesting, run.parent.item(), earlier, later)
  }

  var skipped_steps = Set<Step>()
  for position in run.start + 1..run.end - 1 {
    invariant every at, step in steps {
      skipped_steps.has(step) == (run.start < at < position and veil.hides(run.parent, step))
    }

    if veil.hides(run.parent, steps[position]) { skipped_steps.add(steps[position]) }
  }

  @cursor = :selecting(anchor, head, skipped_steps)
}

// A skipped row that has come to show, as when the switch goes off, joins the selection around it.
pub fn Editor.fill_selection(edit self) {
  :selecting(anchor, head, skipped_steps) = copy @cursor else return
  if skipped_steps.is_empty() { return }
  finished = @finished()
  @cursor = :selecting(anchor, head, skipped_steps.filter(step => finished.has(step.item)))
}
