// What "Hide done" leaves in sight, given where the cursor is.
part of editor

import ./hiding { Veil, finished_items }

fn Editor.finished(self) -> Set<Id> {
  if @hides_done { finished_items(@outline, Atlas(@outline.nesting)) } else { Set() }
}

pub fn Editor.veil(self) -> Veil {
  finished = @finished()
  Veil { spared: @spared_among(finished), finished }
}

// The finished rows that have the caret or are selected, or that lead to one that is.
pub fn Editor.spared_among(self, finished: Set<Id>) -> Set<Place> {
  if finished.is_empty() { return Set() }
  places: List<Place> = match @cursor {
    :nowhere => []
    :typing(place, _) => way_to(place)
    :selecting(anchor, head, _) => way_to(anchor) + way_to(head) + @selected_rows()
  }

  Set.of(places.filter(place => finished.has(place.item())))
}

fn way_to(place: Place) -> List<Place> {
  List.filled_by(place.depth(), above => place.ancestor(above + 1))
}

fn Editor.selected_rows(self) -> List<Place> {
  run = @run() else return []
  var selected = List<Place>()
  for position, step in steps_under(@outline.nesting, run.parent.item()) {
    if run.has(position) { selected.push(run.parent.then(step)) }
  }

  selected
}

// The position of the nearest child that shows, going up or down from the one at `from`.
fn Editor.next_showing(self, veil: Veil, parent: Place, from: Int, direction: Direction) -> Int? {
  showing = veil.showing_under(@outline.nesting, parent)
  match direction {
    :up => showing.last_where(position => position < from)
    :down => showing.first_where(position => position > from)
  }
}

// Selects from one row to the other, and skips those between them that are hidden.
fn Editor.select_showing(edit self, veil: Veil, anchor: Place, head: Place) {
  run = @run_between(anchor, head)
  steps = steps_under(@outline.nesting, run.parent.item())
  var skipped = Set<Step>()
  for position in run.start + 1..run.end - 1 {
    if veil.hides(run.parent, steps[position]) { skipped.add(steps[position]) }
  }

  @cursor = :selecting(anchor, head, skipped)
}

// A skipped row that has come to show, as when the switch goes off, joins the selection around it.
pub fn Editor.fill_selection(edit self) {
  :selecting(anchor, head, skipped) = copy @cursor else return
  if skipped.is_empty() { return }
  finished = @finished()
  @cursor = :selecting(anchor, head, skipped.filter(step => finished.has(step.item)))
}
