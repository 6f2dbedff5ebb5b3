// An outline, and where its writer is in it. The parts have what each key does.
part editor_arranging
part editor_erasing
part editor_hiding
part editor_inserting
part editor_moving
part editor_selecting
part editor_typing
part editor_ungrouping

import ./nesting { Appearance }
import ./outline {
  Content, Mark, Outline, differs_only_in, differs_only_under, is_reworded, keeps_words,
}
import ./places { Place, Step, step_to, steps_under }
import ./rows { Fold }

// A caret is a byte offset in its row's text. A selection began at `anchor`, and grows at `head`.
// It skips the rows between them that were hidden. Those can't be worked out afresh, since a
// selected row that's then ticked looks just like one. They're kept as steps, which stay the same
// while other rows come and go.
pub type Cursor =
  | nowhere
  | typing(place: Place, caret: Int)
  | selecting(anchor: Place, head: Place, skipped_steps: Set<Step>)

pub type Direction = up | down

// Only the rows beneath `zoom` are shown. Its own text is the title, which can be typed in too.
pub data Editor {
  outline: Outline,
  zoom: Place = Place {},
  cursor: Cursor = :nowhere,
  erasings: Map<Id, Erasing> = Map(),
  hides_done: Bool = false,

  // The emptied row that a join, a paste or a pick has just taken away, so that the page can say
  // so. The page starts each edit with none.
  erased_row: Place? = none,
}

fn Editor.child(self, parent: Place, position: Int) -> Place {
  parent.child(@outline.nesting, position)
}

fn Editor.child_count(self, parent: Place) -> Int { @outline.children(parent.item()).size }

fn Editor.position(self, place: Place) -> Int {
  place.position(@outline.nesting) else panic("the cursor is always on a row that exists")
}

fn Editor.fold(self, place: Place) -> Fold {
  if @child_count(place) == 0 { return :leaf }
  if place == @zoom { return :unfolded }
  rows.fold_at(@outline.nesting, place.parent(), @position(place))
}

// The row that's shown above this one, which may be the title.
fn Editor.row_above(self, place: Place) -> Place? {
  if place == @zoom { return none }
  veil = @veil()
  sibling = @next_showing(veil, place.parent(), @position(place), :up) else {
    return if place.depth() > 1 { place.parent() } else { none }
  }

  var last = @child(place.parent(), sibling)
  while @rows_beneath(veil, last).last() is some(position) { last = @child(last, position) }
  last
}

fn Editor.row_below(self, place: Place) -> Place? {
  veil = @veil()
  if @rows_beneath(veil, place).first() is some(position) { return @child(place, position) }

  var branch = place
  while branch != @zoom {
    next = @next_showing(veil, branch.parent(), @position(branch), :down)
    branch = branch.parent()
    if next is some(position) { return @child(branch, position) }
  }

  none
}

// The positions of the children that are neither folded away nor hidden.
fn Editor.rows_beneath(self, veil: Veil, parent: Place) -> List<Int> {
  if @fold(parent) == :unfolded { veil.showing_under(@outline.nesting, parent) } else { [] }
}

pub fn Editor.type_at_end(edit self, place: Place) {
  @cursor = :typing(place, @outline.text(place.item()).size)
}
