// An outline, and where its writer is in it. The parts have what each key does.
part editor_arranging, editor_erasing, editor_moving, editor_selecting, editor_typing

import ./nesting { Appearance }
import ./outline { Content, Mark, Outline, differs_only_in, differs_only_under, keeps_words }
import ./places { Place, Step, steps_under }
import ./rows { Fold }

// A caret is a byte offset in its row's text. A selection began at `anchor`, and grows at `head`.
// It has `skipped` the rows between them that were hidden. Those can't be worked out afresh, since
// a selected row that's then ticked looks just like one.
pub type Cursor =
  | nowhere
  | typing(place: Place, caret: Int)
  | selecting(anchor: Place, head: Place, skipped: Set<Step>)

pub table Direction | offset: Int {
  up                | -1
  down              | 1
}

// Only the rows beneath `zoom` are shown. Its own text is the title, which can be typed in too.
pub data Editor {
  outline: Outline,
  zoom: Place = Place {},
  cursor: Cursor = :nowhere,
  erasings: Map<Id, Erasing> = Map(),
}

fn Editor.child(self, parent: Place, position: Int) -> Place {
  parent.child(@outline.nesting, position)
}

fn Editor.child_count(self, parent: Place) -> Int { @outline.children(parent.item()).size }

fn Editor.position(self, place: Place) -> Int {
  place.position(@outline.nesting) else panic("the cursor is always on a row that exists")
}

fn Editor.fold(self, place: Place) -> Fold {
  if @child_count(place) == 0 { return :leaf }
  if place == @zoom { return :unfolded }
  rows.fold_at(@outline.nesting, place.parent(), @position(place))
}

// The row that's shown above this one, which may be the title.
fn Editor.row_above(self, place: Place) -> Place? {
  if place == @zoom { return none }
  position = @position(place)
  if position == 0 {
    return if place.depth() > 1 { place.parent() } else { none }
  }

  @last_row_of(@child(place.parent(), position - 1))
}

fn Editor.last_row_of(self, branch: Place) -> Place {
  var last = branch
  while @fold(last) == :unfolded { last = @child(last, @child_count(last) - 1) }
  last
}

fn Editor.row_below(self, place: Place) -> Place? {
  if @fold(place) == :unfolded { @child(place, 0) } else { @row_after_branch(place) }
}

fn Editor.row_after_branch(self, branch: Place) -> Place? {
  var place = branch
  while place != @zoom {
    next = @position(place) + 1
    place = place.parent()
    if next < @child_count(place) { return @child(place, next) }
  }

  none
}

pub fn Editor.type_at_end(edit self, place: Place) {
  @cursor = :typing(place, @outline.text(place.item()).size)
}
