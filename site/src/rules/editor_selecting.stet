// Choosing whole rows to act on.
part of editor

// The siblings from position `start` up to `end`, with their branches. It leaves out the hidden
// ones between its first row and its last, by their offsets from `start`.
pub data Run { parent: Place, start: Int, end: Int, skipped_offsets: Set<Int> = Set() }

pub fn Run.size(self) -> Int { @end - @start - @skipped_offsets.size }

fn Run.has(self, position: Int) -> Bool {
  @start <= position < @end and not @skipped_offsets.has(position - @start)
}

pub fn Run.appearances(self, outline: Outline) -> List<Appearance> {
  taken_from(outline.children(@parent.item())[@start..@end], @skipped_offsets)
}

// Its parent's children, without its own rows.
spec fn Run.leaves(self, outline: Outline) -> [Appearance] {
  siblings = outline.children(@parent.item())
  siblings[..@start] + skipped_in(siblings[@start..@end], @skipped_offsets) + siblings[@end..]
}

pub fn Run.first(self, outline: Outline) -> Place { @parent.child(outline.nesting, @start) }

// Whether a place is one of the run's rows, or beneath one.
pub fn Run.covers(self, outline: Outline, place: Place) -> Bool {
  place.is_beneath(@parent)
    and place.ancestor(@parent.depth() + 1).position(outline.nesting) is some(position)
    and @has(position)
}

// The row that has the caret, or the end at which a selection grows.
pub fn Cursor.place(self) -> Place? {
  match self {
    :nowhere => none
    :typing(place, _) | :selecting(_, place, _) => place
  }
}

pub fn Cursor.typed_item(self) -> Id? {
  if self is :typing(place, _) { place.item() } else { none }
}

fn Cursor.is_beneath(self, branch: Place) -> Bool {
  match self {
    :nowhere => false
    :typing(place, _) => place.is_beneath(branch)
    :selecting(anchor, head, _) => anchor.is_beneath(branch) or head.is_beneath(branch)
  }
}

// The rows that a command acts on: those that are selected, or the one with the caret.
pub fn Editor.run(self) -> Run? {
  match @cursor {
    :typing(place, _) if place != @zoom => @run_between(place, place)
    :selecting(anchor, head, skipped_steps) => {
      span = @run_between(anchor, head)
      Run { ..span, skipped_offsets: @steps_to_offsets(span, skipped_steps) }
    }
    else => none
  }
}

// Where these rows are in a run. Another tab may have moved one, so this goes by where they are
// now.
fn Editor.steps_to_offsets(self, run: Run, steps: Set<Step>) -> Set<Int> {
  claim every position in 0..@child_count(run.parent) {
    if run.start <= position < run.end {
      result.has(position - run.start)
        == steps.has(step_to(@outline.nesting, run.parent.item(), position))
    }
  }

  if steps.is_empty() { return Set() }
  var offsets = Set<Int>()
  spanned = steps_under(@outline.nesting, run.parent.item())[run.start..run.end]
  for offset, step in spanned {
    invariant every at: Int {
      offsets.has(at) == (0 <= at < offset and steps.has(spanned[at]))
    }

    if steps.has(step) { offsets.add(offset) }
  }

  offsets
}

fn Editor.offsets_to_steps(self, run: Run, offsets: Set<Int>) -> Set<Step> {
  if offsets.is_empty() { return Set() }
  steps = steps_under(@outline.nesting, run.parent.item())
  Set.of(offsets.map(offset => steps[run.start + offset]))
}

// Puts the cursor back as it was `before` a change that came from behind a dialog. If it would now
// stand for other rows, it lets go.
pub fn Editor.keep_aim(edit self, before: Editor) {
  claim @cursor == :nowhere or every row: Place { @is_selected(row) == before.is_selected(row) }

  @cursor = before.cursor
  @settle()
  @fill_selection()
  if @selected_rows() != before.selected_rows() or @may_have_swapped_twins(before) {
    @cursor = :nowhere
  }
}

// Twins are only told apart by their order, so once their parent's rows change, one may have taken
// another's place.
fn Editor.may_have_swapped_twins(self, before: Editor) -> Bool {
  run = @run() else return false
  parent = run.parent.item()
  items = Set.of(run.appearances(@outline).map(row => row.item))
  steps = steps_under(before.outline.nesting, parent) + steps_under(@outline.nesting, parent)
  @outline.children(parent) != before.outline.children(parent)
    and steps.any(step => step.twin > 0 and items.has(step.item))
}

// The rows that a press on this one is about: the whole selection if it's one of those.
pub fn Editor.run_at(self, place: Place) -> Run {
  if @run() is some(run) and run.parent == place.parent() and run.covers(@outline, place) {
    return run
  }

  @run_between(place, place)
}

// The shortest run whose branches have both rows.
pub fn Editor.run_between(self, one: Place, other: Place) -> Run {
  parent = one.parent().shared_with(other.parent())
  first = @position(one.ancestor(parent.depth() + 1))
  second = @position(other.ancestor(parent.depth() + 1))
  Run { parent, start: min(first, second), end: max(first, second) + 1 }
}

pub fn Editor.select(edit self, run: Run) {
  @cursor = :selecting(
    @child(run.parent, run.start),
    @child(run.parent, run.end - 1),
    @offsets_to_steps(run, run.skipped_offsets),
  )
}

pub fn Editor.select_row(edit self, place: Place) {
  if place != @zoom { @cursor = :selecting(place, place, Set()) }
}

pub fn Editor.select_all(edit self) {
  veil = @veil()
  showing = @rows_beneath(veil, @zoom)
  (some(first), some(last)) = (showing.first(), showing.last()) else return
  @select_showing(veil, @child(@zoom, first), @child(@zoom, last))
}

// Selects from wherever the cursor is to this row.
pub fn Editor.select_to(edit self, head: Place) {
  anchor = match @cursor {
    :typing(place, _) | :selecting(place, _, _) if place != @zoom => place
    else => head
  }

  @select_showing(@veil(), copy anchor, head)
}

// Moves the selection's head one sibling up or down. Past the last of them, it takes the parent.
pub fn Editor.stretch(edit self, direction: Direction) {
  :selecting(anchor, head, _) = @cursor else return
  parent = @run_between(anchor, head).parent
  from = @position(head.ancestor(parent.depth() + 1))
  if @next_showing(@veil(), parent, from, direction) is some(next) {
    @select_to(@child(parent, next))
  } else if parent != @zoom {
    @select_to(parent)
  }
}

// Selects the next row up or down in place of what's selected.
pub fn Editor.select_next(edit self, direction: Direction) {
  from = @cursor.place() else @zoom
  next = if direction == :up { @row_above(from) } else { @row_below(from) }
  if next is some(place) { @select_row(place) }
}
