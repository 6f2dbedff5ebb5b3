// Moving, mirroring, ticking and deleting whole rows.
part of editor

import ./nesting {
  Id, items_of, keeps_branch, keeps_other_children, never_inside_itself, root, skipped_in,
  taken_from,
}

// The space before child number `at`.
pub data Gap { parent: Place, at: Int }

pub fn Editor.end_of(self, parent: Place) -> Gap { Gap { parent, at: @child_count(parent) } }

pub type Side = above | inside | below

// The gap just below an unfolded row is the one before its first child.
pub fn Editor.gap_at(self, row: Place, side: Side) -> Gap {
  match side {
    :above => Gap { parent: row.parent(), at: @position(row) }
    :inside => @end_of(row)
    :below if @fold(row) == :unfolded => Gap { parent: row, at: 0 }
    :below => Gap { parent: row.parent(), at: @position(row) + 1 }
  }
}

pub fn Editor.move(edit self, run: Run, to: Gap) {
  claim fails == (old @outline).nesting.covers(run.appearances(old @outline), to.parent.item())
  claim if fails { identical(self, old self) }

  // The rows leave their parent, and land at the gap. Nothing else changes, apart from folds.
  spec source = run.parent.item()
  spec target = to.parent.item()
  spec moved = items_of(run.appearances(old @outline))
  spec left = items_of(run.leaves(old @outline))
  spec others = if source == target { left } else { (old @outline).items_under(target) }
  spec gap = if source == target and to.at > run.end { to.at - moved.size } else { to.at }
  claim if source == target and run.start <= to.at <= run.end {
    @outline.items_under(target) == (old @outline).items_under(target)
  } else if succeeds {
    @outline.items_under(target) == others[..gap] + moved + others[gap..]
  }

  claim if succeeds and source != target { @outline.items_under(source) == left }
  claim differs_only_under(old @outline, @outline, [source, target])

  // A gap among the rows or beside them is where they already are, so they pass no hidden one.
  proof never_inside_itself(@outline.nesting, source)
  (from, into) = (run.parent.item(), to.parent.item())
  if from == into and run.start <= to.at <= run.end {
    return @follow(Run { ..run, parent: to.parent })
  }

  at = @outline.nesting.move(from, run.start, run.end, into, to.at, skipped: run.skipped_offsets)
  @follow(Run { parent: to.parent, start: at, end: at + run.size() })
}

pub fn Editor.mirror(edit self, run: Run, to: Gap) {
  claim fails == (old @outline).nesting.covers(run.appearances(old @outline), to.parent.item())
  claim if fails { identical(self, old self) }

  // The very same items appear at the gap too. Nothing else changes, apart from folds.
  spec target = to.parent.item()
  spec mirrored = items_of(run.appearances(old @outline))
  spec others = (old @outline).items_under(target)
  claim if succeeds {
    @outline.items_under(target) == others[..to.at] + mirrored + others[to.at..]
  }

  claim differs_only_under(old @outline, @outline, [target])

  @outline.nesting.insert(to.parent.item(), to.at, run.appearances(@outline))
  @follow(Run { parent: to.parent, start: to.at, end: to.at + run.size() })
}

// Takes the cursor to where some rows have landed. Whoever was typing can go on doing so.
fn Editor.follow(edit self, run: Run) {
  claim differs_only_under(old @outline, @outline, [])

  first = @child(run.parent, run.start)
  @uncover(first)
  if @cursor is :typing(place, caret) and place.item() == first.item() and run.size() == 1 {
    @cursor = :typing(first, caret)
  } else {
    @select(run)
  }
}

pub fn Editor.indent(edit self, run: Run) {
  sibling = @next_showing(@veil(), run.parent, run.start, :up) else return
  @move(run, @end_of(@child(run.parent, sibling)))
}

pub fn Editor.outdent(edit self, run: Run) {
  if run.parent == @zoom { return }
  @move(run, Gap { parent: run.parent.parent(), at: @position(run.parent) + 1 })
}

// Moves rows just past their next sibling that shows.
pub fn Editor.shift(edit self, run: Run, direction: Direction) {
  edge = if direction == :up { run.start } else { run.end - 1 }
  sibling = @next_showing(@veil(), run.parent, edge, direction) else return
  @move(run, Gap { parent: run.parent, at: if direction == :up { sibling } else { sibling + 1 } })
}

pub fn Editor.delete(edit self, run: Run) {
  spec deleted = run.appearances(old @outline)
  claim gives_words_back(old self, @outline, deleted)

  // Whatever was remembered, it overwrites no words, and changes no checkbox.
  claim keeps_words(old @outline, @outline)

  claim @outline.children(run.parent.item()) == run.leaves(old @outline)
  claim keeps_other_children((old @outline).nesting, @outline.nesting, [run.parent.item()])

  claim every gone in deleted {
    keeps_branch((old @outline).nesting, @outline.nesting, gone.item)
  }

  @give_all_words_back(run.appearances(@outline))
  @cut(run)
}

// Rows that are cut are on their way somewhere else, so they give no words back.
pub fn Editor.cut(edit self, run: Run) {
  claim identical(@outline.contents, (old @outline).contents)
  claim @outline.children(run.parent.item()) == run.leaves(old @outline)
  claim keeps_other_children((old @outline).nesting, @outline.nesting, [run.parent.item()])

  claim every gone in run.appearances(old @outline) {
    keeps_branch((old @outline).nesting, @outline.nesting, gone.item)
  }

  @outline.nesting.remove(run.parent.item(), run.start, run.end, skipped: run.skipped_offsets)
  @land_near(Gap { parent: run.parent, at: run.start })
}

// Takes the cursor to the row that's nearest to where its own were.
fn Editor.land_near(edit self, gap: Gap) {
  match @row_nearest(gap) {
    some(place) if @cursor is :selecting(_, _, _) => @select_row(place)
    some(place) => @type_at_end(place)
    none => @cursor = :nowhere
  }
}

// Leaves one blank row to type in.
pub fn Editor.delete_everything(edit self) {
  @zoom = Place {}
  @delete(Run { parent: @zoom, start: 0, end: @child_count(@zoom) })
  @add_last_row()
}

// The cursor's rows have gone, so it spares none.
fn Editor.row_nearest(self, gap: Gap) -> Place? {
  showing = Veil { finished: @finished() }.showing_under(@outline.nesting, gap.parent)
  nearest: Int? = showing.first_where(position => position >= gap.at) else showing.last()
  if nearest is some(position) { return @child(gap.parent, position) }
  if gap.parent == @zoom { none } else { gap.parent }
}

// Notes become to-dos, open to-dos are done, and if all were done, they're opened again.
pub fn Editor.tick(edit self, run: Run) {
  claim differs_only_in(old @outline, @outline, items_of(run.appearances(old @outline)))

  if @has_mark(run, :open) {
    @replace_marks(run, :open, :done)
  } else if @has_mark(run, :done) {
    @replace_marks(run, :done, :open)
  } else {
    @replace_marks(run, :note, :open)
  }
}

pub fn Editor.toggle_checkboxes(edit self, run: Run) {
  claim differs_only_in(old @outline, @outline, items_of(run.appearances(old @outline)))

  if @has_mark(run, :note) { return @replace_marks(run, :note, :open) }
  @replace_marks(run, :open, :note)
  @replace_marks(run, :done, :note)
}

fn Editor.has_mark(self, run: Run, mark: Mark) -> Bool {
  run.appearances(@outline).any(row => @outline.mark(row.item) == mark)
}

fn Editor.replace_marks(edit self, run: Run, from: Mark, to: Mark) {
  claim differs_only_in(old @outline, @outline, items_of(run.appearances(old @outline)))

  for row in run.appearances(@outline) {
    if @outline.mark(row.item) == from { @outline.set_mark(row.item, to) }
  }
}
