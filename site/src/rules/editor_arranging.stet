// Moving, mirroring, ticking and deleting whole rows.
part of editor

import ./lines { Line }
import ./losses { Losses }
import ./meaning { has_mirrors_of, has_moved_rows, is_tidy, reads_as }
import ./nesting {
  Id, items_of, keeps_branch, keeps_other_children, never_inside_itself, root, skipped_in,
  taken_from,
}
import ./pasting

// The space before child number `at`.
pub data Gap { parent: Place, at: Int }

pub fn Editor.end_of(self, parent: Place) -> Gap { Gap { parent, at: @child_count(parent) } }

pub type Side = above | inside | below

// The gap just below an unfolded row is the one before its first child.
pub fn Editor.gap_at(self, row: Place, side: Side) -> Gap {
  match side {
    :above => Gap { parent: row.parent(), at: @position(row) }
    :inside => @end_of(row)
    :below if @fold(row) == :unfolded => Gap { parent: row, at: 0 }
    :below => Gap { parent: row.parent(), at: @position(row) + 1 }
  }
}

pub fn Editor.move(edit self, run: Run, to: Gap) {
  claim fails == (old @outline).nesting.covers(run.appearances(old @outline), to.parent.item())
  claim if fails { identical(self, old self) }

  // The rows leave their parent, and land at the gap. Nothing else changes, apart from folds.
  spec source = run.parent.item()
  spec target = to.parent.item()
  spec moved = items_of(run.appearances(old @outline))
  spec left = items_of(run.leaves(old @outline))
  spec others = if source == target { left } else { (old @outline).items_under(target) }
  spec gap = if source == target and to.at > run.end { to.at - moved.size } else { to.at }
  claim if source == target and run.start <= to.at <= run.end {
    @outline.items_under(target) == (old @outline).items_under(target)
  } else if succeeds {
    @outline.items_under(target) == others[..gap] + moved + others[gap..]
  }

  claim if succeeds and source != target { @outline.items_under(source) == left }
  claim differs_only_under(old @outline, @outline, [source, target])

  // A gap among the rows or beside them is where they already are, so they pass no hidden one.
  proof never_inside_itself(@outline.nesting, source)
  (from, into) = (run.parent.item(), to.parent.item())
  if from == into and run.start <= to.at <= run.end {
    return @follow(Run { ..run, parent: to.parent })
  }

  at = @outline.nesting.move(from, run.start, run.end, into, to.at, skipped: run.skipped_offsets)
  @follow(Run { parent: to.parent, start: at, end: at + run.size() })
}

pub fn Editor.mirror(edit self, run: Run, to: Gap) {
  claim fails == (old @outline).nesting.covers(run.appearances(old @outline), to.parent.item())
  claim if fails { identical(self, old self) }

  // The very same items appear at the gap too. Nothing else changes, apart from folds.
  spec target = to.parent.item()
  spec mirrored = items_of(run.appearances(old @outline))
  spec others = (old @outline).items_under(target)
  claim if succeeds {
    @outline.items_under(target) == others[..to.at] + mirrored + others[to.at..]
  }

  claim differs_only_under(old @outline, @outline, [target])

  @outline.nesting.insert(to.parent.item(), to.at, run.appearances(@outline))
  @follow(Run { parent: to.parent, start: to.at, end: to.at + run.size() })
}

// Takes the cursor to where some rows have landed. Whoever was typing can go on doing so.
fn Editor.follow(edit self, run: Run) {
  claim differs_only_under(old @outline, @outline, [])

  first = @child(run.parent, run.start)
  @uncover(first)
  if @cursor is :typing(place, caret) and place.item() == first.item() and run.size() == 1 {
    @cursor = :typing(first, caret)
  } else {
    @select(run)
  }
}

pub fn Editor.indent(edit self, run: Run) {
  sibling = @next_showing(@veil(), run.parent, run.start, :up) else return
  @move(run, @end_of(@child(run.parent, sibling)))
}

pub fn Editor.outdent(edit self, run: Run) {
  if run.parent == @zoom { return }
  @move(run, Gap { parent: run.parent.parent(), at: @position(run.parent) + 1 })
}

// Moves rows just past their next sibling that shows.
pub fn Editor.shift(edit self, run: Run, direction: Direction) {
  edge = if direction == :up { run.start } else { run.end - 1 }
  sibling = @next_showing(@veil(), run.parent, edge, direction) else return
  @move(run, Gap { parent: run.parent, at: if direction == :up { sibling } else { sibling + 1 } })
}

pub fn Editor.delete(edit self, run: Run) {
  spec deleted = run.appearances(old @outline)
  claim gives_words_back(old self, @outline, deleted)

  // Whatever was remembered, it overwrites no words, and changes no checkbox.
  claim keeps_words(old @outline, @outline)

  claim @outline.children(run.parent.item()) == run.leaves(old @outline)
  claim keeps_other_children((old @outline).nesting, @outline.nesting, [run.parent.item()])

  claim every gone in deleted {
    keeps_branch((old @outline).nesting, @outline.nesting, gone.item)
  }

  @give_all_words_back(run.appearances(@outline))
  @cut(run)
}

// Rows that are cut are on their way somewhere else, so they give no words back.
pub fn Editor.cut(edit self, run: Run) {
  claim identical(@outline.contents, (old @outline).contents)
  claim @outline.children(run.parent.item()) == run.leaves(old @outline)
  claim keeps_other_children((old @outline).nesting, @outline.nesting, [run.parent.item()])

  claim every gone in run.appearances(old @outline) {
    keeps_branch((old @outline).nesting, @outline.nesting, gone.item)
  }

  @outline.nesting.remove(run.parent.item(), run.start, run.end, skipped: run.skipped_offsets)
  @land_near(Gap { parent: run.parent, at: run.start })
}

// Takes the cursor to the row that's nearest to where its own were.
fn Editor.land_near(edit self, gap: Gap) {
  match @row_nearest(gap) {
    some(place) if @cursor is :selecting(_, _, _) => @select_row(place)
    some(place) => @type_at_end(place)
    none => @cursor = :nowhere
  }
}

// Leaves one blank row to type in.
pub fn Editor.delete_everything(edit self) {
  @zoom = Place {}
  @delete(Run { parent: @zoom, start: 0, end: @child_count(@zoom) })
  @add_last_row()
}

// The cursor's rows have gone, so it spares none.
fn Editor.row_nearest(self, gap: Gap) -> Place? {
  showing = Veil { finished: @finished() }.showing_under(@outline.nesting, gap.parent)
  nearest: Int? = showing.first_where(position => position >= gap.at) else showing.last()
  if nearest is some(position) { return @child(gap.parent, position) }
  if gap.parent == @zoom { none } else { gap.parent }
}

// Notes become to-dos, open to-dos are done, and if all were done, they're opened again.
pub fn Editor.tick(edit self, run: Run) {
  claim differs_only_in(old @outline, @outline, items_of(run.appearances(old @outline)))

  if @has_mark(run, :open) {
    @replace_marks(run, :open, :done)
  } else if @has_mark(run, :done) {
    @replace_marks(run, :done, :open)
  } else {
    @replace_marks(run, :note, :open)
  }
}

pub fn Editor.toggle_checkboxes(edit self, run: Run) {
  claim differs_only_in(old @outline, @outline, items_of(run.appearances(old @outline)))

  if @has_mark(run, :note) { return @replace_marks(run, :note, :open) }
  @replace_marks(run, :open, :note)
  @replace_marks(run, :done, :note)
}

fn Editor.has_mark(self, run: Run, mark: Mark) -> Bool {
  run.appearances(@outline).any(row => @outline.mark(row.item) == mark)
}

fn Editor.replace_marks(edit self, run: Run, from: Mark, to: Mark) {
  claim differs_only_in(old @outline, @outline, items_of(run.appearances(old @outline)))

  for row in run.appearances(@outline) {
    if @outline.mark(row.item) == from { @outline.set_mark(row.item, to) }
  }
}

// Whether rows have come to the cursor at no cost to those that were there. Only a blank row that
// was being typed in may have gone, and it's whole wherever else it appears.
spec fn loses_only_blank_row(before: Editor, after: Outline) -> Bool {
  gap = before.insertion_gap()
  (parent, start) = (gap.parent.item(), before.arrival_position())
  (siblings, now) = (before.outline.children(parent), after.children(parent))

  // A paste makes new items with children, so this is only about the items that were there.
  keeps_words(before.outline, after)
    and (every item, _ in before.outline.contents {
      item == parent or after.children(item) == before.outline.children(item)
    })
    and 0 <= start <= gap.at <= siblings.size
    and (every gone in siblings[start..gap.at] {
      before.outline.is_bare(gone.item)
        and keeps_branch(before.outline.nesting, after.nesting, gone.item)
    })
    and if before.outline.contents.has(parent) {
      end = now.size - (siblings.size - gap.at)
      start <= end and now[..start] == siblings[..start] and now[end..] == siblings[gap.at..]
    }
}

spec fn has_arrived(copied: [Line], was_cut: Bool, before: Editor, after: Outline) -> Bool {
  gap = before.insertion_gap()
  (parent, start) = (gap.parent.item(), before.arrival_position())
  now = after.items_under(parent)
  end = now.size - (before.outline.children(parent).size - gap.at)
  if before.outline.contents.has(parent) {
    0 <= start <= end <= now.size
      and if not was_cut {
        reads_as(after, now[start..end], copied) and has_mirrors_of(after, now[start..end], copied)
      } else if every item in before.placed_items() { before.outline.contents.has(item) } {
        has_moved_rows(copied, before.placed_items(), after, now[start..end])
      }
  }
}

spec fn Editor.arrival_position(self) -> Int {
  is_in_blank_row =
    @cursor is :typing(place, _) and place != @zoom and @outline.is_bare(place.item())
  @insertion_gap().at - Int(is_in_blank_row)
}

fn Editor.placed_items(self) -> Set<Id> {
  claim every item: Id { result.has(item) == @outline.nesting.is_placed(item) }

  @outline.nesting.items_in([Appearance { item: root }])
}

// These three make way before they know whether they'll be refused, so they work on a copy. If the
// text `was_cut` from this outline, each mirror in it that still has a place joins that branch.
pub fn Editor.paste(edit self, text: Str, was_cut: Bool = false) -> ignorable Losses {
  claim if fails { identical(self, old self) }
  claim if succeeds and not text.is_blank() { loses_only_blank_row(old self, @outline) }
  claim if text.is_blank() { identical(self, old self) }

  // Copied text arrives at the cursor with its mirrors. `pasting.paste` claims more about that.
  spec copied = lines.read_all(text)
  claim if succeeds and not text.is_blank() and is_tidy(copied) {
    has_arrived(copied, was_cut, old self, @outline)
  }

  if text.is_blank() { return Losses {} }
  standing = if was_cut { @placed_items() } else { Set<Id>() }
  var next = self
  gap = next.make_room()
  pasted = pasting.paste(edit next.outline, gap.parent.item(), gap.at, text, standing: standing)
  spec siblings = @outline.children(gap.parent.item())
  prove every gone in siblings[gap.at..@insertion_gap().at] {
    next.outline.children(gone.item).is_empty()
      and keeps_branch(@outline.nesting, next.outline.nesting, gone.item)
  }

  prove if @outline.contents.has(gap.parent.item()) {
    now = next.outline.children(gap.parent.item())
    now[..gap.at] == siblings[..gap.at]
      and now[gap.at + pasted.count..] == siblings[@insertion_gap().at..]
  }

  next.select(Run { parent: gap.parent, start: gap.at, end: gap.at + pasted.count })
  self = next
  pasted.losses
}

pub fn Editor.paste_at_end(edit self, text: Str) -> Losses {
  claim if fails { identical(self, old self) }
  claim if succeeds {
    loses_only_blank_row(Editor { ..old self, zoom: Place {}, cursor: :nowhere }, @outline)
  }

  var next = Editor { ..self, zoom: Place {}, cursor: :nowhere }
  losses = next.paste(text)
  self = next
  losses
}

pub fn Editor.mirror_here(edit self, item: Id) {
  spec parent = (old self).insertion_gap().parent.item()
  claim fails == (item == parent or (old @outline).nesting.holds(item, parent))
  claim if fails { identical(self, old self) } else { loses_only_blank_row(old self, @outline) }
  spec siblings = (old @outline).children(parent)
  claim if succeeds {
    @outline.children(parent)
      == siblings[..(old self).arrival_position()]
        + [Appearance { item }]
        + siblings[(old self).insertion_gap().at..]
  }

  var next = self
  gap = next.make_room()
  next.outline.nesting.insert(gap.parent.item(), gap.at, [Appearance { item }])
  next.type_at_end(next.child(gap.parent, gap.at))
  self = next
}

// Where rows go when they're brought to the cursor.
pub fn Editor.insertion_gap(self) -> Gap {
  run = @run() else return @end_of(@zoom)
  Gap { parent: run.parent, at: run.end }
}

// A blank row that's being typed in gives up its place to what's coming.
fn Editor.make_room(edit self) -> Gap {
  claim result == Gap { ..(old self).insertion_gap(), at: (old self).arrival_position() }
  claim keeps_words(old @outline, @outline)
  spec parent = (old self).insertion_gap().parent.item()
  spec siblings = (old @outline).children(parent)
  spec start = (old self).arrival_position()
  spec end = (old self).insertion_gap().at
  claim 0 <= start <= end <= siblings.size
    and @outline.children(parent) == siblings[..start] + siblings[end..]
  claim every gone in siblings[start..end] {
    gone.item != parent and (old @outline).is_bare(gone.item)
  }

  claim keeps_other_children((old @outline).nesting, @outline.nesting, [parent])

  gap = @insertion_gap()
  :typing(place, _) = copy @cursor else return gap
  if place == @zoom or not @is_blank(place) { return gap }
  @remove_row(place)
  Gap { ..gap, at: gap.at - 1 }
}
