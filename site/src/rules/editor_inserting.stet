// Bringing pasted rows, or a mirror that was picked, to the cursor.
part of editor

import ./lines { Line }
import ./losses { Losses }
import ./meaning { has_mirrors_of, has_moved_rows, is_tidy, reads_as }
import ./pasting

// Whether rows have come to the cursor at no cost to those that were there. Only a blank row that
// was being typed in may have gone, and it's whole wherever else it appears.
spec fn loses_only_blank_row(before: Editor, after: Outline) -> Bool {
  gap = before.insertion_gap()
  (parent, start) = (gap.parent.item(), before.arrival_position())
  (siblings, now) = (before.outline.children(parent), after.children(parent))

  // A paste makes new items with children, so this is only about the items that were there.
  keeps_words(before.outline, after)
    and (every item, _ in before.outline.contents {
      item == parent or after.children(item) == before.outline.children(item)
    })
    and 0 <= start <= gap.at <= siblings.size
    and (every gone in siblings[start..gap.at] {
      before.outline.is_bare(gone.item)
        and keeps_branch(before.outline.nesting, after.nesting, gone.item)
    })
    and if before.outline.contents.has(parent) {
      end = now.size - (siblings.size - gap.at)
      start <= end and now[..start] == siblings[..start] and now[end..] == siblings[gap.at..]
    }
}

spec fn has_arrived(copied: [Line], was_cut: Bool, before: Editor, after: Outline) -> Bool {
  gap = before.insertion_gap()
  (parent, start) = (gap.parent.item(), before.arrival_position())
  now = after.items_under(parent)
  end = now.size - (before.outline.children(parent).size - gap.at)
  if before.outline.contents.has(parent) {
    0 <= start <= end <= now.size
      and if not was_cut {
        reads_as(after, now[start..end], copied) and has_mirrors_of(after, now[start..end], copied)
      } else if every item in before.placed_items() { before.outline.contents.has(item) } {
        has_moved_rows(copied, before.placed_items(), after, now[start..end])
      }
  }
}

spec fn Editor.arrival_position(self) -> Int {
  is_in_blank_row =
    @cursor is :typing(place, _) and place != @zoom and @outline.is_bare(place.item())
  @insertion_gap().at - Int(is_in_blank_row)
}

fn Editor.placed_items(self) -> Set<Id> {
  claim every item: Id { result.has(item) == @outline.nesting.is_placed(item) }

  @outline.nesting.items_in([Appearance { item: root }])
}

// These three make way before they know whether they'll be refused, so they work on a copy. If the
// text `was_cut` from this outline, each mirror in it that still has a place joins that branch.
pub fn Editor.paste(edit self, text: Str, was_cut: Bool = false) -> ignorable Losses {
  claim if fails { identical(self, old self) }
  claim if succeeds and not text.is_blank() { loses_only_blank_row(old self, @outline) }
  claim if text.is_blank() { identical(self, old self) }

  // Copied text arrives at the cursor with its mirrors. `pasting.paste` claims more about that.
  spec copied = lines.read_all(text)
  claim if succeeds and not text.is_blank() and is_tidy(copied) {
    has_arrived(copied, was_cut, old self, @outline)
  }

  if text.is_blank() { return Losses {} }
  standing = if was_cut { @placed_items() } else { Set<Id>() }
  var next = self
  gap = next.make_room()
  pasted = pasting.paste(edit next.outline, gap.parent.item(), gap.at, text, standing: standing)
  spec siblings = @outline.children(gap.parent.item())
  prove every gone in siblings[gap.at..@insertion_gap().at] {
    next.outline.children(gone.item).is_empty()
      and keeps_branch(@outline.nesting, next.outline.nesting, gone.item)
  }

  prove if @outline.contents.has(gap.parent.item()) {
    now = next.outline.children(gap.parent.item())
    now[..gap.at] == siblings[..gap.at]
      and now[gap.at + pasted.count..] == siblings[@insertion_gap().at..]
  }

  next.select(Run { parent: gap.parent, start: gap.at, end: gap.at + pasted.count })
  self = next
  pasted.losses
}

pub fn Editor.paste_at_end(edit self, text: Str) -> Losses {
  claim if fails { identical(self, old self) }
  claim if succeeds {
    loses_only_blank_row(Editor { ..old self, zoom: Place {}, cursor: :nowhere }, @outline)
  }

  var next = Editor { ..self, zoom: Place {}, cursor: :nowhere }
  losses = next.paste(text)
  self = next
  losses
}

pub fn Editor.mirror_here(edit self, item: Id) {
  spec parent = (old self).insertion_gap().parent.item()
  claim fails == (item == parent or (old @outline).nesting.holds(item, parent))
  claim if fails { identical(self, old self) } else { loses_only_blank_row(old self, @outline) }
  spec siblings = (old @outline).children(parent)
  claim if succeeds {
    @outline.children(parent)
      == siblings[..(old self).arrival_position()]
        + [Appearance { item }]
        + siblings[(old self).insertion_gap().at..]
  }

  claim if succeeds {
    gives_words_back(
      old self,
      @outline,
      siblings[(old self).arrival_position()..(old self).insertion_gap().at],
    )
  }

  var next = self
  gap = next.make_room()
  next.outline.nesting.insert(gap.parent.item(), gap.at, [Appearance { item }])
  next.type_at_end(next.child(gap.parent, gap.at))
  self = next
}

// The emptied row that a paste or a pick has just replaced. It doesn't count if its bullet has come
// straight back, among the rows that arrived or beneath them.
pub fn Editor.replaced_row(self) -> Place? {
  row = try @erased_row
  arrived = @run() else panic("a paste or a pick leaves the cursor on its rows")
  if @outline.nesting.items_in(arrived.appearances(@outline)).has(row.item()) { none } else { row }
}

// Where rows go when they're brought to the cursor.
pub fn Editor.insertion_gap(self) -> Gap {
  run = @run() else return @end_of(@zoom)
  Gap { parent: run.parent, at: run.end }
}

// A blank row that's being typed in gives up its place to what's coming.
fn Editor.make_room(edit self) -> Gap {
  claim result == Gap { ..(old self).insertion_gap(), at: (old self).arrival_position() }
  claim keeps_words(old @outline, @outline)
  spec parent = (old self).insertion_gap().parent.item()
  spec siblings = (old @outline).children(parent)
  spec start = (old self).arrival_position()
  spec end = (old self).insertion_gap().at
  claim 0 <= start <= end <= siblings.size
    and @outline.children(parent) == siblings[..start] + siblings[end..]
  claim every gone in siblings[start..end] {
    gone.item != parent and (old @outline).is_bare(gone.item)
  }

  claim keeps_other_children((old @outline).nesting, @outline.nesting, [parent])
  claim gives_words_back(old self, @outline, siblings[start..end])

  gap = @insertion_gap()
  :typing(place, _) = copy @cursor else return gap
  if place == @zoom or not @is_blank(place) { return gap }
  @remove_row(place)
  Gap { ..gap, at: gap.at - 1 }
}
