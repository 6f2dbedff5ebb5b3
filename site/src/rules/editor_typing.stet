// Typing, and the keys that split and join rows.
part of editor

import ./atlas { Atlas }

// Joining two rows would take one of them out of its other places, or add words to them.
pub data JoinsMirror {}

const checkbox_shorthands: List<(Text, Mark)> = [("[] ", :open), ("[ ] ", :open), ("[x] ", :done)]

// Typing this in a blank row, or over all of its words, asks for a branch to mirror there.
pub const mirror_shorthand = "(("

// Takes the text of a row that has been typed in. "[] " at the start of a note makes it a to-do,
// but not in the title, which draws no checkbox.
pub fn Editor.write(edit self, place: Place, text: Str, caret: Int) {
  claim differs_only_in(old @outline, @outline, [place.item()])
  claim if place == old @zoom { is_reworded(old @outline, @outline, place.item()) }

  // The words are kept as they were typed, unless their start has become a checkbox.
  claim if not text.starts_with("[")
      or @outline.mark(place.item()) == (old @outline).mark(place.item()) {
    @outline.contents.get(place.item())?.text == outline.one_line(text)
  }

  item = place.item()
  held = Erasing { words: @words_before_erasing(item), on_hold: Text(@outline.text(item)) }
  @set_words(item, text)
  if text == "(" { @erasings[item] = held }
  @cursor = :typing(place, caret)
  if place == @zoom or @outline.mark(item) != :note { return }

  for (shorthand, mark) in checkbox_shorthands {
    if caret == shorthand.size and text.strip_prefix(shorthand) is some(rest) {
      @set_words(item, rest)
      @outline.set_mark(item, mark)
      @cursor = :typing(place, 0)
    }
  }
}

// What Enter does, when the text from `start` up to `end` is selected.
pub fn Editor.split(edit self, place: Place, start: Int, end: Int) {
  claim if (old @outline).nesting.mirrors(place.item()) { keeps_words(old @outline, @outline) }
  claim if place == old @zoom { keeps_words(old @outline, @outline) }

  // No words are lost but those that were selected. What the row gives up, the new one has.
  claim every item, content in (old @outline).contents {
    now = @outline.contents.get(item)?.text
    now == content.text
      or (item == place.item()
        and now == outline.one_line(content.text[..start])
        and @outline.contents.get((old @outline).next_id)?.text
          == outline.one_line(content.text[end..]))
  }

  if place == @zoom { return @start_row(place, 0, "") }

  item = place.item()
  text: Text = @outline.text(item)
  if end == 0 and not text.is_empty() {
    @start_row(place.parent(), @position(place), "")
    @cursor = :typing(place, 0)
    return
  }

  // A mirror's words are never split, since its other places would lose their second half.
  tail = if @is_mirror(place) { "" } else { text[end..] }
  if not @is_mirror(place) { @set_words(item, text[..start]) }
  if @fold(place) == :unfolded {
    @start_row(place, 0, tail)
  } else {
    @start_row(place.parent(), @position(place) + 1, tail)
  }
}

pub fn Editor.add_last_row(edit self) { @start_row(@zoom, @child_count(@zoom), "") }

// A row that's added next to a to-do is a to-do as well.
fn Editor.start_row(edit self, parent: Place, at: Int, text: Str) {
  neighbor = @outline.children(parent.item()).get(max(at - 1, 0))?.item
  mark: Mark = if neighbor is some(item) and @outline.mark(item) != :note { :open } else { :note }
  _ = @outline.add(parent.item(), at, Content { text, mark })
  @cursor = :typing(@child(parent, at), 0)
}

// What Backspace does at the start of a row. A to-do loses its checkbox first.
pub fn Editor.erase_backward(edit self, place: Place) {
  claim if (old @outline).nesting.mirrors(place.item()) { keeps_words(old @outline, @outline) }
  claim if place == old @zoom { is_reworded(old @outline, @outline, place.item()) }

  if place == @zoom { return }
  if @outline.mark(place.item()) != :note and not @is_mirror(place) {
    @outline.set_mark(place.item(), :note)
    @cursor = :typing(place, 0)
  } else if @row_above(place) is some(above) {
    @join(above, place)
  } else if @is_blank(place) {
    @remove_row(place)
    @cursor = :nowhere
    if @row_below(@zoom) is some(first) { @cursor = :typing(first, 0) }
  }
}

// What Backspace and Delete do in a mirror that has no words, even if it has children.
pub fn Editor.erase_emptied_mirror(edit self, place: Place) {
  claim loses_only_row(old @outline, @outline, place)

  above = @row_above(place)
  @delete(@run_between(place, place))
  if above is some(row) { @type_at_end(row) }
}

// What Delete does at the end of a row.
pub fn Editor.erase_forward(edit self, place: Place) {
  claim if (old @outline).nesting.mirrors(place.item()) { keeps_words(old @outline, @outline) }
  claim if place == old @zoom { is_reworded(old @outline, @outline, place.item()) }

  if place != @zoom and @row_below(place) is some(below) { @join(place, below) }
}

fn Editor.join(edit self, upper: Place, lower: Place) {
  spec before = old @outline
  claim if fails { identical(self, old self) }

  // A blank row just goes. Rows are merged only if neither of them appears anywhere else.
  claim if before.is_bare(lower.item()) {
    succeeds and loses_only_row(before, @outline, lower)
  } else if before.is_bare(upper.item()) and upper.parent() == lower.parent() {
    succeeds and loses_only_row(before, @outline, upper)
  } else {
    succeeds == can_merge(before, upper.item(), lower.item())
      and if succeeds {
        takes_words(before, @outline, upper.item(), lower.item())
          and takes_children(before, @outline, upper, lower)
      }
  }

  position = @position(lower)
  if @is_blank(lower) {
    @remove_row(lower)
    @type_at_end(upper)
  } else if @is_blank(upper) and upper.parent() == lower.parent() {
    @remove_row(upper)
    @cursor = :typing(@child(lower.parent(), position - 1), 0)
  } else {
    @merge(upper, lower)
  }
}

spec fn can_merge(before: Outline, kept: Id, merged: Id) -> Bool {
  not (before.nesting.mirrors(kept)
    or before.nesting.mirrors(merged)
    or before.nesting.holds(merged, kept))
}

// The upper item has taken the lower one's words, and its checkbox if it had none.
spec fn takes_words(before: Outline, after: Outline, kept: Id, merged: Id) -> Bool {
  (some(first), some(second), some(now)) = (
    before.contents.get(kept),
    before.contents.get(merged),
    after.contents.get(kept),
  ) else return false
  now.text == outline.one_line("{first.text}{second.text}")
    and now.mark == (if first.mark == :note { second.mark } else { first.mark })
    and every other: Id {
      other == kept or other == merged or after.contents.get(other) == before.contents.get(other)
    }
}

// The lower row, if it's one that existed, has gone, and the upper one has its children.
spec fn takes_children(before: Outline, after: Outline, upper: Place, lower: Place) -> Bool {
  row = lower.position(before.nesting) else return true
  (kept, merged, parent) = (upper.item(), lower.item(), lower.parent().item())
  (adopted, left) = (before.children(merged), before.children(parent).without(row))
  (if upper == lower.parent() { after.children(kept) == left[..row] + adopted + left[row..] })
    and (if kept != parent and kept != merged {
      after.children(kept) == before.children(kept) + adopted and after.children(parent) == left
    })
    and keeps_other_children(before.nesting, after.nesting, [kept, merged, parent])
}

fn Editor.merge(edit self, upper: Place, lower: Place) {
  claim succeeds == can_merge(old @outline, upper.item(), lower.item())
  claim if fails { identical(self, old self) }
  claim if succeeds {
    takes_words(old @outline, @outline, upper.item(), lower.item())
  }

  claim if succeeds { takes_children(old @outline, @outline, upper, lower) }

  if @is_mirror(upper) or @is_mirror(lower) { fail JoinsMirror {} }

  (kept, merged, adopted) = (upper.item(), lower.item(), @child_count(lower))
  at = if upper == lower.parent() { @position(lower) + 1 } else { @child_count(upper) }
  _ = @outline.nesting.move(merged, 0, adopted, kept, at)
  proof places.position_is_kept((old @outline).nesting, @outline.nesting, lower)
  @type_at_end(upper)
  @set_words(kept, "{@outline.text(kept)}{@outline.text(merged)}")
  if @outline.mark(kept) == :note { @outline.set_mark(kept, @outline.mark(merged)) }
  @remove_row(lower)
}

// Only this one row has gone, and its branch is whole wherever else it appears.
spec fn loses_only_row(before: Outline, after: Outline, place: Place) -> Bool {
  row = place.position(before.nesting) else return false
  parent = place.parent().item()
  after.children(parent) == before.children(parent).without(row)
    and keeps_other_children(before.nesting, after.nesting, [parent])
    and keeps_branch(before.nesting, after.nesting, place.item())
    and keeps_words(before, after)
}

fn Editor.remove_row(edit self, place: Place) {
  claim gives_words_back(old self, @outline, [Appearance { item: place.item() }])
  claim loses_only_row(old @outline, @outline, place)

  if @is_emptied(place.item()) { @erased_row = place }
  @give_words_back(place.item())
  position = @position(place)
  @outline.nesting.remove(place.parent().item(), position, position + 1)
}

fn Editor.is_blank(self, place: Place) -> Bool {
  @outline.text(place.item()).is_empty() and @child_count(place) == 0
}

fn Editor.is_mirror(self, place: Place) -> Bool {
  Atlas(@outline.nesting).is_mirrored(place.item())
}
