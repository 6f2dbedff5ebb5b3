// Typing, and the keys that split and join rows.
part of editor

import ./atlas { Atlas }

// Joining two rows would take one of them out of its other places, or add words to them.
pub data JoinsMirror {}

const checkbox_shorthands: List<(Text, Mark)> = [("[] ", :open), ("[ ] ", :open), ("[x] ", :done)]

// Typing this in a blank row asks for a branch to mirror there.
pub const mirror_shorthand = "(("

// Takes the text of a row that has been typed in. "[] " at the start of a note makes it a to-do.
pub fn Editor.write(edit self, place: Place, text: Str, caret: Int) {
  item = place.item()
  words = @words_before_erasing(item)
  @set_words(item, text)
  if text == "(" { @erasings[item] = Erasing { words, is_on_hold: true } }
  @cursor = :typing(place, caret)
  if @outline.mark(item) != :note { return }

  for (shorthand, mark) in checkbox_shorthands {
    if caret == shorthand.size and text.strip_prefix(shorthand) is some(rest) {
      @set_words(item, rest)
      @outline.set_mark(item, mark)
      @cursor = :typing(place, 0)
    }
  }
}

// What Enter does, when the text from `start` up to `end` is selected.
pub fn Editor.split(edit self, place: Place, start: Int, end: Int) {
  if place == @zoom { return @start_row(place, 0, "") }

  item = place.item()
  text: Text = @outline.text(item)
  if end == 0 and not text.is_empty() {
    @start_row(place.parent(), @position(place), "")
    @cursor = :typing(place, 0)
    return
  }

  // A mirror's words are never split, since its other places would lose their second half.
  tail = if @is_mirror(place) { "" } else { text[end..] }
  if not @is_mirror(place) { @set_words(item, text[..start]) }
  if @fold(place) == :unfolded {
    @start_row(place, 0, tail)
  } else {
    @start_row(place.parent(), @position(place) + 1, tail)
  }
}

pub fn Editor.add_last_row(edit self) { @start_row(@zoom, @child_count(@zoom), "") }

// A row that's added next to a to-do is a to-do as well.
fn Editor.start_row(edit self, parent: Place, at: Int, text: Str) {
  neighbor = @outline.children(parent.item()).get(max(at - 1, 0))?.item
  mark: Mark = if neighbor is some(item) and @outline.mark(item) != :note { :open } else { :note }
  _ = @outline.add(parent.item(), at, Content { text, mark })
  @cursor = :typing(@child(parent, at), 0)
}

// What Backspace does at the start of a row. A to-do loses its checkbox first.
pub fn Editor.erase_backward(edit self, place: Place) {
  if @outline.mark(place.item()) != :note and not @is_mirror(place) {
    @outline.set_mark(place.item(), :note)
    @cursor = :typing(place, 0)
  } else if @row_above(place) is some(above) {
    @join(above, place)
  } else if place != @zoom and @is_blank(place) {
    @remove_row(place)
    @cursor = if @row_below(@zoom) is some(first) { :typing(first, 0) } else { :nowhere }
  }
}

// What Backspace and Delete do in a mirror that has no words, even if it has children.
pub fn Editor.erase_emptied_mirror(edit self, place: Place) {
  above = @row_above(place)
  @delete(@run_between(place, place))
  if above is some(row) { @type_at_end(row) }
}

// What Delete does at the end of a row.
pub fn Editor.erase_forward(edit self, place: Place) {
  if @row_below(place) is some(below) { @join(place, below) }
}

fn Editor.join(edit self, upper: Place, lower: Place) {
  position = @position(lower)
  if @is_blank(lower) {
    @remove_row(lower)
    @type_at_end(upper)
  } else if @is_blank(upper) and upper.parent() == lower.parent() {
    @remove_row(upper)
    @cursor = :typing(@child(lower.parent(), position - 1), 0)
  } else {
    @merge(upper, lower)
  }
}

// The upper row takes the lower one's words and children, and its checkbox if it has none.
fn Editor.merge(edit self, upper: Place, lower: Place) {
  if @is_mirror(upper) or @is_mirror(lower) { fail JoinsMirror {} }

  (kept, merged, adopted) = (upper.item(), lower.item(), @child_count(lower))
  at = if upper == lower.parent() { 1 } else { @child_count(upper) }
  _ = @outline.nesting.move(merged, 0, adopted, kept, at)
  @type_at_end(upper)
  @set_words(kept, "{@outline.text(kept)}{@outline.text(merged)}")
  if @outline.mark(kept) == :note { @outline.set_mark(kept, @outline.mark(merged)) }
  @remove_row(lower)
}

fn Editor.remove_row(edit self, place: Place) {
  claim every item, content in (old @outline).contents {
    @outline.contents.get(item)
      == if item == place.item() { restored(content, (old @erasings).get(item)) } else { content }
  }

  // Only that one row goes, and its branch is whole wherever else it appears.
  spec parent = place.parent().item()
  claim place.position((old @outline).nesting) is some(row)
    and @outline.children(parent) == (old @outline).children(parent).without(row)
  claim every other: Id {
    other == parent or @outline.children(other) == (old @outline).children(other)
  }

  claim keeps_branch((old @outline).nesting, @outline.nesting, place.item())

  @give_words_back(place.item())
  position = @position(place)
  @outline.nesting.remove(place.parent().item(), position, position + 1)
}

fn Editor.is_blank(self, place: Place) -> Bool {
  @outline.text(place.item()).is_empty() and @child_count(place) == 0
}

fn Editor.is_mirror(self, place: Place) -> Bool {
  Atlas(@outline.nesting).is_mirrored(place.item())
}
