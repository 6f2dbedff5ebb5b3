// Someone who erases a mirror's words and then removes its row means to delete one appearance, so
// the others get those words back.
part of editor

// `words` are what an item said when a run of edits that only take characters away began. A lone
// "(" puts the run on hold, since it's typing unless it turns out to be half of `mirror_shorthand`.
// Meanwhile `on_hold` has the words that it was typed over.
pub data Erasing { words: Text, on_hold: Text? = none }

// A row that `mirror_shorthand` has opened the picker for, and the words that it was typed over.
pub data TypedOver { place: Place, words: Text }

// Takes what's left of a row's text, after an edit that only took characters away.
pub fn Editor.erase_to(edit self, place: Place, text: Str, caret: Int) {
  claim is_reworded(old @outline, @outline, place.item())
  claim @outline.contents.get(place.item())?.text == outline.one_line(text)

  item = place.item()

  // A keyboard that composes sends the same text again as it finishes.
  if text != @outline.text(item) {
    @erasings[item] = Erasing { words: @words_before_erasing(item) }
  }

  @outline.set_text(item, text)
  @cursor = :typing(place, caret)
}

// The words that `mirror_shorthand` goes over, if it's completed in this row now.
pub fn Editor.typed_over(self, place: Place) -> TypedOver {
  words = match @erasings.get(place.item()) {
    some(Erasing { on_hold: some(held), .. }) => held
    else => @outline.text(place.item())
  }

  TypedOver { place, words }
}

// `mirror_shorthand` doesn't count as typing. The row gets its words back as the picker opens, so
// that no way of closing it, not even a reload, can leave them out.
pub fn Editor.take_back_shorthand(edit self, row: TypedOver) {
  claim is_reworded(old @outline, @outline, row.place.item())
  claim @outline.contents.get(row.place.item())?.text == outline.one_line(row.words)

  if edit @erasings.get(row.place.item()) is some(erasing) { erasing.on_hold = none }
  @outline.set_text(row.place.item(), row.words)
  @type_at_end(row.place)
}

// A pick replaces the row that was typed over, as if its words had been erased, unless it has
// children. Nor does it if the row has been left or reworded, as by Back or another tab.
pub fn Editor.mirror_over(edit self, row: TypedOver, item: Id) {
  spec before = old @outline
  claim if fails { identical(self, old self) }
  claim if succeeds {
    loses_only_blank_row((old self).ready_for_pick(row), @outline)
  }

  // No bullet loses its words. The one that's replaced has them as before any erasing.
  claim every other, content in before.contents {
    now = @outline.contents.get(other)?.text
    content.text.is_empty()
      or now == content.text
      or (other == row.place.item()
        and before.children(other).is_empty()
        and now == outline.one_line((old self).words_before_erasing(other)))
  }

  // A row that has children stays.
  claim if succeeds and not before.children(row.place.item()).is_empty() {
    loses_only_blank_row(old self, @outline)
  }

  var next = @ready_for_pick(row)
  next.mirror_here(item)
  self = next
}

fn Editor.ready_for_pick(self, row: TypedOver) -> Editor {
  var ready = self
  if @cursor is :typing(place, _)
      and place == row.place
      and place != @zoom
      and @outline.text(place.item()) == row.words
      and @child_count(place) == 0 {
    ready.erase_to(place, "", 0)
  }

  ready
}

fn Editor.words_before_erasing(self, item: Id) -> Text {
  match @erasings.get(item) {
    some(erasing) if erasing.on_hold is none => erasing.words
    else => @outline.text(item)
  }
}

// Any other change to an item's words ends its erasing.
fn Editor.set_words(edit self, item: Id, text: Str) {
  @outline.set_text(item, text)
  _ = @erasings.swap_remove(item)
}

// Whether each of the rows that are `going` has got its words back if it was emptied, and no other
// words or checkbox have changed.
spec fn gives_words_back(before: Editor, after: Outline, going: [Appearance]) -> Bool {
  every item, content in before.outline.contents {
    after.contents.get(item)
      == if going.any(row => row.item == item) {
        restored(content, before.erasings.get(item))
      } else {
        content
      }
  }
}

spec fn restored(content: Content, erasing: Erasing?) -> Content {
  if content.text.is_empty() and erasing is some(erased) {
    Content { text: outline.one_line(erased.words), mark: content.mark }
  } else {
    content
  }
}

// Whether an item is blank from an erasing, and not just blank.
fn Editor.is_emptied(self, item: Id) -> Bool {
  @erasings.has(item) and @outline.text(item).is_empty()
}

// This is for an item that's losing one of its rows.
fn Editor.give_words_back(edit self, item: Id) {
  if @is_emptied(item) { @set_words(item, copy @erasings[item].words) }
}

fn Editor.give_all_words_back(edit self, going: [Appearance]) {
  claim identical(@outline.nesting, (old @outline).nesting)
  claim gives_words_back(old self, @outline, going)

  for at, row in going {
    invariant every item, content in (old @outline).contents {
      if going[..at].any(done => done.item == item) {
        @outline.contents.get(item) == restored(content, (old @erasings).get(item))
          and not (content.text.is_empty() and @erasings.has(item))
      } else {
        @outline.contents.get(item) == content and @erasings.get(item) == (old @erasings).get(item)
      }
    }

    @give_words_back(row.item)
  }
}
