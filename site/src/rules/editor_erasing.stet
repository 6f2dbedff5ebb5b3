// Someone who erases a mirror's words and then removes its row means to delete one appearance, so
// the others get those words back.
part of editor

// `words` are what an item said when a run of edits that only take characters away began. A lone
// "(" puts the run on hold, since it's typing unless it turns out to be half of `mirror_shorthand`.
pub data Erasing { words: Text, is_on_hold: Bool = false }

// Takes what's left of a row's text, after an edit that only took characters away.
pub fn Editor.erase_to(edit self, place: Place, text: Str, caret: Int) {
  claim differs_only_in(old @outline, @outline, [place.item()])
  claim @outline.contents.get(place.item())?.text == outline.one_line(text)

  item = place.item()
  @erasings[item] = Erasing { words: @words_before_erasing(item) }
  @outline.set_text(item, text)
  @cursor = :typing(place, caret)
}

// Empties a row in which `mirror_shorthand` has been typed, which doesn't count as typing.
pub fn Editor.erase_for_picker(edit self, place: Place) {
  if edit @erasings.get(place.item()) is some(erasing) { erasing.is_on_hold = false }
  @erase_to(place, "", 0)
}

fn Editor.words_before_erasing(self, item: Id) -> Text {
  match @erasings.get(item) {
    some(erasing) if not erasing.is_on_hold => erasing.words
    else => @outline.text(item)
  }
}

// Any other change to an item's words ends its erasing.
fn Editor.set_words(edit self, item: Id, text: Str) {
  @outline.set_text(item, text)
  _ = @erasings.swap_remove(item)
}

spec fn restored(content: Content, erasing: Erasing?) -> Content {
  if content.text.is_empty() and erasing is some(erased) {
    Content { text: outline.one_line(erased.words), mark: content.mark }
  } else {
    content
  }
}

// This is for an item that's losing one of its rows.
fn Editor.give_words_back(edit self, item: Id) {
  erasing = copy @erasings.get(item) else return
  if @outline.text(item).is_empty() { @set_words(item, erasing.words) }
}
