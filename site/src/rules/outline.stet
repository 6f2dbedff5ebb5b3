// An outline keeps what each item says apart from where it appears. There's one copy of an item's
// words however often it's mirrored, so its appearances can't disagree.
import ./nesting { Appearance, Id, Nesting, items_of, root }

// A note is just words. The other two are to-dos.
pub type Mark = note | open | done

pub data Content { text: Text = "", mark: Mark = :note }

pub type Outline {
  pub nesting: Nesting,
  pub readonly contents: Map<Id, Content>,
  pub readonly next_id: Id,
}
  claim every item, _ in @contents { item < @next_id }
  claim every _, content in @contents { is_one_line(content.text) }

pub fn Outline.new() -> Outline {
  var contents = Map<Id, Content>()
  contents[root] = Content {}
  Outline { nesting: Nesting(), contents, next_id: root + 1 }
}

// An outline with these items, none of which appears anywhere yet.
pub fn Outline.with_contents(contents: Map<Id, Content>, next_id: Id) -> Outline? {
  if not contents.has(root) or contents.any((item, _) => item >= next_id) { return none }
  var outline = Outline { nesting: Nesting(), contents: Map(), next_id }
  for item, content in contents {
    outline.contents[item] = Content { text: one_line(content.text), mark: content.mark }
  }

  outline
}

pub fn Outline.same_as(self, other: Outline) -> Bool {
  @contents == other.contents and @nesting.same_as(other.nesting)
}

pub fn Outline.children(self, parent: Id) -> [Appearance] { @nesting.children(parent) }

pub spec fn Outline.items_under(self, parent: Id) -> [Id] { items_of(@children(parent)) }

// Whether an item has neither words nor children.
pub spec fn Outline.is_bare(self, item: Id) -> Bool {
  @contents.get(item)?.text == "" and @children(item).is_empty()
}

// Whether the two differ only in their folds, and in the children of these parents.
pub spec fn differs_only_under(before: Outline, after: Outline, parents: [Id]) -> Bool {
  identical(after.contents, before.contents) and every other: Id {
    parents.has(other) or after.items_under(other) == before.items_under(other)
  }
}

// Whether every item still has its checkbox, and its words if it had any.
pub spec fn keeps_words(before: Outline, after: Outline) -> Bool {
  every item, content in before.contents {
    after.contents.get(item) is some(now)
      and now.mark == content.mark
      and (content.text.is_empty() or now.text == content.text)
  }
}

// Whether only these items' words or checkboxes differ. Every row is still the item that it was,
// so the change shows in all of their places.
pub spec fn differs_only_in(before: Outline, after: Outline, items: [Id]) -> Bool {
  identical(after.nesting, before.nesting) and every other: Id {
    items.has(other) or after.contents.get(other) == before.contents.get(other)
  }
}

// Whether nothing differs but this item's words.
pub spec fn is_reworded(before: Outline, after: Outline, item: Id) -> Bool {
  differs_only_in(before, after, [item])
    and after.contents.get(item)?.mark == before.contents.get(item)?.mark
}

pub fn Outline.text(self, item: Id) -> Str { @contents[item].text }

pub fn Outline.mark(self, item: Id) -> Mark { @contents[item].mark }

// Makes an item that doesn't appear anywhere yet.
pub fn Outline.create(edit self, content: Content) -> Id {
  require @children(@next_id).is_empty()
  claim not (old @contents).has(result)
  claim every item, kept in old @contents { @contents.get(item) == kept }

  item = @next_id
  @next_id += 1
  @contents[item] = Content { text: one_line(content.text), mark: content.mark }
  item
}

// Keeps new items from getting any id that the other outline has given out.
pub fn Outline.skip_ids_of(edit self, other: Outline) { @next_id = max(@next_id, other.next_id) }

// Makes an item, and puts it under `parent`, before child number `at`.
pub fn Outline.add(edit self, parent: Id, at: Int, content: Content) -> Id {
  item = @create(content)
  @nesting.insert(parent, at, [Appearance { item }]) catch _ { panic("a new item holds nothing") }
  item
}

pub fn Outline.set_text(edit self, item: Id, text: Str) { @contents[item].text = one_line(text) }

pub fn Outline.set_mark(edit self, item: Id, mark: Mark) { @contents[item].mark = mark }

// An item has to fit on one line when it's copied out as text.
pub fn one_line(text: Str) -> Text {
  claim is_one_line(result) and if is_one_line(text) { result == text }

  text.replace("\r", " ").replace("\n", " ")
}

pub spec fn is_one_line(text: [u8]) -> Bool { not text.has('\r') and not text.has('\n') }
