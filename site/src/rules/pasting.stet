// Reads indented text into an outline. The text first becomes a draft, which is a small outline of
// its own, and then the draft's items are brought across.
part drafting_proofs, pasting_proofs

import ./lines { Line }
import ./losses { Losses }
import ./meaning { is_move_of, is_paste_of, is_tidy }
import ./nesting { Appearance, Id, root }
import ./outline { Outline }

type Draft {
  outline: Outline = Outline(),
  line_items: List<Id> = [],

  // The number in each tagged item's tag, which was its id when it was copied.
  labels: Map<Id, Id> = Map(),

  // The items that the text only names, and never writes out.
  named_only: Set<Id> = Set(),

  // The labels that mean the outline's own branches, whatever the text says of them.
  standing: Set<Id> = Set(),
}

// `count` is how many children the parent gained.
pub data Pasted { count: Int, losses: Losses }

// Adds the text's bullets under `parent`, before child number `at`. A line that's tagged as one of
// the `standing` items becomes that branch, as it now stands. It fails, and changes nothing, if a
// branch would be inside itself.
pub fn paste(
  edit outline: Outline,
  parent: Id,
  at: Int,
  text: Str,
  standing: Set<Id> = Set(),
) -> Pasted {
  claim if fails { identical(outline, old outline) }

  // A paste overwrites nothing. Of the items that were there, only the parent changes, by gaining
  // rows.
  claim every item, content in (old outline).contents {
    outline.contents.get(item) == content
      and (item == parent or outline.children(item) == (old outline).children(item))
  }

  claim if succeeds and (old outline).contents.has(parent) {
    rows = outline.children(parent)
    0 <= at <= at + result.count <= rows.size
      and rows[..at] + rows[at + result.count..] == (old outline).children(parent)
  }

  // If the text was copied from an outline, the rows that are gained stand for it.
  claim if succeeds and (old outline).contents.has(parent) and is_tidy(lines.read_all(text)) {
    (copied, gained) = (lines.read_all(text), outline.items_under(parent)[at..at + result.count])
    is_move_of(copied, standing, old outline, outline, gained)
      and if standing.is_empty() { is_paste_of(copied, old outline, outline, gained) }
  }

  all_lines = lines.read_all(text)
  draft = Draft { ..read_draft(all_lines), standing }
  var grown = outline
  (tops, counterparts) = bring_across(edit grown, draft)
  spec unplaced = grown
  grown.nesting.insert(parent, at, tops)
  prove if is_tidy(all_lines) {
    is_move_of(all_lines, standing, outline, grown, items_of(tops))
      and if standing.is_empty() { is_paste_of(all_lines, outline, grown, items_of(tops)) }
  } by {
    done = Paste {
      lines: all_lines,
      draft,
      items: draft.line_items,
      before: outline,
      after: unplaced,
      counterparts,
      tops: items_of(tops),
    }

    if done.is_sound() { sound_paste_is_move(done) }
    if standing.is_empty() { sound_paste_is_paste(done) }
    placing_changes_no_way(unplaced, grown, parent, tops)
  }

  outline = grown
  bullets = draft.arrivals(counterparts, outline.nesting.items_in(tops))
  Pasted { count: tops.size, losses: Losses.of(text, bullets, standing, outline) }
}

pub fn outline_of(text: Str) -> Outline {
  var outline = Outline()
  _ = paste(edit outline, root, 0, text)
  outline
}

// Whether a text is meant as rows, and not as words to go in one.
pub fn has_rows(text: Str) -> Bool {
  // One line that has no bullet is only words, whatever they look like.
  claim if result { text.has('\n') or text.trim_start().starts_with("- ") }

  if text.trim().has('\n') { return true }
  text.trim_start().starts_with("- ") and (text.has('\n') or lines.read(text).tag is not none)
}

fn read_draft(all_lines: [Line]) -> Draft {
  claim if succeeds and is_tidy(all_lines) { is_draft_of(result, all_lines, result.line_items) }

  var draft = Draft {}
  items = draft.create_items(all_lines)
  children = children_by_indent(all_lines, items)
  for parent, list in children {
    invariant every each: Id {
      draft.outline.children(each) == if _rest.has(each) { [] } else { rows_in(children, each) }
    }

    draft.outline.nesting.insert(parent, 0, list)
  }

  draft.line_items = items
  draft
}

fn children_by_indent(all_lines: [Line], items: [Id]) -> Map<Id, List<Appearance>> {
  claim if are_numbered(all_lines, items) { are_listed(result, all_lines, items, all_lines.size) }

  var children = Map<Id, List<Appearance>>(), above = List<(Int, Id)>()
  for number, line in all_lines {
    invariant if are_numbered(all_lines, items) { are_listed(children, all_lines, items, number) }
    invariant every indent: Size {
      parent_in(above, indent) == parent_item(all_lines[..number], items, indent)
    }

    while above.last() is some((indent, _)) and indent >= line.indent {
      invariant every less in 0..=line.indent {
        parent_in(above, less) == parent_item(all_lines[..number], items, less)
      }

      _ = above.pop()
    }

    parent = above.last()?.1 else root
    prove parent == parent_item(all_lines[..number], items, line.indent)

    // Repeats arrive folded, so that the outline looks like the text.
    appearance = Appearance { item: items[number], is_folded: line.tag is some(:repeat(_)) }
    children.get_or_insert(parent, []).push(appearance)
    above.push((line.indent, items[number]))
  }

  children
}

// Returns the item that each line stands for. A repeat means the nearest branch above it that has
// its label, or else the first one below.
fn Draft.create_items(edit self, all_lines: [Line]) -> List<Id> {
  proved require @labels.is_empty() and @named_only.is_empty() and @outline.contents.has(root)
  claim identical(@outline.nesting, (old @outline).nesting)
  claim if is_tidy(all_lines) {
    has_created(self, all_lines, result, all_lines.size) and are_numbered(all_lines, result)
  }

  var items = List.filled(all_lines.size, root), labeled = Map<Id, Id>()
  for number, line in all_lines {
    invariant identical(@outline.nesting, (old @outline).nesting)
    invariant if is_tidy(all_lines) { has_created(self, all_lines, items, number) }

    if line.tag is some(:repeat(_)) { continue }
    items[number] = @outline.create(line.content)
    if line.tag is some(:first(label)) {
      @labels[items[number]] = label
      _ = labeled.get_or_insert(label, items[number])
    }
  }

  for number, line in all_lines {
    invariant identical(@outline.nesting, (old @outline).nesting)
    invariant if is_tidy(all_lines) {
      has_created(self, all_lines, items, all_lines.size)
        and are_tied(all_lines, items, labeled, number)
    }

    match line.tag {
      some(:first(label)) => labeled[label] = items[number]
      some(:repeat(label)) => {
        if not labeled.has(label) { labeled[label] = @create_named_only(line, label) }
        items[number] = labeled[label]
      }
      none => {}
    }
  }

  items
}

fn Draft.create_named_only(edit self, line: Line, label: Id) -> Id {
  item = @outline.create(line.content)
  @labels[item] = label
  @named_only.add(item)
  item
}

// Gives each of the draft's items a counterpart in the outline, and returns the top rows and those.
fn bring_across(edit outline: Outline, draft: Draft) -> (List<Appearance>, Map<Id, Id>) {
  claim only_adds(old outline, outline)
  claim if succeeds {
    is_brought(draft, old outline, outline, result.1, items_of(result.0))
  }

  var counterparts = draft.rejoined(outline), created = List<Id>()
  var waiting = draft.outline.children(root).reversed()
  while waiting.pop() is some(next) {
    invariant only_adds(old outline, outline) and identical(outline.nesting, (old outline).nesting)
    invariant are_counterparts(draft, old outline, outline, counterparts)
    invariant every item: Id {
      created.count_of(item) == Int(is_new(old outline, counterparts, item))
    }

    invariant every _, theirs in counterparts {
      (old outline).contents.has(theirs) or outline.children(theirs).is_empty()
    }

    invariant every parent: Id {
      if parent == root or created.has(parent) {
        every child in draft.outline.children(parent) {
          counterparts.has(child.item) or waiting.has(child)
        }
      }
    }

    if counterparts.has(next.item) { continue }
    counterparts[next.item] = outline.create(draft.outline.contents[next.item])
    created.push(next.item)
    waiting.append(draft.outline.children(next.item).reversed())
  }

  spec unnested = outline
  for at, item in created {
    invariant only_adds(old outline, outline) and identical(outline.contents, unnested.contents)
    invariant every number, each in created {
      counterparts.get(each) is some(new)
        and if number < at {
          are_rows_for(draft, counterparts, each, outline.items_under(new))
        } else {
          outline.children(new).is_empty()
        }
    }

    outline.nesting.insert(counterparts[item], 0, draft.children_as(item, counterparts))
  }

  (draft.children_as(root, counterparts), counterparts)
}

// The bullet that each tagged line became. One in a standing branch may not be there any more.
fn Draft.arrivals(self, counterparts: Map<Id, Id>, pasted: Set<Id>) -> List<Id?> {
  @line_items.map(item => {
    bullet = try counterparts.get(item)
    if pasted.has(bullet) { bullet } else { none }
  })
}

// The labeled items that join the outline's own.
fn Draft.rejoined(self, outline: Outline) -> Map<Id, Id> {
  claim every item, label in result { @agrees(item, outline, label) }
  claim every item, label in @labels {
    if @agrees(item, outline, label) { result.get(item) == label }
  }

  var found = Map<Id, Id>()
  for item, label in @labels {
    if @reads_the_same(item, outline, label) { found[item] = label }
  }

  found
}

fn Draft.is_standing(self, item: Id) -> Bool {
  @labels.get(item) is some(label) and @standing.has(label)
}

fn Draft.children_as(self, parent: Id, counterparts: Map<Id, Id>) -> List<Appearance> {
  claim are_rows_for(self, counterparts, parent, items_of(result))

  @outline.children(parent).map(child => Appearance { ..child, item: counterparts[child.item] })
}

// A tagged branch joins the one that it was copied from only if the two still agree throughout.
// Otherwise one version would have to be thrown away, or the label is from another outline. A
// standing branch agrees with its own label, whatever either has in it.
fn Draft.reads_the_same(self, top: Id, outline: Outline, original: Id) -> Bool {
  claim result == @agrees(top, outline, original)

  if not outline.contents.has(original) { return false }

  var compared = Set<(Id, Id)>(), waiting: List<(Id, Id)> = [(top, original)]
  while waiting.pop() is some((ours, theirs)) {
    invariant compared.has((top, original)) or waiting.has((top, original))
    invariant every pair in compared { @is_compared(pair, outline, compared, waiting) }
    invariant if @agrees(top, outline, original) {
      every pair in waiting { @agrees(pair.0, outline, pair.1) }
    }

    if not compared.add((ours, theirs)) { continue }
    if @labels.get(ours) is some(label) and label != theirs { return false }
    if @is_standing(ours) and outline.contents.has(theirs) { continue }
    if @outline.contents[ours] != outline.contents[theirs] { return false }

    (our_children, their_children) = (@outline.children(ours), outline.children(theirs))
    if @named_only.has(ours) and our_children.is_empty() { continue }
    if our_children.size != their_children.size { return false }
    spec earlier = waiting
    for position, child in our_children {
      invariant waiting.size == earlier.size + position and earlier.is_prefix_of(waiting)
      invariant every done in 0..position {
        waiting.has((our_children[done].item, their_children[done].item))
      }

      invariant if @agrees(top, outline, original) {
        every pair in waiting { @agrees(pair.0, outline, pair.1) }
      }

      waiting.push((child.item, their_children[position].item))
    }
  }

  proof compared_pairs_agree(self, outline, compared, top, original)
  true
}
