// The terms in which a draft is proved to stand for its lines. Nothing here is built into the page.
part of pasting

import ./meaning { are_items_of, is_repeat, listed_under, no_line, parent_line, written_at }
import ./nesting { items_of }

// Throughout, `items` has the draft's item for each line.
spec fn is_draft_of(draft: Draft, all_lines: [Line], items: [Id]) -> Bool {
  are_items_of(items, all_lines, draft.outline, draft.outline.items_under(root))
    and has_created(draft, all_lines, items, all_lines.size)
}

spec fn label_of(line: Line) -> Id? {
  if line.tag is some(:first(label)) { label } else { none }
}

// Each of the first `count` lines has an item of its own, unless it's a repeat.
spec fn have_own_items(all_lines: [Line], items: [Id], count: Int) -> Bool {
  count <= items.size and every later in 0..count {
    is_repeat(all_lines, later)
      or (items[later] != root and every earlier in 0..later {
        is_repeat(all_lines, earlier) or items[earlier] != items[later]
      })
  }
}

spec fn has_created(draft: Draft, all_lines: [Line], items: [Id], count: Int) -> Bool {
  items.size == all_lines.size
    and have_own_items(all_lines, items, count)
    and draft.named_only.is_empty()
    and draft.outline.contents.has(root)
    and (every item, _ in draft.labels { draft.outline.contents.has(item) })
    and every number in 0..count {
      if not is_repeat(all_lines, number) {
        draft.outline.contents.get(items[number]) == all_lines[number].content
          and draft.labels.get(items[number]) == label_of(all_lines[number])
      }
    }
}

spec fn are_tied(all_lines: [Line], items: [Id], labeled: Map<Id, Id>, count: Int) -> Bool {
  count <= all_lines.size and every number in 0..count {
    items.get(written_at(all_lines, number)) == items.get(number)
      and if label_of(all_lines[number]) is some(label) { labeled.get(label) == items.get(number) }
  }
}

spec fn are_numbered(all_lines: [Line], items: [Id]) -> Bool {
  is_tidy(all_lines)
    and items.size == all_lines.size
    and have_own_items(all_lines, items, items.size)
    and every number, item in items { items.get(written_at(all_lines, number)) == item }
}

spec fn rows_in(children: Map<Id, List<Appearance>>, parent: Id) -> [Appearance] {
  children.get(parent) else []
}

spec fn are_listed(
  children: Map<Id, List<Appearance>>,
  all_lines: [Line],
  items: [Id],
  count: Int,
) -> Bool {
  require 0 <= count <= all_lines.size and items.size == all_lines.size

  every parent in no_line..all_lines.size {
    is_repeat(all_lines, parent)
      or items_of(rows_in(children, items.get(parent) else root))
        == listed_under(all_lines[..count], items[..count], parent)
  }
}

spec fn parent_item(earlier: [Line], items: [Id], indent: Int) -> Id {
  items.get(parent_line(earlier, indent)) else root
}

spec fn parent_in(above: [(Int, Id)], indent: Int) -> Id {
  (last_indent, item) = above.last() else return root
  if last_indent < indent { item } else { parent_in(above[..above.size - 1], indent) }
}
