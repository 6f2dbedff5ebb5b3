// The proofs behind the claims in copying.stet. Nothing here is built into the page.
part of copying

import ./meaning {
  Way, are_items_of, first_line, leads_alike, lines_under, listed_under, is_repeat, no_line,
  parent_line, ways_lead_alike,
}
import ./nesting { children_are_placed }

// Throughout, `items` has the item that each line was written for.
spec fn are_tagged(outline: Outline, copied: [Line], items: [Id]) -> Bool {
  items.size == copied.size
    and every number, line in copied { is_line_for(outline, items[..number], items[number], line) }
}

spec fn is_line_for(outline: Outline, earlier: [Id], item: Id, line: Line) -> Bool {
  outline.contents.get(item) == line.content and match line.tag {
    some(:repeat(label)) => label == item and earlier.has(item)
    some(:first(label)) => label == item and not earlier.has(item)
    none => not earlier.has(item) and not outline.nesting.mirrors(item)
  }
}

spec fn are_stacked(waiting: [(Id, Int)], rows: [Id], indent: Int) -> Bool {
  waiting.size == rows.size
    and every at, entry in waiting { entry.0 == rows[rows.size - 1 - at] and entry.1 == indent }
}

// The rows that are still to be written under a line.
spec fn waiting_under(copied: [Line], waiting: [(Id, Int)], parent: Int) -> [Id] {
  (item, indent) = waiting.last() else return []
  later = waiting_under(copied, waiting[..waiting.size - 1], parent)
  if parent_line(copied, indent) == parent { [item] + later } else { later }
}

spec fn due_under(outline: Outline, tops: [Id], copied: [Line], items: [Id], parent: Int) -> [Id] {
  item = items.get(parent) else return tops
  if is_repeat(copied, parent) { [] } else { outline.items_under(item) }
}

// Under each line, what's been written and what's waiting make up what's due.
spec fn is_under_way(
  outline: Outline,
  tops: [Id],
  copied: [Line],
  items: [Id],
  waiting: [(Id, Int)],
) -> Bool {
  items.size == copied.size
    and (every upper in 0..waiting.size {
      every lower in 0..upper { waiting[lower].1 <= waiting[upper].1 }
    })
    and every parent in no_line..copied.size {
      listed_under(copied, items, parent) + waiting_under(copied, waiting, parent)
        == due_under(outline, tops, copied, items, parent)
    }
}

proof fn stacked_rows_wait(
  copied: [Line],
  rest: [(Id, Int)],
  added: [(Id, Int)],
  rows: [Id],
  indent: Int,
  parent: Int,
) {
  require are_stacked(added, rows, indent)

  spec earlier = waiting_under(copied, rest, parent)
  claim waiting_under(copied, rest + added, parent)
    == if parent_line(copied, indent) == parent { rows + earlier } else { earlier }

  if rows.size > 0 {
    stacked_rows_wait(copied, rest, added[..added.size - 1], rows[1..], indent, parent)
  }
}

proof fn deeper_line_adopts_none(copied: [Line], line: Line, waiting: [(Id, Int)], parent: Int) {
  require every entry in waiting { entry.1 <= line.indent }
  claim waiting_under(copied + [line], waiting, parent) == waiting_under(copied, waiting, parent)
  claim if parent == copied.size { waiting_under(copied, waiting, parent).is_empty() }

  if waiting.size > 0 {
    deeper_line_adopts_none(copied, line, waiting[..waiting.size - 1], parent)
  }
}

proof fn walk_starts(outline: Outline, tops: [Appearance], waiting: [(Id, Int)]) {
  require are_stacked(waiting, items_of(tops), 0)
  claim is_under_way(outline, items_of(tops), [], [], waiting)

  stacked_rows_wait([], [], waiting, items_of(tops), 0, no_line)
}

proof fn walk_goes_on(
  outline: Outline,
  tops: [Id],
  copied: [Line],
  items: [Id],
  rest: [(Id, Int)],
  item: Id,
  line: Line,
  waiting: [(Id, Int)],
) {
  spec rows = due_under(outline, tops, copied + [line], items + [item], copied.size)

  require is_under_way(outline, tops, copied, items, rest + [(item, Int(line.indent))])
  require rest.is_prefix_of(waiting)
    and are_stacked(waiting[rest.size..], rows, line.indent + indent_width)

  claim is_under_way(outline, tops, copied + [line], items + [item], waiting)

  prove every at, entry in rest { entry.1 <= line.indent } by {
    prove (rest + [(item, Int(line.indent))])[at].1
      <= (rest + [(item, Int(line.indent))])[rest.size].1
  }

  (longer, more) = (copied + [line], items + [item])
  prove every parent in no_line..longer.size {
    listed_under(longer, more, parent) + waiting_under(longer, waiting, parent)
      == due_under(outline, tops, longer, more, parent)
  } by {
    deeper_line_adopts_none(copied, line, rest, parent)
    stacked_rows_wait(longer, rest, waiting[rest.size..], rows, line.indent + indent_width, parent)
  }
}

spec fn is_walked(outline: Outline, tops: [Appearance], copied: [Line], items: [Id]) -> Bool {
  are_tagged(outline, copied, items) and every parent in no_line..copied.size {
    listed_under(copied, items, parent) == due_under(outline, items_of(tops), copied, items, parent)
  }
}

proof fn walk_ends(outline: Outline, tops: [Appearance], copied: [Line], items: [Id]) {
  require is_walked(outline, tops, copied, items)
  claim every holder: Id {
    every positions: List<Int> {
      if are_rows_at(outline, tops, holder, positions) {
        is_copy_of(copied, outline, items_of(tops))
      }
    }
  } by {
    prove every later in 0..items.size {
      every earlier in 0..later {
        if items[earlier] == items[later] { outline.nesting.mirrors(items[later]) }
      }
    } by {
      repeat_is_a_mirror(outline, tops, holder, positions, copied, items, earlier, later)
    }

    tags_tie_mirrors(outline, tops, copied, items)
  }
}

spec fn parent_of(copied: [Line], number: Int) -> Int {
  require 0 <= number < copied.size

  parent_line(copied[..number], copied[number].indent)
}

// A line's position among its siblings.
spec fn position_of(copied: [Line], number: Int) -> Int {
  require 0 <= number < copied.size
  claim lines_under(copied, parent_of(copied, number)).get(result) == number

  above = copied[..copied.size - 1]
  if number == above.size {
    lines_under(above, parent_of(copied, number)).size
  } else {
    position_of(above, number)
  }
}

proof fn line_is_placed(
  outline: Outline,
  tops: [Appearance],
  holder: Id,
  positions: [Int],
  copied: [Line],
  items: [Id],
  number: Int,
) {
  require is_walked(outline, tops, copied, items)
    and are_rows_at(outline, tops, holder, positions)
    and 0 <= number < items.size

  spec parent = parent_of(copied, number)
  spec position = position_of(copied, number)
  claim outline.nesting.is_placed(items[number])
    and outline.nesting.level(items[number]) > outline.nesting.level(holder)
  claim if parent == no_line {
    positions.get(position) is some(at) and outline.nesting.is_placed_at(items[number], holder, at)
  } else {
    outline.nesting.is_placed_at(items[number], items[parent], position)
      and items[parent] != holder
      and not items[..parent].has(items[parent])
  }

  decreases number

  prove listed_under(copied, items, parent).get(position) == items[number]
  if parent != no_line {
    line_is_placed(outline, tops, holder, positions, copied, items, parent)
  }

  children_are_placed(outline.nesting, items.get(parent) else holder)
}

// No row is written twice, so an item that's written twice has two rows.
proof fn repeat_is_a_mirror(
  outline: Outline,
  tops: [Appearance],
  holder: Id,
  positions: [Int],
  copied: [Line],
  items: [Id],
  earlier: Int,
  later: Int,
) {
  require is_walked(outline, tops, copied, items) and are_rows_at(outline, tops, holder, positions)
  require 0 <= earlier < later < items.size and items[earlier] == items[later]
  claim outline.nesting.mirrors(items[later])

  line_is_placed(outline, tops, holder, positions, copied, items, earlier)
  line_is_placed(outline, tops, holder, positions, copied, items, later)
}

proof fn tags_tie_mirrors(outline: Outline, tops: [Appearance], copied: [Line], items: [Id]) {
  require is_walked(outline, tops, copied, items)
  require every later in 0..items.size {
    every earlier in 0..later {
      if items[earlier] == items[later] { outline.nesting.mirrors(items[later]) }
    }
  }

  claim is_copy_of(copied, outline, items_of(tops))

  prove every number in 0..copied.size { not is_repeat(copied, parent_of(copied, number)) } by {
    prove position_of(copied, number) < listed_under(copied, items, parent_of(copied, number)).size
  }

  // An item's label is written out on the first of its lines.
  prove every number, item in items {
    if copied[number].tag is not none { first_line(copied, item) == items.find(item) }
  } by {
    first = items.find(item) else number
    prove copied[first].tag == some(:first(item))
  }

  ways_lead_alike(items, copied, outline, items_of(tops))
}
