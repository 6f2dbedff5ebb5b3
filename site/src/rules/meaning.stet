// What indented lines stand for. Copying and pasting are both proved against this, and nothing here
// is built into the page.
part meaning_proofs

import ./lines { Line }
import ./nesting { Id }
import ./outline { Outline, is_one_line }

// A way down through some branches, by each row's position among its siblings.
pub spec type Way = top(position: Int) | under(parent: Way, position: Int)

pub spec fn item_at(outline: Outline, tops: [Id], way: Way) -> Id? {
  match way {
    :top(position) => tops.get(position)
    :under(parent, position) => match item_at(outline, tops, parent) {
      some(item) => outline.items_under(item).get(position)
      none => none
    }
  }
}

// Whatever is copied pastes back with its mirrors intact, in the same outline or any other.
pub proof fn pastes_back(
  source: Outline,
  copied: List<Id>,
  lines: [Line],
  before: Outline,
  after: Outline,
  pasted: [Id],
) {
  require copied.size <= 1 << 48  // No list that code can hold is longer.
  require is_copy_of(lines, source, copied) and is_paste_of(lines, before, after, pasted)

  // It has the same rows, in the same order and nesting, with the same words and checkboxes.
  claim every way: Way {
    match (item_at(source, copied, way), item_at(after, pasted, way)) {
      (some(was), some(now)) => after.contents.get(now) == source.contents.get(was)
      (none, none) => true
      else => false
    }
  }

  // Two rows that were one bullet are still one. Two that are now one new bullet were one before.
  claim every one: Way {
    every other: Way {
      were_one = item_at(source, copied, one) == item_at(source, copied, other)
      are_one = item_at(after, pasted, one) == item_at(after, pasted, other)
      is_new = item_at(after, pasted, one) is some(item) and not before.contents.has(item)
      if were_one { are_one } else { not (are_one and is_new) }
    }
  }

  // While the copied branches are as they were, each mirror in them joins its other places again.
  claim if identical(before.contents, source.contents)
      and every way: Way { item_at(before, copied, way) == item_at(source, copied, way) } {
    every way: Way {
      if item_at(source, copied, way) is some(item) and source.nesting.mirrors(item) {
        item_at(after, pasted, way) == item
      }
    }
  }
}

// The number of the line that a way leads to. A repeat leads on to where its branch is written out.
pub spec fn line_at(lines: [Line], way: Way) -> Int? {
  match way {
    :top(position) => child_line(lines, no_line, position)
    :under(parent, position) => match line_at(lines, parent) {
      some(number) => child_line(lines, number, position)
      none => none
    }
  }
}

// Whether these branches have the rows that the lines do, with their words and checkboxes.
pub spec fn reads_as(outline: Outline, tops: [Id], lines: [Line]) -> Bool {
  every way: Way {
    match (item_at(outline, tops, way), line_at(lines, way)) {
      (some(item), some(number)) =>
        lines.get(number) is some(line) and outline.contents.get(item) == line.content
      (none, none) => true
      else => false
    }
  }
}

// Whether ways that meet in the text also meet in the branches.
pub spec fn has_mirrors_of(outline: Outline, tops: [Id], lines: [Line]) -> Bool {
  every one: Way {
    every other: Way {
      if line_at(lines, one) == line_at(lines, other) {
        item_at(outline, tops, one) == item_at(outline, tops, other)
      }
    }
  }
}

pub spec fn label_at(lines: [Line], way: Way) -> Id? {
  number = line_at(lines, way) else return none
  if lines.get(number) is some(line) and line.tag is some(:first(label)) { label } else { none }
}

// Whether each labeled line's row is the very item that the label names.
pub spec fn has_labeled_items(outline: Outline, tops: [Id], lines: [Line]) -> Bool {
  every way: Way {
    if label_at(lines, way) is some(label) { item_at(outline, tops, way) == label }
  }
}

// What copying claims. The lines say what the branches do, each mirror has its id for a label, and
// two ways meet in the text just when they meet in the branches.
pub spec fn is_copy_of(lines: [Line], outline: Outline, tops: [Id]) -> Bool {
  is_tidy(lines)
    and reads_as(outline, tops, lines)
    and has_mirrors_of(outline, tops, lines)
    and has_labeled_items(outline, tops, lines)
    and (every way: Way {
      if item_at(outline, tops, way) is some(item) and outline.nesting.mirrors(item) {
        label_at(lines, way) == item
      }
    })
    and every one: Way {
      every other: Way {
        if item_at(outline, tops, one) == item_at(outline, tops, other) {
          line_at(lines, one) == line_at(lines, other)
        }
      }
    }
}

// What pasting claims of the rows that it adds. They say what the lines do, with the same mirrors
// and no new ones. Labeled branches join the originals, if what was copied is still there.
pub spec fn is_paste_of(lines: [Line], before: Outline, after: Outline, tops: [Id]) -> Bool {
  reads_as(after, tops, lines)
    and has_mirrors_of(after, tops, lines)
    and adds_no_mirror(lines, before, after, tops)
    and every originals: List<Id> { rejoins(lines, before, originals, after, tops) }
}

spec fn adds_no_mirror(lines: [Line], before: Outline, after: Outline, tops: [Id]) -> Bool {
  every one: Way {
    every other: Way {
      if item_at(after, tops, one) == item_at(after, tops, other)
          and line_at(lines, one) != line_at(lines, other) {
        item_at(after, tops, one) is some(item) and before.contents.has(item)
      }
    }
  }
}

spec fn rejoins(
  lines: [Line],
  before: Outline,
  originals: [Id],
  after: Outline,
  tops: [Id],
) -> Bool {
  if reads_as(before, originals, lines) and has_labeled_items(before, originals, lines) {
    has_labeled_items(after, tops, lines)
  }
}

// What pasting claims of rows that were cut. Each of the `standing` branches is itself, at any
// depth. The rows around those say what the lines do, with the same mirrors and no new ones.
pub spec fn is_move_of(
  lines: [Line],
  standing: Set<Id>,
  before: Outline,
  after: Outline,
  tops: [Id],
) -> Bool {
  if every item in standing { before.contents.has(item) } {
    has_moved_rows(lines, standing, after, tops)
      and has_moved_mirrors(lines, standing, before, after, tops)
  }
}

pub spec fn has_moved_rows(lines: [Line], standing: Set<Id>, after: Outline, tops: [Id]) -> Bool {
  every way: Way {
    if is_outside(lines, standing, way) {
      match (item_at(after, tops, way), line_at(lines, way)) {
        (some(item), some(number)) => if label_at(lines, way) is some(label)
            and standing.has(label) {
          item == label
        } else {
          lines.get(number) is some(line) and after.contents.get(item) == line.content
        }
        (none, none) => true
        else => false
      }
    }
  }
}

spec fn has_moved_mirrors(
  lines: [Line],
  standing: Set<Id>,
  before: Outline,
  after: Outline,
  tops: [Id],
) -> Bool {
  every one: Way {
    every other: Way {
      if is_outside(lines, standing, one) and is_outside(lines, standing, other) {
        are_one = item_at(after, tops, one) == item_at(after, tops, other)
        is_new = item_at(after, tops, one) is some(item) and not before.contents.has(item)
        if line_at(lines, one) == line_at(lines, other) {
          are_one
        } else {
          not (are_one and is_new)
        }
      }
    }
  }
}

// Whether a way goes inside none of the `standing` branches, though it may end at one.
pub spec fn is_outside(lines: [Line], standing: Set<Id>, way: Way) -> Bool {
  claim if standing.is_empty() { result }

  :under(parent, _) = way else return true
  is_outside(lines, standing, parent)
    and not (label_at(lines, parent) is some(label) and standing.has(label))
}

// Lines as copying writes them. A label is written out once, above its repeats, and nothing is
// indented under those.
pub spec fn is_tidy(lines: [Line]) -> Bool {
  every number, line in lines {
    is_one_line(line.content.text)
      and not is_repeat(lines, parent_line(lines[..number], line.indent))
      and match line.tag {
        some(:first(label)) => first_line(lines, label) == number
        some(:repeat(label)) => first_line(lines, label) is some(first) and first < number
        none => true
      }
  }
}

pub spec fn is_repeat(lines: [Line], number: Int) -> Bool {
  lines.get(number) is some(line) and line.tag is some(:repeat(_))
}

pub spec fn first_line(lines: [Line], label: Id) -> Int? {
  lines.find_where(line => line.tag == some(:first(label)))
}

// The line at which this one's branch is written out.
pub spec fn written_at(lines: [Line], number: Int) -> Int {
  if lines.get(number) is some(line) and line.tag is some(:repeat(label)) {
    first_line(lines, label) else number
  } else {
    number
  }
}

// What the lines at the top have for a parent.
pub const no_line = -1

// The parent of a line that comes after these: the last of them that's indented less.
pub spec fn parent_line(above: [Line], indent: Int) -> Int {
  claim no_line <= result < above.size

  last = above.last() else return no_line
  if last.indent < indent { above.size - 1 } else { parent_line(above[..above.size - 1], indent) }
}

pub spec fn lines_under(lines: [Line], parent: Int) -> [Int] {
  claim every number in result {
    0 <= number < lines.size
      and parent < number
      and parent_line(lines[..number], lines[number].indent) == parent
  }

  last = lines.last() else return []
  above = lines[..lines.size - 1]
  if parent_line(above, last.indent) == parent {
    lines_under(above, parent) + [above.size]
  } else {
    lines_under(above, parent)
  }
}

spec fn child_line(lines: [Line], parent: Int, position: Int) -> Int? {
  number = lines_under(lines, parent).get(position) else return none
  written_at(lines, number)
}
