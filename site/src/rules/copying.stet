// Writes branches out as indented text.
part copying_proofs

import ./atlas { Atlas }
import ./lines { Line, Tag }
import ./meaning { is_copy_of }
import ./nesting { Appearance, Id, items_of, root }
import ./outline { Outline, is_one_line }

const indent_width = 2

pub fn text_of(outline: Outline, tops: [Appearance]) -> Text {
  claim if are_rows_of(outline, tops) {
    is_copy_of(lines.read_all(result), outline, items_of(tops))
  }

  lines.write_all(lines_of(outline, tops))
}

// Whether these are siblings in the outline, in order, as a selection is. It may skip some.
pub spec fn are_rows_of(outline: Outline, tops: [Appearance]) -> Bool {
  any parent: Id {
    any positions: List<Int> { are_rows_at(outline, tops, parent, positions) }
  }
}

spec fn are_rows_at(outline: Outline, tops: [Appearance], parent: Id, positions: [Int]) -> Bool {
  outline.nesting.is_placed(parent)
    and positions.size == tops.size
    and every at, position in positions {
      outline.children(parent).get(position) == tops[at]
        and every earlier in 0..at { positions[earlier] < position }
    }
}

// An item is tagged even if its other appearances are outside these branches, so that it can join
// them again when it's pasted.
fn lines_of(outline: Outline, tops: [Appearance]) -> List<Line> {
  claim every line in result { is_one_line(line.content.text) }
  claim if are_rows_of(outline, tops) { is_copy_of(result, outline, items_of(tops)) }

  atlas = Atlas(outline.nesting)
  var copied = List<Line>()
  var written = Set<Id>()
  var waiting = stacked(tops, 0)
  spec var items = List<Id>()
  proof walk_starts(outline, tops, waiting)
  while waiting.pop() is some((item, indent)) {
    invariant every each: Id { written.has(each) == items.has(each) }
    invariant are_tagged(outline, copied, items)
    invariant is_under_way(outline, items_of(tops), copied, items, waiting)

    spec (before, rest) = (copied, waiting)
    is_first = written.add(item)
    tag: Tag? = if not is_first {
      :repeat(item)
    } else if atlas.is_mirrored(item) {
      :first(item)
    } else {
      none
    }

    copied.push(Line { indent, content: outline.contents[item], tag })
    if is_first {
      waiting.append(stacked(outline.children(item), indent + indent_width))
    }

    proof walk_goes_on(
      outline,
      items_of(tops),
      before,
      items,
      rest,
      item,
      copied[before.size],
      waiting,
    )
    spec items += [item]
  }

  proof walk_ends(outline, tops, copied, items)
  copied
}

// The first of the rows goes on top.
fn stacked(rows: [Appearance], indent: Int) -> List<(Id, Int)> {
  claim are_stacked(result, items_of(rows), indent)

  rows.reversed().map(row => (row.item, indent))
}

pub fn whole_text(outline: Outline) -> Text {
  claim is_copy_of(lines.read_all(result), outline, outline.items_under(root))

  prove are_rows_at(
    outline,
    outline.children(root),
    root,
    range_list(0, outline.children(root).size),
  )
  text_of(outline, outline.children(root))
}
