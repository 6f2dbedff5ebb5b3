// Lemmas that the proofs of copying and pasting share.
part of meaning

// The items of a line's children, where `items` has one for each line.
pub spec fn listed_under(lines: [Line], items: [Id], parent: Int) -> [Id] {
  require items.size == lines.size
  claim result.size == lines_under(lines, parent).size
  claim every position, number in lines_under(lines, parent) { result[position] == items[number] }

  last = lines.last() else return []
  above = lines[..lines.size - 1]
  earlier = listed_under(above, items[..above.size], parent)
  if parent_line(above, last.indent) == parent { earlier + [items[above.size]] } else { earlier }
}

// Whether `items` says which of the outline's items each line is.
pub spec fn are_items_of(items: [Id], lines: [Line], outline: Outline, tops: [Id]) -> Bool {
  items.size == lines.size
    and listed_under(lines, items, no_line) == tops
    and every number, line in lines {
      if is_repeat(lines, number) {
        items.get(written_at(lines, number)) == items[number]
      } else {
        outline.contents.get(items[number]) == line.content
          and outline.items_under(items[number]) == listed_under(lines, items, number)
      }
    }
}

pub spec fn leads_alike(
  items: [Id],
  lines: [Line],
  outline: Outline,
  tops: [Id],
  way: Way,
) -> Bool {
  match line_at(lines, way) {
    some(number) => 0 <= number < items.size
      and not is_repeat(lines, number)
      and item_at(outline, tops, way) == items[number]
    none => item_at(outline, tops, way) is none
  }
}

pub proof fn ways_lead_alike(items: [Id], lines: [Line], outline: Outline, tops: [Id]) {
  require is_tidy(lines) and are_items_of(items, lines, outline, tops)
  claim every way: Way { leads_alike(items, lines, outline, tops, way) }
  claim reads_as(outline, tops, lines) and has_mirrors_of(outline, tops, lines)

  prove every way: Way { leads_alike(items, lines, outline, tops, way) } by {
    way_leads_alike(items, lines, outline, tops, way)
  }
}

proof fn way_leads_alike(items: [Id], lines: [Line], outline: Outline, tops: [Id], way: Way) {
  require is_tidy(lines) and are_items_of(items, lines, outline, tops)
  claim leads_alike(items, lines, outline, tops, way)

  if way is :under(parent, _) { way_leads_alike(items, lines, outline, tops, parent) }
}

pub proof fn unlabeled_line_has_one_row(lines: [Line], one: Way, other: Way) {
  require line_at(lines, one) is not none
    and line_at(lines, one) == line_at(lines, other)
    and label_at(lines, one) is none
  claim match (one, other) {
    (:top(position), :top(other_position)) => position == other_position
    (:under(parent, position), :under(other_parent, other_position)) =>
      position == other_position and line_at(lines, parent) == line_at(lines, other_parent)
    else => false
  }

  lines_are_in_order(lines, no_line)
}

proof fn lines_are_in_order(lines: [Line], parent: Int) {
  spec numbers = lines_under(lines, parent)
  claim every later in 0..numbers.size {
    every earlier in 0..later { numbers[earlier] < numbers[later] }
  }

  if lines.size > 0 { lines_are_in_order(lines[..lines.size - 1], parent) }
}
