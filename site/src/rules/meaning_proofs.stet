// Lemmas that the proofs of copying and pasting share.
part of meaning

// The items of a line's children, where `items` has one for each line.
pub spec fn listed_under(lines: [Line], items: [Id], parent: Int) -> [Id] {
  require items.size == lines.size
  claim result.size == lines_under(lines, parent).size
  claim every position, number in lines_under(lines, parent) { result[position] == items[number] }

  last = lines.last() else return []
  above = lines[..lines.size - 1]
  earlier = listed_under(above, items[..above.size], parent)
  if parent_line(above, last.indent) == parent { earlier + [items[above.size]] } else { earlier }
}

// Whether `items` says which of the outline's items each line is.
pub spec fn are_items_of(items: [Id], lines: [Line], outline: Outline, tops: [Id]) -> Bool {
  items.size == lines.size
    and listed_under(lines, items, no_line) == tops
    and every number, line in lines {
      if is_repeat(lines, number) {
        items.get(written_at(lines, number)) == items[number]
      } else {
        outline.contents.get(items[number]) == line.content
          and outline.items_under(items[number]) == listed_under(lines, items, number)
      }
    }
}

pub spec fn leads_alike(
  items: [Id],
  lines: [Line],
  outline: Outline,
  tops: [Id],
  way: Way,
) -> Bool {
  match line_at(lines, way) {
    some(number) => 0 <= number < items.size
      and not is_repeat(lines, number)
      and item_at(outline, tops, way) == items[number]
    none => item_at(outline, tops, way) is none
  }
}

pub proof fn ways_lead_alike(items: [Id], lines: [Line], outline: Outline, tops: [Id]) {
  require is_tidy(lines) and are_items_of(items, lines, outline, tops)
  claim every way: Way { leads_alike(items, lines, outline, tops, way) }
  claim reads_as(outline, tops, lines) and has_mirrors_of(outline, tops, lines)

  prove every way: Way { leads_alike(items, lines, outline, tops, way) } by {
    way_leads_alike(items, lines, outline, tops, way)
  }
}

proof fn way_leads_alike(items: [Id], lines: [Line], outline: Outline, tops: [Id], way: Way) {
  require is_tidy(lines) and are_items_of(items, lines, outline, tops)
  claim leads_alike(items, lines, outline, tops, way)

  if way is :under(parent, _) { way_leads_alike(items, lines, outline, tops, parent) }
}
