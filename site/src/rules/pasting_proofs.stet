// The proof that a paste adds what its draft has. Nothing here is built into the page.
part of pasting

import ./meaning {
  Way, has_labeled_items, has_moved_rows, is_outside, item_at, label_at, leads_alike, line_at,
  lines_under, reads_as, ways_lead_alike,
}
import ./nesting { covers_children, keeps_other_children }

spec fn only_adds(before: Outline, after: Outline) -> Bool {
  every item, content in before.contents {
    after.contents.get(item) == content and after.children(item) == before.children(item)
  }
}

// Whether one of the draft's branches reads the same as one of the outline's, at every depth.
spec fn Draft.agrees(self, ours: Id, outline: Outline, theirs: Id) -> Bool {
  decreases @outline.nesting.height_of(ours)

  @heads_agree(ours, outline, theirs)
    and (@is_caption(ours) or every position, child in @outline.children(ours) {
      @agrees(child.item, outline, outline.children(theirs)[position].item)
    })
}

spec fn Draft.is_caption(self, item: Id) -> Bool {
  @is_standing(item) or (@named_only.has(item) and @outline.children(item).is_empty())
}

spec fn Draft.heads_agree(self, ours: Id, outline: Outline, theirs: Id) -> Bool {
  outline.contents.has(theirs)
    and (@is_standing(ours) or @outline.contents.get(ours) == outline.contents.get(theirs))
    and (@labels.get(ours) else theirs) == theirs
    and (@is_caption(ours) or @outline.children(ours).size == outline.children(theirs).size)
}

spec fn Draft.is_compared(
  self,
  pair: (Id, Id),
  outline: Outline,
  compared: Set<(Id, Id)>,
  waiting: [(Id, Id)],
) -> Bool {
  @heads_agree(pair.0, outline, pair.1)
    and (@is_caption(pair.0) or every position, child in @outline.children(pair.0) {
      below = (child.item, outline.children(pair.1)[position].item)
      compared.has(below) or waiting.has(below)
    })
}

proof fn compared_pairs_agree(
  draft: Draft,
  outline: Outline,
  compared: Set<(Id, Id)>,
  ours: Id,
  theirs: Id,
) {
  require compared.has((ours, theirs))
    and every pair in compared { draft.is_compared(pair, outline, compared, []) }
  claim draft.agrees(ours, outline, theirs)
  decreases draft.outline.nesting.height_of(ours)

  prove draft.is_compared((ours, theirs), outline, compared, [])

  if not draft.is_caption(ours) {
    prove every position, child in draft.outline.children(ours) {
      draft.agrees(child.item, outline, outline.children(theirs)[position].item)
    } by {
      compared_pairs_agree(
        draft,
        outline,
        compared,
        child.item,
        outline.children(theirs)[position].item,
      )
    }
  }
}

spec fn is_new(before: Outline, counterparts: Map<Id, Id>, ours: Id) -> Bool {
  counterparts.get(ours) is some(theirs) and not before.contents.has(theirs)
}

// A counterpart is the labeled branch if that agrees, and otherwise a new item of its own.
spec fn are_counterparts(
  draft: Draft,
  before: Outline,
  after: Outline,
  counterparts: Map<Id, Id>,
) -> Bool {
  (every ours, label in draft.labels {
    if draft.agrees(ours, before, label) { counterparts.get(ours) == label }
  })
    and every ours, theirs in counterparts {
      if before.contents.has(theirs) {
        draft.agrees(ours, before, theirs)
      } else {
        after.contents.has(theirs)
          and after.contents.get(theirs) == draft.outline.contents.get(ours)
          and every other, its in counterparts { its != theirs or other == ours }
      }
    }
}

spec fn are_rows_for(draft: Draft, counterparts: Map<Id, Id>, parent: Id, rows: [Id]) -> Bool {
  rows.size == draft.outline.children(parent).size
    and every position, child in draft.outline.children(parent) {
      counterparts.get(child.item) == rows[position]
    }
}

spec fn is_brought(
  draft: Draft,
  before: Outline,
  after: Outline,
  counterparts: Map<Id, Id>,
  tops: [Id],
) -> Bool {
  only_adds(before, after)
    and are_counterparts(draft, before, after, counterparts)
    and are_rows_for(draft, counterparts, root, tops)
    and every ours, theirs in counterparts {
      before.contents.has(theirs)
        or are_rows_for(draft, counterparts, ours, after.items_under(theirs))
    }
}

// All that's known of one paste.
spec data Paste {
  lines: List<Line>,
  draft: Draft,
  items: List<Id>,
  before: Outline,
  after: Outline,
  counterparts: Map<Id, Id>,
  tops: List<Id>,
}

spec fn Paste.is_sound(self) -> Bool {
  is_tidy(@lines)
    and is_draft_of(@draft, @lines, @items)
    and is_brought(@draft, @before, @after, @counterparts, @tops)
    and every item in @draft.standing { @before.contents.has(item) }
}

spec fn Paste.is_outside(self, way: Way) -> Bool { is_outside(@lines, @draft.standing, way) }

spec fn Paste.drafted(self, way: Way) -> Id? {
  item_at(@draft.outline, @draft.outline.items_under(root), way)
}

spec fn Paste.pasted(self, way: Way) -> Id? { item_at(@after, @tops, way) }

spec fn Paste.corresponds(self, way: Way) -> Bool {
  match (@drafted(way), @pasted(way)) {
    (some(ours), some(theirs)) =>
      @counterparts.get(ours) == theirs or @draft.agrees(ours, @before, theirs)
    (none, none) => true
    else => false
  }
}

proof fn way_is_followed(done: Paste, way: Way) {
  require done.is_sound() and done.is_outside(way)
  claim done.corresponds(way)
  claim leads_alike(
    done.items,
    done.lines,
    done.draft.outline,
    done.draft.outline.items_under(root),
    way,
  )

  ways_lead_alike(done.items, done.lines, done.draft.outline, done.draft.outline.items_under(root))
  if way is :under(parent, _) {
    way_is_followed(done, parent)
    prove if done.drafted(parent) is some(ours) { not done.draft.is_caption(ours) }
  }
}

// A labeled line has one counterpart. Any other is only reached from its one parent.
proof fn meeting_ways_meet(done: Paste, one: Way, other: Way) {
  require done.is_sound() and line_at(done.lines, one) == line_at(done.lines, other)
  require done.is_outside(one) and done.is_outside(other)
  claim done.pasted(one) == done.pasted(other)

  way_is_followed(done, one)
  way_is_followed(done, other)
  if line_at(done.lines, one) is not none and label_at(done.lines, one) is none {
    meaning.unlabeled_line_has_one_row(done.lines, one, other)
    if one is :under(parent, _) and other is :under(other_parent, _) {
      meeting_ways_meet(done, parent, other_parent)
    }
  }
}

proof fn originals_agree(done: Paste, originals: [Id], way: Way) {
  require done.is_sound()
    and done.draft.standing.is_empty()
    and reads_as(done.before, originals, done.lines)
    and has_labeled_items(done.before, originals, done.lines)
  claim if done.drafted(way) is some(ours) {
    item_at(done.before, originals, way) is some(theirs)
      and done.draft.agrees(ours, done.before, theirs)
  }

  decreases done.draft.outline.nesting.height_of(done.drafted(way) else root)

  way_is_followed(done, way)
  if done.drafted(way) is some(ours) and item_at(done.before, originals, way) is some(theirs) {
    (our_children, their_children) =
      (done.draft.outline.children(ours), done.before.children(theirs))
    past_the_end = Way.under(way, min(our_children.size, their_children.size))
    prove (item_at(done.before, originals, past_the_end) is none)
      == (done.drafted(past_the_end) is none)
    prove every position, child in our_children {
      done.draft.agrees(child.item, done.before, their_children[position].item)
    } by {
      originals_agree(done, originals, :under(way, position))
    }
  }
}

proof fn sound_paste_is_move(done: Paste) {
  require done.is_sound()
  claim is_move_of(done.lines, done.draft.standing, done.before, done.after, done.tops)

  prove every way: Way {
    if done.is_outside(way) {
      done.corresponds(way)
        and leads_alike(
          done.items,
          done.lines,
          done.draft.outline,
          done.draft.outline.items_under(root),
          way,
        )
    }
  } by {
    way_is_followed(done, way)
  }

  prove has_moved_rows(done.lines, done.draft.standing, done.after, done.tops)
  prove every one: Way {
    every other: Way {
      if done.is_outside(one)
          and done.is_outside(other)
          and line_at(done.lines, one) == line_at(done.lines, other) {
        done.pasted(one) == done.pasted(other)
      }
    }
  } by {
    meeting_ways_meet(done, one, other)
  }
}

proof fn sound_paste_is_paste(done: Paste) {
  require done.is_sound() and done.draft.standing.is_empty()
  claim is_paste_of(done.lines, done.before, done.after, done.tops)

  prove every way: Way {
    done.corresponds(way)
      and leads_alike(
        done.items,
        done.lines,
        done.draft.outline,
        done.draft.outline.items_under(root),
        way,
      )
  } by {
    way_is_followed(done, way)
  }

  prove reads_as(done.after, done.tops, done.lines)
  prove every one: Way {
    every other: Way {
      if line_at(done.lines, one) == line_at(done.lines, other) {
        done.pasted(one) == done.pasted(other)
      }
    }
  } by {
    meeting_ways_meet(done, one, other)
  }

  prove every originals: List<Id> {
    every way: Way {
      if reads_as(done.before, originals, done.lines)
          and has_labeled_items(done.before, originals, done.lines)
          and label_at(done.lines, way) is some(label) {
        done.pasted(way) == label
      }
    }
  } by {
    originals_agree(done, originals, way)
  }
}

// The parent isn't inside the pasted branches, so putting them under it doesn't change them.
proof fn placing_changes_no_way(before: Outline, after: Outline, parent: Id, tops: [Appearance]) {
  require not before.nesting.covers(tops, parent)
  require keeps_other_children(before.nesting, after.nesting, [parent])

  claim every way: Way {
    item_at(after, items_of(tops), way) == item_at(before, items_of(tops), way)
  } by {
    placing_keeps_way(before, after, parent, tops, way)
  }
}

proof fn placing_keeps_way(
  before: Outline,
  after: Outline,
  parent: Id,
  tops: [Appearance],
  way: Way,
) {
  require not before.nesting.covers(tops, parent)
  require keeps_other_children(before.nesting, after.nesting, [parent])

  spec found = item_at(before, items_of(tops), way)
  claim item_at(after, items_of(tops), way) == found
  claim if found is some(item) { before.nesting.covers(tops, item) }

  if way is :under(above, _) {
    placing_keeps_way(before, after, parent, tops, above)
    if item_at(before, items_of(tops), above) is some(item) {
      covers_children(before.nesting, tops, item)
    }
  }
}
