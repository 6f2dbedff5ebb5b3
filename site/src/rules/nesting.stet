// Which items appear under which. An item may appear in several places, and none of those is the
// original, so a mirror is just one more appearance.
part nesting_proofs

pub type Id = Size

// The item that stands for the whole outline.
pub const root: Id = 0

pub data Appearance { item: Id, is_folded: Bool = false }

// The refusal of a change that would put a branch inside itself.
pub data InsideItself {}

spec fn listed(lists: Map<Id, List<Appearance>>, parent: Id) -> [Appearance] {
  lists.get(parent) else []
}

pub type Nesting {
  lists: Map<Id, List<Appearance>> = Map(),
  lifts: ProofOnly<List<Lift>> = proof_only([]),
}
  // Each item is higher than its children, so there can be no loop.
  claim every parent: Id {
    every child in listed(@lists, parent) { height(@lifts, child.item) < height(@lifts, parent) }
  }

pub fn Nesting.new() -> Nesting { Nesting {} }

pub fn Nesting.children(self, parent: Id) -> [Appearance] {
  claim result == listed(@lists, parent)

  @lists.get(parent) else []
}

pub fn Nesting.same_as(self, other: Nesting) -> Bool { @lists == other.lists }

// Whether `inner` is beneath `outer` at any depth, by way of any appearances. The rules are all
// stated in these terms.
pub spec fn Nesting.holds(self, outer: Id, inner: Id) -> Bool {
  decreases height(@lifts, outer)

  any child in @children(outer) { child.item == inner or @holds(child.item, inner) }
}

// Whether `item` is one of `tops`, or beneath one.
pub spec fn Nesting.covers(self, tops: [Appearance], item: Id) -> Bool {
  any top in tops { top.item == item or @holds(top.item, item) }
}

// Whether an item is anywhere in the outline. One that has lost its last appearance isn't.
pub spec fn Nesting.is_placed(self, item: Id) -> Bool { item == root or @holds(root, item) }

// Whether the outline has this row, and it's an appearance of the item.
pub spec fn Nesting.is_placed_at(self, item: Id, parent: Id, position: Int) -> Bool {
  @is_placed(parent) and @children(parent).get(position)?.item == item
}

// Whether an item has two appearances or more.
pub spec fn Nesting.mirrors(self, item: Id) -> Bool {
  any one: (Id, Int) {
    any other: (Id, Int) {
      one != other and @is_placed_at(item, one.0, one.1) and @is_placed_at(item, other.0, other.1)
    }
  }
}

// Whether `top` has the same items beneath it in both, in the same arrangement.
pub spec fn keeps_branch(before: Nesting, after: Nesting, top: Id) -> Bool {
  after.children(top) == before.children(top) and every inner: Id {
    after.holds(top, inner) == before.holds(top, inner)
      and (not before.holds(top, inner) or after.children(inner) == before.children(inner))
  }
}

// Whether every item but these has the same children in both, with the same folds.
pub spec fn keeps_other_children(before: Nesting, after: Nesting, changed: [Id]) -> Bool {
  every other: Id {
    changed.has(other) or after.children(other) == before.children(other)
  }
}

// A list of rows, without their folds.
pub spec fn items_of(rows: [Appearance]) -> [Id] { rows.map(row => row.item) }

// A selection may pass over some of the rows that it spans. `skipped` has their offsets in `rows`.
pub fn taken_from(rows: [Appearance], skipped: Set<Int>) -> List<Appearance> {
  sifted(rows, skipped, false)
}

pub fn skipped_in(rows: [Appearance], skipped: Set<Int>) -> List<Appearance> {
  claim result.size + taken_from(rows, skipped).size == rows.size

  sifted(rows, skipped, true)
}

fn sifted(rows: [Appearance], skipped: Set<Int>, are_skipped: Bool) -> List<Appearance> {
  claim result
    == range_list(0, rows.size).filter(at => skipped.has(at) == are_skipped).map(at => rows[at])
  claim range_list(0, rows.size).count(at => skipped.has(at))
    == if are_skipped { result.size } else { rows.size - result.size }
  claim every row in result { rows.has(row) }
  claim if skipped.is_empty() {
    result == if are_skipped { [] } else { rows }
  }

  var wanted = List<Appearance>()
  for offset, row in rows {
    invariant every each in wanted { rows.has(each) }
    invariant if skipped.is_empty() {
      wanted == if are_skipped { [] } else { rows[..offset] }
    }

    if skipped.has(offset) == are_skipped { wanted.push(row) }
  }

  wanted
}

// The items of these branches, once each, in the order in which a reader first meets them.
pub fn Nesting.items_in(self, tops: [Appearance]) -> Set<Id> {
  claim every item: Id { result.has(item) == @covers(tops, item) }

  var found = Set<Id>(), waiting = tops.reversed()
  while waiting.pop() is some(next) {
    invariant every item: Id {
      if found.has(item) { @covers(tops, item) }
    }

    invariant every each in waiting { @covers(tops, each.item) }
    invariant every top in tops { found.has(top.item) or waiting.has(top) }
    invariant every item: Id {
      if found.has(item) {
        every child in @children(item) { found.has(child.item) or waiting.has(child) }
      }
    }

    proof covers_children(self, tops, next.item)
    if found.add(next.item) { waiting.append(@children(next.item).reversed()) }
  }

  prove every top in tops {
    every item: Id {
      if @holds(top.item, item) { found.has(item) }
    }
  } by {
    closed_set_has_branch(self, found, top.item)
  }

  found
}

// Makes these branches appear under `parent`, before its child number `at`.
pub fn Nesting.insert(edit self, parent: Id, at: Int, added: [Appearance]) {
  require 0 <= at <= @children(parent).size
  spec before = (old self).children(parent)
  claim fails == (old self).covers(added, parent)
  claim if fails { identical(self, old self) }
  claim if succeeds { @children(parent) == before[..at] + added + before[at..] }
  claim keeps_other_children(old self, self, [parent])

  inside = @items_in(added)
  if inside.has(parent) { fail InsideItself {} }

  prove every item: Id {
    if inside.has(item) {
      every child in @children(item) { inside.has(child.item) }
    }
  } by {
    covers_children(self, added, item)
  }

  prove every top in added { inside.has(top.item) }
  siblings = @children(parent)
  @lists[parent] = siblings[..at] + added + siblings[at..]
  @lifts = proof_only(@lifts + [Lift { except: inside, amount: height_above(@lifts, added) }],)
}

// Removes the appearances from `start` up to `end` under `parent`, but for those that are
// `skipped`. What's inside them is left alone, since they may appear elsewhere too.
pub fn Nesting.remove(edit self, parent: Id, start: Int, end: Int, skipped: Set<Int> = Set()) {
  require 0 <= start <= end <= @children(parent).size
  spec before = (old self).children(parent)
  claim @children(parent)
    == before[..start] + skipped_in(before[start..end], skipped) + before[end..]
  claim keeps_other_children(old self, self, [parent])

  // Wherever else a removed item appears, it still has all that it had, at every depth.
  claim every gone in before[start..end] { keeps_branch(old self, self, gone.item) }

  siblings = @children(parent)
  @lists[parent] = siblings[..start] + skipped_in(siblings[start..end], skipped) + siblings[end..]
  prove every gone in before { keeps_branch(old self, self, gone.item) } by {
    lower_branch_is_kept(old self, self, parent, gone.item)
  }
}

// The rows, with its children in place of each one that has any and isn't `skipped`.
pub spec fn Nesting.ungrouped(self, rows: [Appearance], skipped: Set<Int>) -> [Appearance] {
  range_list(0, rows.size).flat_map(at => @in_place_of(rows[at], skipped.has(at)))
}

spec fn Nesting.in_place_of(self, row: Appearance, is_skipped: Bool) -> [Appearance] {
  if is_skipped or @children(row.item).is_empty() { [row] } else { @children(row.item) }
}

// Puts its children in place of each appearance from `start` up to `end` under `parent`, but for
// those that are `skipped` or have none. They stay its children too, since it may appear elsewhere.
pub fn Nesting.ungroup(edit self, parent: Id, start: Int, end: Int, skipped: Set<Int>) {
  require 0 <= start <= end <= @children(parent).size
  spec before = (old self).children(parent)
  claim @children(parent)
    == before[..start] + (old self).ungrouped(before[start..end], skipped) + before[end..]
  claim keeps_other_children(old self, self, [parent])

  claim every row in before { keeps_branch(old self, self, row.item) }

  // Whatever was beneath any of its rows is still beneath the parent.
  claim every row in before {
    every inner: Id {
      if (old self).holds(row.item, inner) { @holds(parent, inner) }
    }
  }

  siblings = @children(parent)
  rows = siblings[start..end]
  var lifted = List<Appearance>()
  for offset, row in rows {
    invariant lifted
      == range_list(0, offset).flat_map(at => @in_place_of(rows[at], skipped.has(at)))
    invariant every each in lifted { height(@lifts, each.item) < height(@lifts, parent) }
    invariant every done in rows[..offset] {
      lifted.has(done) or every child in @children(done.item) { lifted.has(child) }
    }

    nested = @children(row.item)
    if skipped.has(offset) or nested.is_empty() { lifted.push(row) } else { lifted.extend(nested) }
  }

  @lists[parent] = siblings[..start] + lifted + siblings[end..]
  prove every row in before { keeps_branch(old self, self, row.item) } by {
    lower_branch_is_kept(old self, self, parent, row.item)
  }

  prove every row in @children(parent) { keeps_branch(old self, self, row.item) } by {
    lower_branch_is_kept(old self, self, parent, row.item)
  }

  prove every row in before {
    @children(parent).has(row)
      or every child in (old self).children(row.item) { @children(parent).has(child) }
  }
}

// Moves the appearances from `start` up to `end` under `from`, but for those that are `skipped`, to
// just before what is now child number `at` of `to`. Returns the position at which the first of
// them ends up.
pub fn Nesting.move(
  edit self,
  from: Id,
  start: Int,
  end: Int,
  to: Id,
  at: Int,
  skipped: Set<Int> = Set(),
) -> Int {
  require 0 <= start <= end <= @children(from).size and 0 <= at <= @children(to).size
  spec source = (old self).children(from)
  spec moved = taken_from(source[start..end], skipped)
  spec left = source[..start] + skipped_in(source[start..end], skipped) + source[end..]
  spec others = if from == to { left } else { (old self).children(to) }
  claim fails == (old self).covers(moved, to)
  claim if fails { identical(self, old self) }
  claim if succeeds {
    0 <= result <= others.size and @children(to) == others[..result] + moved + others[result..]
  }

  // They land at that gap: what's before them is what was before it, less the rows themselves.
  spec moved_from_before = if from != to or at <= start {
    0
  } else if at < end {
    at - start
  } else {
    moved.size
  }

  claim if succeeds { result == at - moved_from_before }
  claim if succeeds and from != to { @children(from) == left }
  claim keeps_other_children(old self, self, [from, to])

  // A gap among the moved rows is where they already are.
  gap = if from == to and start < at < end { start } else { at }
  rows = taken_from(@children(from)[start..end], skipped)
  count = rows.size
  @insert(to, gap, rows)
  if from == to and gap <= start {
    prove @children(from)[start + count..end + count] == source[start..end]
    @remove(from, start + count, end + count, skipped: skipped)
    return gap
  }

  prove @children(from)[start..end] == source[start..end]
  @remove(from, start, end, skipped: skipped)
  if from == to { gap - count } else { gap }
}

// Each appearance of an item is folded or unfolded by itself.
pub fn Nesting.set_folded(edit self, parent: Id, at: Int, is_folded: Bool) {
  require 0 <= at < @children(parent).size
  claim every any_parent: Id {
    items_of(@children(any_parent)) == items_of((old self).children(any_parent))
  }

  @lists[parent][at].is_folded = is_folded
}
