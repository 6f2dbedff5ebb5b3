// The proofs behind the claims in nesting.stet. Nothing here is built into the page.
part of nesting

// To prove that there's no loop, each item has a height, which is above those of its children. An
// insertion lifts everything except the branches that it inserts.
spec data Lift { except: Set<Id>, amount: Int }

spec fn height(lifts: [Lift], item: Id) -> Int {
  claim result >= 0

  lifts.sum(lift => if lift.except.has(item) { 0 } else { max(lift.amount, 0) })
}

spec fn height_above(lifts: [Lift], tops: [Appearance]) -> Int {
  claim result >= 0 and every top in tops { height(lifts, top.item) < result }

  last = tops.last() else return 0
  max(height(lifts, last.item) + 1, height_above(lifts, tops[..tops.size - 1]))
}

// No branch is ever inside itself, directly or through mirrors.
pub proof fn never_inside_itself(nesting: Nesting, item: Id) {
  claim not nesting.holds(item, item)

  holder_is_higher(nesting, item)
}

// A number that gets smaller on the way down, for proofs that go through a branch.
pub spec fn Nesting.height_of(self, item: Id) -> Int {
  claim result >= 0

  height(@lifts, item)
}

// A number that gets smaller on the way up, for proofs that climb to the root.
pub spec fn Nesting.level(self, item: Id) -> Int {
  claim result >= 0

  max(height(@lifts, root) - height(@lifts, item), 0)
}

pub proof fn children_are_placed(nesting: Nesting, parent: Id) {
  require nesting.is_placed(parent)
  claim every child in nesting.children(parent) {
    nesting.is_placed(child.item)
      and child.item != root
      and nesting.level(parent) < nesting.level(child.item)
  }

  holds_children(nesting, root, parent)
  holder_is_higher(nesting, root)
}

pub proof fn branch_is_placed(nesting: Nesting, outer: Id) {
  require nesting.is_placed(outer)
  claim every inner: Id {
    if nesting.holds(outer, inner) { nesting.is_placed(inner) }
  }

  decreases height(nesting.lifts, outer)

  children_are_placed(nesting, outer)
  prove every child in nesting.children(outer) {
    every inner: Id {
      if nesting.holds(child.item, inner) { nesting.is_placed(inner) }
    }
  } by {
    branch_is_placed(nesting, child.item)
  }
}

pub proof fn has_a_row(nesting: Nesting, outer: Id, item: Id) {
  require nesting.is_placed(outer) and nesting.holds(outer, item)
  claim any parent: Id {
    any position in 0..nesting.children(parent).size {
      nesting.is_placed_at(item, parent, position)
    }
  }

  decreases height(nesting.lifts, outer)

  children_are_placed(nesting, outer)
  if nesting.children(outer).first_where(child => nesting.holds(child.item, item)) is some(child) {
    has_a_row(nesting, child.item, item)
  }
}

proof fn holder_is_higher(nesting: Nesting, outer: Id) {
  claim every inner: Id {
    if nesting.holds(outer, inner) { height(nesting.lifts, inner) < height(nesting.lifts, outer) }
  }

  decreases height(nesting.lifts, outer)

  prove every child in nesting.children(outer) {
    every inner: Id {
      if nesting.holds(child.item, inner) {
        height(nesting.lifts, inner) < height(nesting.lifts, outer)
      }
    }
  } by {
    holder_is_higher(nesting, child.item)
  }
}

proof fn holds_children(nesting: Nesting, outer: Id, middle: Id) {
  claim if nesting.holds(outer, middle) {
    every child in nesting.children(middle) { nesting.holds(outer, child.item) }
  }

  decreases height(nesting.lifts, outer)

  if nesting.children(outer).first_where(child => nesting.holds(child.item, middle))
      is some(child) {
    holds_children(nesting, child.item, middle)
  }
}

pub proof fn covers_children(nesting: Nesting, tops: [Appearance], item: Id) {
  require nesting.covers(tops, item)
  claim every child in nesting.children(item) { nesting.covers(tops, child.item) }

  if tops.first_where(top => nesting.holds(top.item, item)) is some(top) {
    holds_children(nesting, top.item, item)
  }
}

// A set that has the children of each of its items has their whole branches.
proof fn closed_set_has_branch(nesting: Nesting, set: Set<Id>, outer: Id) {
  require set.has(outer)
  require every item: Id {
    if set.has(item) {
      every child in nesting.children(item) { set.has(child.item) }
    }
  }

  claim every inner: Id {
    if nesting.holds(outer, inner) { set.has(inner) }
  }

  decreases height(nesting.lifts, outer)

  prove every child in nesting.children(outer) {
    every inner: Id {
      if nesting.holds(child.item, inner) { set.has(inner) }
    }
  } by {
    closed_set_has_branch(nesting, set, child.item)
  }
}

// A change to one item's children can't affect a branch that's lower than that item.
proof fn lower_branch_is_kept(before: Nesting, after: Nesting, changed: Id, top: Id) {
  require keeps_other_children(before, after, [changed])
  require height(before.lifts, top) < height(before.lifts, changed)
  claim keeps_branch(before, after, top)
  decreases height(before.lifts, top)

  prove every child in before.children(top) { keeps_branch(before, after, child.item) } by {
    lower_branch_is_kept(before, after, changed, child.item)
  }
}
