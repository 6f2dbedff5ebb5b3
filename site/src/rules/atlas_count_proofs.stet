// The proof that the atlas counts places rightly. Nothing here is built into the page.
part of atlas

import ./nesting { has_a_row }

spec fn ways(nesting: Nesting, homes: Homes, item: Id) -> Int {
  claim result >= 0

  if not are_homes(nesting, homes) { return 0 }
  ways_by_first(nesting, homes, item, homes_of(homes, item).size)
}

// The ways to an item by its first `count` homes.
spec fn ways_by_first(nesting: Nesting, homes: Homes, item: Id, count: Int) -> Int {
  require are_homes(nesting, homes) and 0 <= count <= homes_of(homes, item).size
  claim result >= 0
  decreases (nesting.level(item), count)

  if item == root { return 1 }
  if count == 0 { return 0 }
  proof homes_are_above(nesting, homes, item)
  parent = homes_of(homes, item)[count - 1].parent
  ways_by_first(nesting, homes, item, count - 1)
    + ways_by_first(nesting, homes, parent, homes_of(homes, parent).size)
}

proof fn ways_add_up(nesting: Nesting, homes: Homes, item: Id, count: Int) {
  require are_homes(nesting, homes) and 0 <= count <= homes_of(homes, item).size
  claim item == root
    or ways_by_first(nesting, homes, item, count)
      == homes_of(homes, item)[..count].sum(home => ways(nesting, homes, home.parent))

  if count > 0 { ways_add_up(nesting, homes, item, count - 1) }
}

spec fn are_counts(nesting: Nesting, homes: Homes, counts: Map<Id, Int>) -> Bool {
  every item: Id {
    (counts.get(item) else 0) == min(ways(nesting, homes, item), most_places)
  }
}

proof fn homes_are_above(nesting: Nesting, homes: Homes, item: Id) {
  require are_homes(nesting, homes)
  claim every home in homes_of(homes, item) {
    is_home(nesting, item, home)
      and nesting.is_placed(item)
      and item != root
      and nesting.level(home.parent) < nesting.level(item)
  } by {
    children_are_placed(nesting, home.parent)
  }
}

// The ways to an item by those of its homes that have been passed.
spec fn ways_so_far(nesting: Nesting, homes: Homes, progress: Progress, item: Id) -> Int {
  claim result >= 0

  if item == root { return 1 }
  homes_of(homes, item)
    .sum(home => if progress.has_passed(home) { ways(nesting, homes, home.parent) } else { 0 })
}

spec fn homes_so_far(homes: Homes, progress: Progress, item: Id) -> Int {
  claim 0 <= result <= homes_of(homes, item).size

  homes_of(homes, item).count(home => progress.has_passed(home))
}

spec fn has_counted(
  nesting: Nesting,
  homes: Homes,
  progress: Progress,
  counts: Map<Id, Int>,
  homes_counted: Map<Id, Int>,
) -> Bool {
  every item: Id {
    (counts.get(item) else 0) == min(ways_so_far(nesting, homes, progress, item), most_places)
      and (homes_counted.get(item) else 0) == homes_so_far(homes, progress, item)
  }
}

spec fn is_due(nesting: Nesting, homes: Homes, progress: Progress, item: Id) -> Bool {
  nesting.is_placed(item) and homes_so_far(homes, progress, item) == homes_of(homes, item).size
}

// An item gets one turn as a parent, once all of its homes have been passed.
spec fn are_due(nesting: Nesting, homes: Homes, progress: Progress, turns: [Id]) -> Bool {
  every item: Id {
    turns.count_of(item) == Int(is_due(nesting, homes, progress, item))
  }
}

proof fn count_starts(nesting: Nesting, homes: Homes) {
  require are_homes(nesting, homes)
  claim every item: Id {
    homes_so_far(homes, finished([]), item) == 0
      and ways_so_far(nesting, homes, finished([]), item) == Int(item == root)
      and is_due(nesting, homes, finished([]), item) == (item == root)
  } by {
    if nesting.holds(root, item) { has_a_home(nesting, homes, item) }
  }
}

proof fn has_a_home(nesting: Nesting, homes: Homes, item: Id) {
  require are_homes(nesting, homes) and nesting.holds(root, item)
  claim homes_of(homes, item).size > 0

  has_a_row(nesting, root, item)
  prove every parent: Id {
    every position in 0..nesting.children(parent).size {
      if nesting.is_placed_at(item, parent, position) { homes_of(homes, item).size > 0 }
    }
  } by {
    prove homes_of(homes, item).count_of(home_at(nesting, parent, position)) == 1
  }
}

proof fn is_counted_when_due(nesting: Nesting, homes: Homes, progress: Progress, item: Id) {
  require are_homes(nesting, homes)
    and homes_so_far(homes, progress, item) == homes_of(homes, item).size
  claim ways_so_far(nesting, homes, progress, item) == ways(nesting, homes, item)

  ways_add_up(nesting, homes, item, homes_of(homes, item).size)
}

// Passing a child adds one home to it, with all the ways to its parent.
proof fn passes_child(nesting: Nesting, homes: Homes, now: Progress) {
  require are_homes(nesting, homes) and 0 <= now.position < nesting.children(now.parent).size
  require is_due(nesting, homes, now, now.parent) and not now.done.has(now.parent)

  spec next = Progress { ..now, position: now.position + 1 }
  spec child = nesting.children(now.parent)[now.position].item
  claim every item: Id {
    gained = if item == child { ways_so_far(nesting, homes, now, now.parent) } else { 0 }
    homes_so_far(homes, next, item) == homes_so_far(homes, now, item) + Int(item == child)
      and ways_so_far(nesting, homes, next, item) == ways_so_far(nesting, homes, now, item) + gained
  } by {
    passed = home_at(nesting, now.parent, now.position)
    is_counted_when_due(nesting, homes, now, now.parent)
    homes_are_above(nesting, homes, item)
    passes_home(nesting, homes, now, next, homes_of(homes, item), passed)
  }
}

proof fn passes_home(
  nesting: Nesting,
  homes: Homes,
  now: Progress,
  next: Progress,
  list: [Home],
  passed: Home,
) {
  require are_homes(nesting, homes) and not now.has_passed(passed)
  require every home in list {
    next.has_passed(home) == (now.has_passed(home) or home == passed)
  }

  claim list.count(home => next.has_passed(home))
    == list.count(home => now.has_passed(home)) + list.count_of(passed)
  claim list.sum(home => if next.has_passed(home) { ways(nesting, homes, home.parent) } else { 0 })
    == list.sum(home => if now.has_passed(home) { ways(nesting, homes, home.parent) } else { 0 })
      + list.count_of(passed) * ways(nesting, homes, passed.parent)

  if list.size > 0 {
    passes_home(nesting, homes, now, next, list[..list.size - 1], passed)
  }
}

proof fn passes_parent(nesting: Nesting, homes: Homes, done: [Id], parent: Id) {
  require are_homes(nesting, homes)

  spec now = Progress { done, parent, position: nesting.children(parent).size }
  spec next = finished(done + [parent])
  claim every item: Id {
    homes_so_far(homes, next, item) == homes_so_far(homes, now, item)
      and ways_so_far(nesting, homes, next, item) == ways_so_far(nesting, homes, now, item)
  }
}

proof fn count_ends(nesting: Nesting, homes: Homes, done: [Id]) {
  require are_homes(nesting, homes) and are_due(nesting, homes, finished(done), done)
  claim every item: Id {
    ways_so_far(nesting, homes, finished(done), item) == ways(nesting, homes, item)
  } by {
    none_is_left_out(nesting, homes, done, item)
    is_counted_when_due(nesting, homes, finished(done), item)
  }
}

// There's no loop, so no item can be left waiting for a parent.
proof fn none_is_left_out(nesting: Nesting, homes: Homes, done: [Id], item: Id) {
  require are_homes(nesting, homes) and are_due(nesting, homes, finished(done), done)
  claim homes_so_far(homes, finished(done), item) == homes_of(homes, item).size
  decreases nesting.level(item)

  homes_are_above(nesting, homes, item)
  prove every home in homes_of(homes, item) { finished(done).has_passed(home) } by {
    none_is_left_out(nesting, homes, done, home.parent)
  }
}

// How many routes these climbs will become.
spec fn ways_by(nesting: Nesting, homes: Homes, item: Id, climbs: [List<Home>]) -> Int {
  claim result >= 0

  climbs.sum(climb => ways(nesting, homes, top_of(item, climb)))
}

proof fn ways_are_shared_out(
  nesting: Nesting,
  homes: Homes,
  item: Id,
  climb: [Home],
  longer: [List<Home>],
) {
  require are_homes(nesting, homes) and top_of(item, climb) != root
  require are_longer(longer, homes_of(homes, top_of(item, climb)), climb)
  claim ways_by(nesting, homes, item, longer) == ways(nesting, homes, top_of(item, climb))

  above = homes_of(homes, top_of(item, climb))
  ways_add_up(nesting, homes, top_of(item, climb), above.size)
}
