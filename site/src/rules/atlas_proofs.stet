// The proofs behind the claims in atlas.stet. Nothing here is built into the page.
part of atlas

import ./nesting { children_are_placed }
import ./places { has_step, step_to }

spec fn is_home(nesting: Nesting, item: Id, home: Home) -> Bool {
  nesting.is_placed_at(item, home.parent, home.position)
    and home.step == step_to(nesting, home.parent, home.position)
}

// Each item's list has each of its homes once, and nothing else.
spec fn are_homes(nesting: Nesting, homes: Homes) -> Bool {
  every item: Id {
    every home: Home {
      homes_of(homes, item).count_of(home) == Int(is_home(nesting, item, home))
    }
  }
}

// How far a walk over the parents has got: through those that are `done`, and up to this child.
spec data Progress { done: List<Id>, parent: Id, position: Int }

spec fn finished(done: [Id]) -> Progress { Progress { done, parent: root, position: 0 } }

spec fn Progress.has_passed(self, home: Home) -> Bool {
  @done.has(home.parent) or (home.parent == @parent and 0 <= home.position < @position)
}

spec fn has_found(nesting: Nesting, homes: Homes, progress: Progress) -> Bool {
  every item: Id {
    every home: Home {
      homes_of(homes, item).count_of(home)
        == Int(is_home(nesting, item, home) and progress.has_passed(home))
    }
  }
}

spec fn home_at(nesting: Nesting, parent: Id, position: Int) -> Home {
  require 0 <= position < nesting.children(parent).size

  Home { parent, position, step: step_to(nesting, parent, position) }
}

proof fn mirror_has_two_homes(nesting: Nesting, homes: Homes, item: Id) {
  require are_homes(nesting, homes)
  claim nesting.mirrors(item) == (homes_of(homes, item).size > 1)

  list = homes_of(homes, item)
  if list.size > 1 {
    prove list.count_of(list[0]) == 1 and list.count_of(list[1]) == 1 and list[0] != list[1]
    (one, other) = ((list[0].parent, list[0].position), (list[1].parent, list[1].position))
    prove one != other
      and nesting.is_placed_at(item, one.0, one.1)
      and nesting.is_placed_at(item, other.0, other.1)
  } else {
    prove every row: (Id, Int) {
      if nesting.is_placed_at(item, row.0, row.1) {
        list.size == 1 and row == (list[0].parent, list[0].position)
      }
    } by {
      prove list.count_of(home_at(nesting, row.0, row.1)) == 1
    }
  }
}

// A set that has the parents of each of its items has all that they're beneath.
proof fn closed_set_has_ancestor(
  nesting: Nesting,
  homes: Homes,
  set: Set<Id>,
  items: [Id],
  outer: Id,
) {
  require are_homes(nesting, homes) and nesting.is_placed(outer)
  require every item in items { set.has(item) }
  require every item: Id {
    if set.has(item) {
      every home in homes_of(homes, item) { set.has(home.parent) }
    }
  }

  claim if leads_to_any(nesting, outer, items) { set.has(outer) }
  decreases nesting.height_of(outer)

  children_are_placed(nesting, outer)
  if nesting.children(outer).find_where(child => leads_to_any(nesting, child.item, items))
      is some(position) {
    child = nesting.children(outer)[position].item
    closed_set_has_ancestor(nesting, homes, set, items, child)
    prove homes_of(homes, child).count_of(home_at(nesting, outer, position)) == 1
  }
}

// A climb is the last part of a way down to an item, and a route is all of one.
spec fn top_of(item: Id, climb: [Home]) -> Id { climb.first()?.parent else item }

spec fn is_climb(nesting: Nesting, item: Id, climb: [Home]) -> Bool {
  every at, home in climb { is_home(nesting, climb.get(at + 1)?.parent else item, home) }
}

spec fn is_route(nesting: Nesting, item: Id, climb: [Home]) -> Bool {
  is_climb(nesting, item, climb) and top_of(item, climb) == root
}

spec fn ends_with(place: Place, item: Id, climb: [Home]) -> Bool {
  start = place.steps.size - climb.size
  start >= 0
    and place.item_at(start) == top_of(item, climb)
    and place.steps[start..] == climb.map(home => home.step)
}

spec fn endings(place: Place, item: Id, climbs: [List<Home>]) -> Int {
  climbs.count(climb => ends_with(place, item, climb))
}

// The home by which a place takes its step at this depth.
spec fn home_on(nesting: Nesting, place: Place, depth: Int) -> Home {
  require place.leads_to(nesting, place.item()) and 0 <= depth < place.steps.size
  claim result.parent == place.item_at(depth) and result.step == place.steps[depth]
  claim is_home(nesting, place.item_at(depth + 1), result)
  claim nesting.is_placed(place.item_at(depth + 1)) and place.item_at(depth + 1) != root
  decreases depth

  parent = if depth == 0 { root } else { home_on(nesting, place, depth - 1).step.item }
  proof children_are_placed(nesting, parent)
  home_at(
    nesting,
    parent,
    position_of(nesting, parent, place.steps[depth], nesting.children(parent).size - 1),
  )
}

spec fn position_of(nesting: Nesting, parent: Id, step: Step, last: Int) -> Int {
  require last < nesting.children(parent).size
  require any position in 0..last + 1 { step == step_to(nesting, parent, position) }
  claim 0 <= result <= last and step == step_to(nesting, parent, result)
  decreases last

  if step == step_to(nesting, parent, last) {
    last
  } else {
    position_of(nesting, parent, step, last - 1)
  }
}

spec fn are_longer(longer: [List<Home>], homes: [Home], climb: [Home]) -> Bool {
  longer.size == homes.size and every at, each in longer { each == [homes[at]] + climb }
}

proof fn climbs_on(nesting: Nesting, homes: Homes, item: Id, climb: [Home], longer: [List<Home>]) {
  require are_homes(nesting, homes)
    and is_climb(nesting, item, climb)
    and top_of(item, climb) != root
  require are_longer(longer, homes_of(homes, top_of(item, climb)), climb)
  claim every each in longer { is_climb(nesting, item, each) }
  claim every place: Place {
    if place.leads_to(nesting, item) {
      endings(place, item, longer) == Int(ends_with(place, item, climb))
    }
  }

  prove every place: Place {
    if place.leads_to(nesting, item) {
      endings(place, item, longer) == Int(ends_with(place, item, climb))
    }
  } by {
    takes_one_home(nesting, homes, item, climb, longer, place)
  }
}

// A place that ends with an unfinished climb comes to it by just one home.
proof fn takes_one_home(
  nesting: Nesting,
  homes: Homes,
  item: Id,
  climb: [Home],
  longer: [List<Home>],
  place: Place,
) {
  require are_homes(nesting, homes)
    and top_of(item, climb) != root
    and place.leads_to(nesting, item)
  require are_longer(longer, homes_of(homes, top_of(item, climb)), climb)
  claim endings(place, item, longer) == Int(ends_with(place, item, climb))

  above = homes_of(homes, top_of(item, climb))
  prove every home in above { is_home(nesting, top_of(item, climb), home) }

  if ends_with(place, item, climb) {
    taken = home_on(nesting, place, place.steps.size - climb.size - 1)
    counts_alike(longer, each => ends_with(place, item, each), above, taken)
  }
}

proof fn counts_alike<A: Exact, B: Exact>(these: [A], test: fn(A) -> Bool, those: [B], wanted: B) {
  require these.size == those.size
    and every at, each in these { test(each) == (those[at] == wanted) }
  claim these.count(test) == those.count_of(wanted)

  if these.size > 0 {
    counts_alike(these[..these.size - 1], test, those[..these.size - 1], wanted)
  }
}

proof fn routes_are_places(nesting: Nesting, item: Id, routes: [List<Home>], found: [Place]) {
  require every route in routes { is_route(nesting, item, route) }
  require found.size == routes.size
    and every at, place in found { place.steps == routes[at].map(home => home.step) }
  claim every place in found { place.leads_to(nesting, item) }
  claim every place: Place {
    if place.leads_to(nesting, item) { found.count_of(place) == endings(place, item, routes) }
  }

  prove every place: Place {
    if place.leads_to(nesting, item) { found.count_of(place) == endings(place, item, routes) }
  } by {
    prove every depth in 1..=place.steps.size { place.item_at(depth) != root } by {
      _ = home_on(nesting, place, depth - 1)
    }
  }
}
