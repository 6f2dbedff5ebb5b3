// Where each item appears. An item that has lost its last appearance isn't in the atlas.
part atlas_count_proofs, atlas_proofs

import ./nesting { Appearance, Id, Nesting, root }
import ./places { Place, Step, steps_under }

// Mirrors inside mirrors multiply, so a few dozen bullets can have more places than an Int holds.
// Counting stops here.
pub const most_places = 1_000_000

// One appearance of an item, seen from below.
data Home { parent: Id, position: Int, step: Step }
type Homes = Map<Id, List<Home>>

pub type Atlas {
  // In reading order, starting with the root.
  pub readonly items: Set<Id>,
  homes: Homes,
  place_counts: Map<Id, Int>,

  // What it's an atlas of.
  pub readonly source: ProofOnly<Nesting>,
}
  claim every item: Id { @items.has(item) == @source.is_placed(item) }
  claim are_homes(@source, @homes)
  claim are_counts(@source, @homes, @place_counts)

pub fn Atlas.new(nesting: Nesting) -> Atlas {
  claim identical(result.source, nesting)

  items = nesting.items_in([Appearance { item: root }])
  homes = find_homes(nesting, items)
  place_counts = count_places(nesting, homes)
  Atlas { items, homes, place_counts, source: proof_only(nesting) }
}

fn find_homes(nesting: Nesting, items: Set<Id>) -> Homes {
  proved require every item: Id { items.has(item) == nesting.is_placed(item) }
  claim are_homes(nesting, result)

  var homes = Homes()
  spec var done = List<Id>()
  for parent in items {
    invariant every item: Id { done.has(item) == (items.has(item) and not _rest.has(item)) }
    invariant has_found(nesting, homes, finished(done))

    for position, step in steps_under(nesting, parent) {
      invariant has_found(nesting, homes, Progress { done, parent, position })

      homes.get_or_insert(step.item, []).push(Home { parent, position, step })
    }

    spec done += [parent]
  }

  homes
}

fn homes_of(homes: Homes, item: Id) -> [Home] { homes.get(item) else [] }

// An item has as many places as its parents have together, so it's counted after all of them.
fn count_places(nesting: Nesting, homes: Homes) -> Map<Id, Int> {
  proved require are_homes(nesting, homes)
  claim are_counts(nesting, homes, result)

  var counts = Map<Id, Int>(), homes_counted = Map<Id, Int>(), ready: List<Id> = [root]
  counts[root] = 1
  spec var done = List<Id>()
  proof count_starts(nesting, homes)
  while ready.pop() is some(parent) {
    invariant has_counted(nesting, homes, finished(done), counts, homes_counted)
    invariant are_due(nesting, homes, finished(done), done + ready)

    for position, child in nesting.children(parent) {
      invariant has_counted(
        nesting,
        homes,
        Progress { done, parent, position },
        counts,
        homes_counted,
      )
      invariant are_due(
        nesting,
        homes,
        Progress { done, parent, position },
        done + ready + [parent],
      )

      proof passes_child(nesting, homes, Progress { done, parent, position })
      counts[child.item] = min((counts.get(child.item) else 0) + counts[parent], most_places)
      homes_counted.increment(child.item)
      if homes_counted[child.item] == homes[child.item].size { ready.push(child.item) }
    }

    proof passes_parent(nesting, homes, done, parent)
    spec done += [parent]
  }

  proof count_ends(nesting, homes, done)
  counts
}

// Whether the item itself has several appearances. One that's only inside a mirrored branch has
// several places, but isn't a mirror.
pub fn Atlas.is_mirrored(self, item: Id) -> Bool {
  claim result == @source.mirrors(item)

  proof mirror_has_two_homes(@source, @homes, item)
  (@homes.get(item)?.size else 0) > 1
}

// How many paths lead to the item. That's borne out by the claims of `places`, which lists each of
// them once if its limit is high enough, and then has this many.
pub spec fn Atlas.path_count(self, item: Id) -> Int { ways(@source, @homes, item) }

pub fn Atlas.place_count(self, item: Id) -> Int {
  claim result == min(@path_count(item), most_places)

  @place_counts.get(item) else 0
}

// Every place where the item appears, in reading order, or `limit` of them if there are more.
pub fn Atlas.places(self, item: Id, limit: Int) -> List<Place> {
  claim result.size == min(@path_count(item), max(limit, 0))
  claim every place in result {
    place.leads_to(@source, item) and result.count_of(place) == 1
  }

  claim if result.size < limit {
    every place: Place {
      if place.leads_to(@source, item) { result.has(place) }
    }
  }

  var routes = @routes(item, limit)
  routes.sort_by(route => route.map(home => home.position))
  found = routes.map(route => Place { steps: route.map(home => home.step) })
  proof routes_are_places(@source, item, routes, found)
  found
}

// Climbs from the item to the root, by each home in turn.
fn Atlas.routes(self, item: Id, limit: Int) -> List<List<Home>> {
  claim result.size == min(@path_count(item), max(limit, 0))
  claim every route in result { is_route(@source, item, route) }
  claim every place: Place {
    if place.leads_to(@source, item) {
      Int(result.size < limit) <= endings(place, item, result) <= 1
    }
  }

  var routes = List<List<Home>>(), climbs: List<List<Home>> = [[]]
  while routes.size < limit and climbs.pop() is some(climb) {
    invariant routes.size <= max(limit, 0)
    invariant routes.size + ways_by(@source, @homes, item, climbs) == @path_count(item)
    invariant every each in climbs { is_climb(@source, item, each) }

    // Each place has been found, or is being climbed toward, exactly once.
    invariant every place: Place {
      if place.leads_to(@source, item) {
        endings(place, item, routes) + endings(place, item, climbs) == 1
      }
    }

    reached = climb.first()?.parent else item
    if reached == root {
      routes.push(climb)
    } else {
      longer = homes_of(@homes, reached).map(home => [home] + climb)
      proof climbs_on(@source, @homes, item, climb, longer)
      proof ways_are_shared_out(@source, @homes, item, climb, longer)
      climbs.append(longer.reversed())
    }
  }

  routes
}

// These items, and everything that any of them is beneath.
pub fn Atlas.with_ancestors(self, items: [Id]) -> Set<Id> {
  claim every each: Id {
    if @source.is_placed(each) { result.has(each) == leads_to_any(@source, each, items) }
  }

  var found = Set<Id>(), waiting = items.list()
  while waiting.pop() is some(next) {
    invariant every each: Id {
      if found.has(each) or waiting.has(each) { leads_to_any(@source, each, items) }
    }

    invariant every item in items { found.has(item) or waiting.has(item) }
    invariant every each: Id {
      if found.has(each) {
        every home in homes_of(@homes, each) { found.has(home.parent) or waiting.has(home.parent) }
      }
    }

    prove every home in homes_of(@homes, next) { is_home(@source, next, home) }
    if found.add(next) {
      waiting.append(homes_of(@homes, next).map(home => home.parent))
    }
  }

  prove every each: Id {
    if @source.is_placed(each) and leads_to_any(@source, each, items) { found.has(each) }
  } by {
    if @source.is_placed(each) { closed_set_has_ancestor(@source, @homes, found, items, each) }
  }

  found
}

spec fn leads_to_any(nesting: Nesting, outer: Id, items: [Id]) -> Bool {
  any item in items { item == outer or nesting.holds(outer, item) }
}
