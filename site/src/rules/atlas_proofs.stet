// The proofs behind the claims in atlas.stet. Nothing here is built into the page.
part of atlas

import ./places { step_to }

spec fn homes_of(homes: Map<Id, List<Home>>, item: Id) -> [Home] { homes.get(item) else [] }

spec fn is_home(nesting: Nesting, item: Id, home: Home) -> Bool {
  nesting.shows_at(item, home.parent, home.position)
    and home.step == step_to(nesting, home.parent, home.position)
}

// Each item's list has each of its homes once, and nothing else.
spec fn are_homes(nesting: Nesting, homes: Map<Id, List<Home>>) -> Bool {
  every item: Id {
    every home: Home {
      homes_of(homes, item).count_of(home) == Int(is_home(nesting, item, home))
    }
  }
}

// How far a walk over the parents has got: through those that are `done`, and up to this child.
spec data Progress { done: List<Id>, parent: Id, position: Int }

spec fn Progress.has_passed(self, home: Home) -> Bool {
  @done.has(home.parent) or (home.parent == @parent and 0 <= home.position < @position)
}

spec fn has_found(nesting: Nesting, homes: Map<Id, List<Home>>, progress: Progress) -> Bool {
  every item: Id {
    every home: Home {
      homes_of(homes, item).count_of(home)
        == Int(is_home(nesting, item, home) and progress.has_passed(home))
    }
  }
}

spec fn home_at(nesting: Nesting, parent: Id, position: Int) -> Home {
  require 0 <= position < nesting.children(parent).size

  Home { parent, position, step: step_to(nesting, parent, position) }
}

proof fn mirror_has_two_homes(nesting: Nesting, homes: Map<Id, List<Home>>, item: Id) {
  require are_homes(nesting, homes)
  claim nesting.mirrors(item) == (homes_of(homes, item).size > 1)

  list = homes_of(homes, item)
  if list.size > 1 {
    prove list.count_of(list[0]) == 1 and list.count_of(list[1]) == 1 and list[0] != list[1]
    (one, other) = ((list[0].parent, list[0].position), (list[1].parent, list[1].position))
    prove one != other
      and nesting.shows_at(item, one.0, one.1)
      and nesting.shows_at(item, other.0, other.1)
  } else {
    prove every row: (Id, Int) {
      if nesting.shows_at(item, row.0, row.1) {
        list.size == 1 and row == (list[0].parent, list[0].position)
      }
    } by {
      prove list.count_of(home_at(nesting, row.0, row.1)) == 1
    }
  }
}
