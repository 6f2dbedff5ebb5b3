// Lays out a drawing of all the ways from the top of the outline down to one item.
import ./atlas { Atlas }
import ./nesting { Id, Nesting, root }

// Past this many links, a drawing is only a tangle.
const most_links = 24

// `across` is a share of the drawing's width.
pub data Spot { level: Int, across: F64 }
pub data Node { key item: Id, spot: Spot }

// A line from one level to the next, on its way to `item`.
pub data Segment { item: Id, from: Spot, to: Spot }

pub data Diagram {
  nodes: List<Node> = [],
  segments: List<Segment> = [],
  levels: Int = 0,
  columns: Int = 1,
}

data Link { parent: Id, child: Id }

// Each level has a slot for each of its items, and for each item that a line passes through to.
pub fn leading_to(nesting: Nesting, atlas: Atlas, item: Id) -> Diagram? {
  links = links_among(nesting, atlas.with_ancestors([item]))
  if links.size > most_links { return none }

  levels = levels_of(links)
  var diagram = Diagram {}, slots = Set.of([root])
  for level in 0..=try levels.get(item) {
    steps = slots.keys().flat_map(slot => steps_down(links, slot, levels[slot] == level))
    below = Set.of(steps.map(step => step.child))
    for slot in slots {
      if levels[slot] == level {
        diagram.nodes.push(Node { item: slot, spot: spot(slots, slot, level) })
      }
    }

    for step in steps {
      (from, to) = (spot(slots, step.parent, level), spot(below, step.child, level + 1))
      diagram.segments.push(Segment { item: step.child, from, to })
    }

    diagram.levels += 1
    diagram.columns = max(diagram.columns, below.size)
    slots = below
  }

  diagram
}

fn links_among(nesting: Nesting, items: Set<Id>) -> List<Link> {
  items.keys().flat_map(parent => {
    nesting.children(parent)
      .filter(child => items.has(child.item))
      .map(child => Link { parent, child: child.item })
  })
}

// An item goes one level below the lowest of its parents. Each pass settles at least one level.
fn levels_of(links: [Link]) -> Map<Id, Int> {
  var levels = Map<Id, Int>()
  levels[root] = 0
  for _ in links {
    for link in links {
      levels[link.child] = max(levels.get(link.child) else 0, (levels.get(link.parent) else 0) + 1)
    }
  }

  levels
}

fn steps_down(links: [Link], slot: Id, has_arrived: Bool) -> List<Link> {
  if has_arrived {
    links.filter(link => link.parent == slot)
  } else {
    [Link { parent: slot, child: slot }]
  }
}

fn spot(slots: Set<Id>, slot: Id, level: Int) -> Spot {
  position = slots.position(slot) else panic("each step joins two slots")
  Spot { level, across: (F64(position) + 0.5) / F64(slots.size) }
}
