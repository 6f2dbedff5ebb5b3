// Lays an outline out as the rows that a reader sees.
import ./hiding { Veil }
import ./nesting { Id, Nesting }
import ./places { Place, Step, steps_under }

// Mirrors inside mirrors can unfold into billions of rows, so the layout stops here.
pub const most_rows = 20_000

pub type Fold = leaf | folded | unfolded

// `hidden` is how many of its own children the veil hides, if it's unfolded.
pub data Row { key id: Text, place: Place, fold: Fold, hidden: Int = 0 }

pub fn under(
  nesting: Nesting,
  top: Place,
  veil: Veil = Veil {},
  limit: Int = most_rows,
) -> List<Row> {
  // Hidden rows don't count toward the limit, so they mustn't be gone through again in each of
  // their parent's places. An item has the same children in all of those, unless one is spared.
  var usual = Map<Id, List<Child>>()
  sparing = Set.of(veil.spared.map(place => place.parent()))

  var rows = List<Row>(), waiting = stacked(top, children(nesting, top, veil))
  while rows.size < limit and waiting.pop() is some(row) {
    if row.fold != :unfolded {
      rows.push(row)
      continue
    }

    item = row.place.item()
    is_usual = sparing.is_empty() or not sparing.has(row.place)
    if is_usual and not usual.has(item) { usual[item] = children(nesting, row.place, veil) }
    showing = if is_usual { usual[item] } else { children(nesting, row.place, veil) }
    waiting.append(stacked(row.place, showing))
    rows.push(Row { ..row, hidden: nesting.children(item).size - showing.size })
  }

  rows
}

data Child { step: Step, fold: Fold }

fn children(nesting: Nesting, parent: Place, veil: Veil) -> List<Child> {
  var showing = List<Child>()
  for position, step in steps_under(nesting, parent.item()) {
    if not veil.hides(parent, step) {
      showing.push(Child { step, fold: fold_at(nesting, parent, position) })
    }
  }

  showing
}

// The first of the rows goes on top.
fn stacked(parent: Place, showing: [Child]) -> List<Row> {
  showing.reversed().map(child => {
    place = parent.then(child.step)
    Row { id: place.key(), place, fold: child.fold }
  })
}

pub fn fold_at(nesting: Nesting, parent: Place, position: Int) -> Fold {
  appearance = nesting.children(parent.item())[position]
  if nesting.children(appearance.item).is_empty() { return :leaf }
  if appearance.is_folded { :folded } else { :unfolded }
}
