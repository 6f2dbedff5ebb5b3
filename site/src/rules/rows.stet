// Lays an outline out as the rows that a reader sees.
import ./nesting { Nesting }
import ./places { Place, steps_under }

// Mirrors inside mirrors can unfold into billions of rows, so the layout stops here.
pub const most_rows = 20_000

pub type Fold = leaf | folded | unfolded

pub data Row { key id: Text, place: Place, fold: Fold }

pub fn under(nesting: Nesting, top: Place, limit: Int = most_rows) -> List<Row> {
  var rows = List<Row>(), waiting = children(nesting, top).reversed()
  while rows.size < limit and waiting.pop() is some(row) {
    if row.fold == :unfolded { waiting.append(children(nesting, row.place).reversed()) }
    rows.push(row)
  }

  rows
}

fn children(nesting: Nesting, parent: Place) -> List<Row> {
  var rows = List<Row>()
  for position, step in steps_under(nesting, parent.item()) {
    place = parent.then(step)
    rows.push(Row { id: place.key(), place, fold: fold_at(nesting, parent, position) })
  }

  rows
}

pub fn fold_at(nesting: Nesting, parent: Place, position: Int) -> Fold {
  appearance = nesting.children(parent.item())[position]
  if nesting.children(appearance.item).is_empty() { return :leaf }
  if appearance.is_folded { :folded } else { :unfolded }
}
