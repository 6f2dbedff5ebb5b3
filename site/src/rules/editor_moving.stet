// Getting around. Nothing here changes what the outline says.
part of editor

pub fn Editor.go_up(edit self, from: Place, column: Int) {
  if @row_above(from) is some(above) { @type_at_column(above, column) }
}

pub fn Editor.go_down(edit self, from: Place, column: Int) {
  if @row_below(from) is some(below) { @type_at_column(below, column) }
}

// Types in the selected row, or else in the first, which is added if need be.
pub fn Editor.start_typing(edit self) {
  place = @cursor.place() else @row_below(@zoom) else return @add_last_row()
  @type_at_end(place)
}

// A column counts characters, so that the caret never lands inside one.
fn Editor.type_at_column(edit self, place: Place, column: Int) {
  var before = "", count = 0
  for character in @outline.text(place.item()).chars {
    if count == column { break }
    before.push_char(character)
    count += 1
  }

  @cursor = :typing(place, before.size)
}

pub fn Editor.set_folded(edit self, place: Place, is_folded: Bool) {
  claim differs_only_under(old @outline, @outline, [])

  if @child_count(place) == 0 { return }
  @outline.nesting.set_folded(place.parent().item(), @position(place), is_folded)
  if is_folded and @cursor.is_beneath(place) { @cursor = :selecting(place, place, Set()) }

  // A row inside a mirrored branch folds in each of its places, and the cursor may be in another.
  if is_folded { @settle() }
}

pub fn Editor.set_run_folded(edit self, run: Run, is_folded: Bool) {
  for position in run.start..run.end {
    if run.has(position) { @set_folded(@child(run.parent, position), is_folded) }
  }
}

// Folds or unfolds every branch beneath the title.
pub fn Editor.set_all_folded(edit self, is_folded: Bool) {
  parents = @outline.nesting.items_in([Appearance { item: @zoom.item() }])
  for parent in parents {
    for position in 0..@outline.children(parent).size {
      @outline.nesting.set_folded(parent, position, is_folded)
    }
  }

  @settle()
}

// Whoever was typing goes on in the first row, or in the title if there are no rows.
pub fn Editor.zoom_in(edit self, place: Place) {
  @zoom = place
  if @cursor != :nowhere { @type_at_end(@row_below(place) else place) }
}

// Whoever was typing goes on in the branch that they've come out of.
pub fn Editor.zoom_out(edit self, depth: Int) {
  if not 0 <= depth < @zoom.depth() { return }
  if @cursor != :nowhere { @type_at_end(@zoom.ancestor(depth + 1)) }
  @zoom = @zoom.ancestor(depth)
}

pub fn Editor.zoom_to(edit self, place: Place) {
  if @zoom.is_beneath(place) { @zoom_out(place.depth()) } else { @zoom_in(place) }
}

pub fn Editor.go_to(edit self, place: Place) {
  @uncover(place)
  @type_at_end(place)
}

// Goes round the places of one item, or the first thousand of them.
pub fn Editor.go_to_next_place(edit self, from: Place) {
  all = Atlas(@outline.nesting).places(from.item(), 1000)
  next = if all.find(from) is some(position) { (position + 1) % all.size } else { 0 }
  @go_to(all[next])
}

// Zooms out and unfolds just as far as it takes to show a row.
fn Editor.uncover(edit self, place: Place) {
  @zoom = @zoom.shared_with(place.parent())
  for depth in @zoom.depth() + 1..place.depth() { @set_folded(place.ancestor(depth), false) }
}

// Mends the zoom and the cursor after rows have gone or been folded away, as by another tab.
pub fn Editor.settle(edit self) {
  @zoom = @zoom.surviving(@outline.nesting)
  is_sound = match @cursor {
    :nowhere => true
    :typing(place, _) => place == @zoom or @is_unfolded_in_zoom(place)
    :selecting(anchor, head, _) => @is_unfolded_in_zoom(anchor) and @is_unfolded_in_zoom(head)
  }

  if not is_sound { @cursor = :nowhere }
}

// Whether a row exists beneath the title, with no fold on the way. It may still be hidden as done.
fn Editor.is_unfolded_in_zoom(self, place: Place) -> Bool {
  if not place.is_beneath(@zoom) or place.surviving(@outline.nesting) != place { return false }
  for depth in @zoom.depth() + 1..place.depth() {
    if @fold(place.ancestor(depth)) == :folded { return false }
  }

  true
}
