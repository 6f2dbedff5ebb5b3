// Getting around. Nothing here changes what the outline says.
part of editor

pub fn Editor.go_up(edit self, from: Place, column: Int) {
  if @row_above(from) is some(above) { @type_at_column(above, column) }
}

pub fn Editor.go_down(edit self, from: Place, column: Int) {
  if @row_below(from) is some(below) { @type_at_column(below, column) }
}

// A column counts characters, so that the caret never lands inside one.
fn Editor.type_at_column(edit self, place: Place, column: Int) {
  var before = "", count = 0
  for character in @outline.text(place.item()).chars {
    if count == column { break }
    before.push_char(character)
    count += 1
  }

  @cursor = :typing(place, before.size)
}
