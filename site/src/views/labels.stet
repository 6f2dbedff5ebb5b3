// Small pieces that name an item or a place.
import ../notebook
import ../rules/nesting { Id }
import ../rules/places { Place }
import ../rules/search
import ./words

// An item's words, with those of a query marked.
pub view ItemLabel(item: Id, query: Str) {
  <span class="item-label" class.done={notebook.outline.mark(item) == :done}>
    for number, piece in search.pieces(words.title(notebook.outline, item), query) key number {
      if piece.is_match { <mark>{piece.text}</mark> } else { {piece.text} }
    }
  </span>
}

// The way down to a place, with each mirror on it in its own color.
pub view Trail(to: Place) {
  <span class="trail">
    if to.depth() == 1 { "Top level" }
    for depth, step in to.steps if depth < to.depth() - 1 key depth {
      if depth > 0 { " › " }
      <span class={words.tint(step.item)} class.mirror={notebook.atlas.is_mirrored(step.item)}>
        {words.shortened(words.title(notebook.outline, step.item), 40)}
      </span>
    }
  </span>
}
