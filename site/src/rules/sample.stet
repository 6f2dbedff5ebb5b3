// The outline that a first visit starts with.
import ./nesting { root }
import ./outline { Outline }
import ./pasting

const text: Str = embed "sample.txt"

pub fn bakery() -> Outline {
  var outline = pasting.outline_of(text) catch _ { panic("the sample has no loop") }

  // The meeting's checklist starts unfolded, so that both appearances can be seen at once.
  meeting = outline.children(root)[1].item
  outline.nesting.set_folded(meeting, 1, false)
  outline.nesting.set_folded(root, 2, true)
  outline
}
