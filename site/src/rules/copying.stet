// Writes branches out as indented text.
import ./atlas { Atlas }
import ./lines { Line, Tag }
import ./nesting { Appearance, Id, root }
import ./outline { Outline }

const indent_width = 2

pub fn text_of(outline: Outline, tops: [Appearance]) -> Text {
  lines.write_all(lines_of(outline, tops))
}

// An item is tagged even if its other appearances are outside these branches, so that it can join
// them again when it's pasted.
fn lines_of(outline: Outline, tops: [Appearance]) -> List<Line> {
  atlas = Atlas(outline.nesting)
  var copied = List<Line>()
  var written = Set<Id>()
  var waiting = tops.reversed().map(top => (top.item, 0))
  while waiting.pop() is some((item, indent)) {
    is_first = written.add(item)
    tag: Tag? = if not is_first {
      :repeat(item)
    } else if atlas.is_mirrored(item) {
      :first(item)
    } else {
      none
    }

    copied.push(Line { indent, content: outline.contents[item], tag })
    if is_first {
      for child in reverse outline.children(item) {
        waiting.push((child.item, indent + indent_width))
      }
    }
  }

  copied
}

pub fn whole_text(outline: Outline) -> Text { text_of(outline, outline.children(root)) }
