import ./copying { text_of, whole_text }
import ./editor { Editor }
import ./lines { Line, Tag }
import ./model { Growth, grown }
import ./nesting { root }
import ./outline { Mark }
import ./scenes { editing, place_of }

type Label = Int where 1 <= it <= 3
type Tagging = plain | first(Label) | repeat(Label)

fn line_of(is_a: Bool, mark: Mark, tagging: Tagging) -> Line {
  tag: Tag? = match tagging {
    :plain => none
    :first(label) => :first(label)
    :repeat(label) => :repeat(label)
  }

  Line { indent: 0, content: Content { text: if is_a { "a" } else { "b" }, mark }, tag }
}

// With no indents, each line is one of the rows at the top, so the rows say what became of it.
test "a line is reported just when its row isn't what it says" (
  drawn: List<(Bool, Mark, Tagging)>,
) {
  pasted = drawn.map(((is_a, mark, tagging)) => line_of(is_a, mark, tagging))
  var editor = editing("a / [ ] b", "b")
  losses = editor.paste(lines.write_all(pasted))

  rows = editor.outline.children(root).map(row => row.item)
  var expected = Losses {}
  for number, line in pasted {
    item = rows[2 + number]
    quote: Text = match line.tag else continue {
      :first(label) => "{line.content.text} \{#{label}}"
      :repeat(label) => "{line.content.text} \{mirror of #{label}}"
    }

    if rows.count(other => other == item) == 1 { expected.unmirrored.push(quote) }
    if editor.outline.contents[item] != line.content { expected.overruled.push(quote) }
  }

  expect losses == expected
}

test "a whole outline loses nothing, in a new one or in itself" (steps: List<Growth>) {
  source = grown(steps)
  var editor = Editor { outline: each(Outline(), source) }
  expect editor.paste(whole_text(source)) == Losses {}
}

test "a line that has since left a cut mirror's branch doesn't arrive, so isn't reported" {
  var editor = editing(`a {#1} /   b {#2} / a {mirror of #1} / b {mirror of #2}`, "a")
  text = text_of(editor.outline, editor.outline.children(root)[..1])
  editor.outline.nesting.remove(root, 0, 1)
  editor.outline.nesting.remove(place_of(editor, "a").item(), 0, 1)
  expect editor.paste(text, was_cut: true) == Losses {}
}
