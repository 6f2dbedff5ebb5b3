// The lines of a pasted text that didn't arrive as they were written.
import ./atlas { Atlas }
import ./lines
import ./nesting { Id }
import ./outline { Content, Outline, one_line }

// Each line is given by its words and its tag, as the text has them.
pub data Losses {
  // Those with a tag, whose bullets aren't mirrors.
  unmirrored: List<Text> = [],

  // The repeats whose words or checkboxes aren't their bullets'.
  overruled: List<Text> = [],
}

// `bullets` has what each line became, if it arrived. A `standing` branch is meant to overrule the
// text, so that's no loss.
pub fn Losses.of(text: Str, bullets: [Id?], standing: Set<Id>, after: Outline) -> Losses {
  atlas = Atlas(after.nesting)
  var losses = Losses {}
  for number, written in lines.filled(text) {
    line = lines.read(written)
    (some(tag), some(bullet)) = (line.tag, bullets[number]) else continue
    if not atlas.is_mirrored(bullet) { losses.unmirrored.push(lines.words_and_tag(written)) }

    content = Content { text: one_line(line.content.text), mark: line.content.mark }
    if tag is :repeat(label) and not standing.has(label) and content != after.contents[bullet] {
      losses.overruled.push(lines.words_and_tag(written))
    }
  }

  losses
}
