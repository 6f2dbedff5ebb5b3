// One line of an outline's text. It's a Markdown list, with tags that tie mirrors together:
//
//     - Launch
//       - Checklist {#7}
//         - [ ] Proofread
//     - Monday meeting
//       - Checklist {mirror of #7}
part lines_proofs

import ./nesting { Id }
import ./outline { Content, Mark, is_one_line }

// A mirrored branch is written out at its `first` appearance, and only named at each `repeat`.
pub type Tag = first(Id) | repeat(Id)

pub data Line { indent: Size, content: Content, tag: Tag? = none }

const tab_width = 4
const blanks = ascii_set(" \t")
const backslash = ascii_set(`\`)

pub fn write_all(lines: [Line]) -> Text {
  claim if every line in lines { is_one_line(line.content.text) } { read_all(result) == lines }

  var text = ""
  spec var written = List<List<u8>>()
  for at, line in lines {
    // The text so far is the written lines, each with a line break after it.
    invariant text == joined(written) and are_written(written, lines[..at])

    one = write(line)
    text.add("{one}\n")
    spec written += [one.bytes]
  }

  proof all_read_back(text, written, lines)
  text
}

pub fn read_all(text: Str) -> List<Line> { filled(text).map(line => read(line)) }

pub fn filled(text: Str) -> List<Str> { text.lines().filter(line => not line.is_blank()) }

fn write(line: Line) -> Text {
  words = with_tag(escape(line.content.text), line.tag)
  "{" ".repeat(line.indent)}- {checkbox(line.content.mark)}{words}"
}

table checkbox(mark: Mark) -> Str {
  :note => ""
  :open => "[ ] "
  :done => "[x] "
}

fn with_tag(words: Str, tag: Tag?) -> Text {
  match tag {
    some(:first(label)) => "{words} \{#{label}}"
    some(:repeat(label)) => "{words} \{mirror of #{label}}"
    none => words
  }
}

// Any line can be read, so that lists from other programs can be pasted too.
pub fn read(text: Str) -> Line {
  margin = text.bytes.skip(0, blanks)
  indent = text.bytes[..margin].sum(byte => if byte == '\t' { tab_width } else { 1 })
  (mark, rest) = cut_checkbox(without_bullet(text[margin..]))
  (words, tag) = cut_tag(rest)
  Line { indent, content: Content { text: unescape(words), mark }, tag }
}

// What a line has after its bullet and its checkbox.
pub fn words_and_tag(text: Str) -> Str {
  cut_checkbox(without_bullet(text[text.bytes.skip(0, blanks)..])).1.trim()
}

fn without_bullet(text: Str) -> Str {
  after_word(text, "-") else after_word(text, "*") else after_word(text, "•") else text
}

fn cut_checkbox(text: Str) -> (Mark, Str) {
  if after_word(text, "[ ]") is some(rest) { return (:open, rest) }
  if (after_word(text, "[x]") else after_word(text, "[X]")) is some(rest) { return (:done, rest) }
  (:note, text)
}

// An editor may have trimmed the space after a word that ends its line.
fn after_word(text: Str, word: Str) -> Str? {
  rest = try text.strip_prefix(word)
  if rest.is_empty() { rest } else { rest.strip_prefix(" ") }
}

fn cut_tag(text: Str) -> (Str, Tag?) {
  (before, some(inside)) = text.cut_last('{') else return (text, none)
  tag = read_tag(inside) else return (text, none)
  (before.strip_suffix(" ") else before, tag)
}

fn read_tag(text: Str) -> Tag? {
  (kind, digits) = (try text.trim().strip_suffix("}")).cut('#')
  label = try Id.of(try (try digits).parse_digits(10))
  match kind {
    "" => :first(label)
    "mirror of " => :repeat(label)
    else => none
  }
}

// Words that would be mistaken for a checkbox or a tag get a backslash at that end. So do those
// that have backslashes there already, so that reading can always take one off.
fn escape(text: Str) -> Text {
  opening = if starts_like_checkbox(text) { `\` } else { "" }
  closing = if ends_like_tag(text) { `\` } else { "" }
  "{opening}{text}{closing}"
}

fn unescape(text: Str) -> Str {
  opened = if starts_like_checkbox(text) { text.strip_prefix(`\`) else text } else { text }
  if ends_like_tag(opened) { opened.strip_suffix(`\`) else opened } else { opened }
}

fn starts_like_checkbox(text: Str) -> Bool {
  cut_checkbox(text[text.bytes.skip(0, backslash)..]).0 != :note
}

fn ends_like_tag(text: Str) -> Bool {
  claim result == (cut_tag(without_backslashes(text)).1 is not none)

  var bare = text
  while bare.strip_suffix(`\`) is some(shorter) {
    invariant without_backslashes(bare) == without_backslashes(text)

    bare = shorter
  }

  cut_tag(bare).1 is not none
}
