// The proof that a line reads back as it was written. Nothing here is built into the page.
part of lines

// That goes for any words, even those that look like a checkbox or a tag.
pub proof fn reads_back(line: Line) {
  claim read(write(line)) == line

  text = write(line)
  margin_is_read(text, line.indent)
  checkbox_is_cut(
    without_bullet(text[line.indent..]),
    line.content.mark,
    line.content.text,
    line.tag,
  )
  tag_is_cut(line.content.text, line.tag)
  escape_is_undone(line.content.text)
}

proof fn margin_is_read(text: Str, indent: Size) {
  require indent < text.size and text[indent] == '-' and every at in 0..indent { text[at] == ' ' }
  claim text.bytes.skip(0, blanks) == indent
  claim text.bytes[..indent].sum(byte => if byte == '\t' { tab_width } else { 1 }) == indent
}

proof fn checkbox_is_cut(text: Str, mark: Mark, words: Str, tag: Tag?) {
  spec rest = with_tag(escape(words), tag)
  claim if text == "{checkbox(mark)}{rest}" {
    cut_checkbox(text).0 == mark and cut_checkbox(text).1 == rest
  }
}

proof fn tag_is_cut(words: Str, tag: Tag?) {
  spec cut = cut_tag(with_tag(escape(words), tag))
  claim cut.0 == escape(words) and cut.1 == tag
}

proof fn escape_is_undone(words: Str) { claim unescape(escape(words)) == words }

spec fn without_backslashes(text: Str) -> Str {
  decreases text.size

  shorter = text.strip_suffix(`\`) else return text
  without_backslashes(shorter)
}

spec fn joined(texts: [List<u8>]) -> [u8] { texts.flat_map(text => text + "\n".bytes) }

spec fn are_written(texts: [List<u8>], lines: [Line]) -> Bool {
  texts.size == lines.size
    and every at, line in lines { write(line) returns _ and write(line).bytes == texts[at] }
}

proof fn all_read_back(text: Str, written: [List<u8>], lines: [Line]) {
  require text == joined(written) and are_written(written, lines)
  claim if every line in lines { is_one_line(line.content.text) } { read_all(text) == lines }

  if every line in lines { is_one_line(line.content.text) } {
    prove every at, each in written { is_one_line(each) and each.size > 0 and each[0] < 128 } by {
      is_a_line(lines[at])
    }

    splits_back(written)
    prove text.lines().size == lines.size
    prove every at, each in text.lines() {
      each == write(lines[at]) and not each.is_blank() and read(each) == lines[at]
    } by {
      is_a_line(lines[at])
      reads_back(lines[at])
    }
  }
}

proof fn is_a_line(line: Line) {
  require is_one_line(line.content.text)

  spec text = write(line)
  claim is_one_line(text) and text.size > 0 and text[0] < 128
  claim not text.is_blank()

  prove text[line.indent] == '-'
  utf8_chars_cut(text, line.indent)
  prove utf8_chars(text.bytes[line.indent..]).has('-')
}

proof fn splits_back(texts: [List<u8>]) {
  require every text in texts { is_one_line(text) }
  claim joined(texts).line_list() == texts

  if texts.size > 0 {
    splits_back(texts[1..])
    prove joined(texts) == texts[0] + "\n".bytes + joined(texts[1..])
  }
}
