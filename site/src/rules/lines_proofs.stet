// The proof that a line reads back as it was written. Nothing here is built into the page.
part of lines

// That goes for any words, even those that look like a checkbox or a tag.
pub proof fn reads_back(line: Line) {
  claim read(write(line)) == line

  text = write(line)
  margin_is_read(text, line.indent)
  checkbox_is_cut(
    without_bullet(text[line.indent..]),
    line.content.mark,
    line.content.text,
    line.tag,
  )
  tag_is_cut(line.content.text, line.tag)
  escape_is_undone(line.content.text)
}

proof fn margin_is_read(text: Str, indent: Size) {
  require indent < text.size and text[indent] == '-' and every at in 0..indent { text[at] == ' ' }
  claim text.bytes.skip(0, blanks) == indent
  claim text.bytes[..indent].sum(byte => if byte == '\t' { tab_width } else { 1 }) == indent
}

proof fn checkbox_is_cut(text: Str, mark: Mark, words: Str, tag: Tag?) {
  spec rest = with_tag(escape(words), tag)
  claim if text == "{checkbox(mark)}{rest}" {
    cut_checkbox(text).0 == mark and cut_checkbox(text).1 == rest
  }
}

proof fn tag_is_cut(words: Str, tag: Tag?) {
  spec cut = cut_tag(with_tag(escape(words), tag))
  claim cut.0 == escape(words) and cut.1 == tag
}

proof fn escape_is_undone(words: Str) { claim unescape(escape(words)) == words }

spec fn without_backslashes(text: Str) -> Str {
  decreases text.size

  shorter = text.strip_suffix(`\`) else return text
  without_backslashes(shorter)
}
