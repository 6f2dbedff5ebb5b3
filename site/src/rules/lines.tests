const awkward: List<Text> = [
  "[ ]",
  "[x]",
  `{#1}`,
  `{mirror of #2}`,
  `\`,
  " ",
  "-",
  "é",
  `{`,
  "}",
  "\t",
]

test "a line reads back as it was written" (pieces: List<u8>, indent: u8, mark: Mark, tag: Tag?) {
  text = pieces.map(piece => awkward[Int(piece) % awkward.size]).join("")
  line = Line { indent, content: Content { text, mark }, tag }
  expect read(write(line)) == line
}

expect write(Line { indent: 2, content: Content { text: "Pack", mark: :open }, tag: :repeat(7) })
  == `  - [ ] Pack {mirror of #7}`

test "lines from other programs are understood" {
  expect read("\t* [X] Done") == Line { indent: 4, content: Content { text: "Done", mark: :done } }
  expect read("• Dot").content.text == "Dot"
  expect read("-5 degrees").content.text == "-5 degrees"
  expect read(`C:\notes\`).content.text == `C:\notes\`
  expect read(`Heading {#intro}`).content.text == `Heading {#intro}`
  expect read("- [ ]").content == Content { mark: :open }
}
