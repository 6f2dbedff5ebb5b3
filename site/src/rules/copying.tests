import ./model { doubling }

test "a mirrored branch is written out once" {
  expect whole_text(doubling(2)).lines() == [
    `- [ ] Level 1 {#1}`,
    `  - [ ] Level 2 {#2}`,
    `  - [ ] Level 2 {mirror of #2}`,
    `- [ ] Level 1 {mirror of #1}`,
  ]
}

test "a branch is tagged when its mirror isn't copied with it" {
  outline = doubling(1)
  expect text_of(outline, outline.children(root)[1..]) == "- [ ] Level 1 \{#1}\n"
}

expect whole_text(Outline()) == ""
