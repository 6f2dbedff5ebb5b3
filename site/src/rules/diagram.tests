import ./model { doubling }
import ./pasting { outline_of }

test "a line that skips a level goes round what's there" {
  outline = outline_of("A\n  B \{#2}\n  Unrelated\nB \{mirror of #2}")
  diagram = leading_to(outline.nesting, Atlas(outline.nesting), 2) else panic("it's small")
  expect diagram.nodes.map(node => (node.item, node.spot.level, node.spot.across))
    == [(0, 0, 0.5), (1, 1, 0.25), (2, 2, 0.5)]
  expect diagram.segments.map(line => (line.from.across, line.to.across))
    == [(0.5, 0.25), (0.5, 0.75), (0.25, 0.5), (0.75, 0.5)]
}

test "a tangle isn't drawn" {
  nesting = doubling(13).nesting
  expect leading_to(nesting, Atlas(nesting), 12) is not none
  expect leading_to(nesting, Atlas(nesting), 13) is none
}
