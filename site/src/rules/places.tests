test "twins have different places, which outlast a change to their other siblings" {
  var nesting = Nesting()
  nesting.insert(root, 0, [Appearance { item: 1 }, Appearance { item: 2 }, Appearance { item: 1 }])
  (first, second) = (Place {}.child(nesting, 0), Place {}.child(nesting, 2))
  expect first.item() == second.item() and first.key() != second.key()

  nesting.remove(root, 1, 2)
  expect second.position(nesting) == 1 and second.surviving(nesting) == second

  nesting.remove(root, 1, 2)
  expect second.position(nesting) is none and second.surviving(nesting).is_top()
}
