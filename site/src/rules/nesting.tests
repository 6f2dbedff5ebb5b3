fn appearances(items: [Id]) -> List<Appearance> { items.map(item => Appearance { item }) }

fn items_under(nesting: Nesting, parent: Id) -> List<Id> {
  nesting.children(parent).map(child => child.item)
}

// Items 1 and 2 both hold 3, which holds 4.
fn diamond() -> Nesting {
  var nesting = Nesting()
  nesting.insert(root, 0, appearances([1, 2]))
  nesting.insert(1, 0, appearances([3]))
  nesting.insert(2, 0, appearances([3]))
  nesting.insert(3, 0, appearances([4]))
  nesting
}

test "a mirrored item is listed once, where a reader first meets it" {
  nesting = diamond()
  expect nesting.items_in(nesting.children(root)).keys() == [1, 3, 4, 2]
}

test "a branch can't be mirrored into itself, at any depth" {
  var nesting = diamond()
  expect nesting.insert(each(2, 3, 4), 0, appearances([2])) fails InsideItself {}
}

test "an item can appear twice under one parent" {
  var nesting = diamond()
  nesting.insert(1, 1, appearances([3]))
  expect items_under(nesting, 1) == [3, 3]
}

test "a move into itself through a mirror is refused" {
  var nesting = diamond()

  // Item 4 is under 2, which is outside 1, but it's under 1 as well.
  expect nesting.move(root, 0, 1, 4, 0) fails InsideItself {}
  expect items_under(nesting, root) == [1, 2]
  expect nesting.move(root, 0, 1, 2, 1) == 1
  expect items_under(nesting, root) == [2] and items_under(nesting, 2) == [3, 1]
}

test "rows move among their siblings" {
  (at, expected) = each((0, [2, 3, 1, 4]), (2, [1, 2, 3, 4]), (3, [1, 2, 3, 4]), (4, [1, 4, 2, 3]))
  var nesting = Nesting()
  nesting.insert(root, 0, appearances([1, 2, 3, 4]))
  landed = nesting.move(root, 1, 3, root, at)
  expect items_under(nesting, root).map(item => Int(item)) == expected and expected[landed] == 2
}

test "removing one appearance leaves the branch whole in the other" {
  var nesting = diamond()
  nesting.remove(1, 0, 1)
  expect nesting.items_in(nesting.children(1)).is_empty()
  expect nesting.items_in(nesting.children(2)).keys() == [3, 4]
}

test "folding one appearance leaves the other unfolded" {
  var nesting = diamond()
  nesting.set_folded(1, 0, true)
  expect nesting.children(1)[0].is_folded and not nesting.children(2)[0].is_folded
}
