fn appearances(items: [Id]) -> List<Appearance> { items.map(item => Appearance { item }) }

fn items_under(nesting: Nesting, parent: Id) -> List<Id> {
  nesting.children(parent).map(child => child.item)
}

// Items 1 and 2 both hold 3, which holds 4.
fn diamond() -> Nesting {
  var nesting = Nesting()
  nesting.insert(root, 0, appearances([1, 2]))
  nesting.insert(1, 0, appearances([3]))
  nesting.insert(2, 0, appearances([3]))
  nesting.insert(3, 0, appearances([4]))
  nesting
}

test "a mirrored item is listed once, where a reader first meets it" {
  nesting = diamond()
  expect nesting.items_in(nesting.children(root)).keys() == [1, 3, 4, 2]
}

test "a branch can't be mirrored into itself, at any depth" {
  var nesting = diamond()
  expect nesting.insert(each(2, 3, 4), 0, appearances([2])) fails InsideItself {}
}

test "an item can appear twice under one parent" {
  var nesting = diamond()
  nesting.insert(1, 1, appearances([3]))
  expect items_under(nesting, 1) == [3, 3]
}
