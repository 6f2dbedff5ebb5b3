import ./model { Growth, all_places, doubling, grown }

test "the atlas has every place of every item, in reading order" (steps: List<Growth>) {
  outline = grown(steps)
  atlas = Atlas(outline.nesting)
  everywhere = all_places(outline)
  for item in 1..outline.next_id {
    expected = everywhere.filter(place => place.item() == item)
    expect atlas.places(item, most_places) == expected
    expect atlas.place_count(item) == expected.size
  }
}

test "an appearance under a deleted parent doesn't make a mirror" {
  var nesting = Nesting()
  nesting.insert(root, 0, [Appearance { item: 1 }, Appearance { item: 2 }])
  nesting.insert(1, 0, [Appearance { item: 2 }])
  expect Atlas(nesting).is_mirrored(2)
  nesting.remove(root, 0, 1)
  expect not Atlas(nesting).is_mirrored(2)
  expect Atlas(nesting).place_count(1) == 0 and Atlas(nesting).places(1, 9).is_empty()
}

test "more places than could ever be listed are counted up to the limit" {
  atlas = Atlas(doubling(80).nesting)
  expect atlas.place_count(10) == 1024 and atlas.place_count(80) == most_places
  expect atlas.places(80, 5).size == 5
}
