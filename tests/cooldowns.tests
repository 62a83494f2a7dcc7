import ./helpers { bag_of, deal }

test "repeats stay apart across refills" (seed: Int) {
  var bag = bag_of(seed, [('a', 1, 3), ('b', 1, 3), ('c', 1, 3), ('d', 1, 3), ('e', 1, 3)])
  draws = deal(edit bag, 50)
  for at, draw in draws {
    expect not draw.broke_cooldown()
    expect draws[..at].last_items(3).all(earlier => earlier.item != draw.item)
  }
}

test "a cooldown breaks when nothing else is left, and the draw says by how much" {
  var bag = bag_of(1, [('a', 2, 3)])
  draws = deal(edit bag, 3)
  expect draws.map(draw => draw.early_by) == [0, 3, 3]
  expect draws.map(draw => draw.broke_cooldown()) == [false, true, true]
}

test "when all are cooling, the one that's closest to ready is dealt" (seed: Int) {
  var bag = bag_of(seed, [('a', 1, 9), ('b', 1, 9), ('c', 1, 9)])
  first = deal(edit bag, 3)
  second = deal(edit bag, 3)
  expect second.map(draw => draw.item) == first.map(draw => draw.item)
  expect second.all(draw => draw.early_by == 7)
}

test "a new cooldown begins next round, and counts from the item's latest draw" {
  var bag = bag_of(1, [('a', 2, 0)])
  _ = bag.draw()
  bag.set('a', 1, cooldown: 4)
  expect deal(edit bag, 2).map(draw => draw.early_by) == [0, 4]
  bag.set('a', 1, cooldown: 0)
  expect bag.draw()?.early_by == 0
}

test "a cooldown may be as long as a Size" {
  var bag = bag_of(1, [('a', 1, Size.largest())])
  expect deal(edit bag, 2).map(draw => draw.early_by) == [0, Size.largest()]
}

test "removing an item and adding it again doesn't cut its cooldown short" {
  var bag = bag_of(1, [('a', 1, 5)])
  _ = bag.draw()
  bag.remove('a')
  bag.set('b')
  _ = deal(edit bag, 2)
  bag.set('c')
  bag.set('a', 1, 5)
  last = deal(edit bag, 3)[2]
  expect last.item == 'a' and last.early_by == 1
}
