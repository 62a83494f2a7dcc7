import ./helpers { bag_of, deal }

// The longest run without an item in the bag's next draws.
fn longest_seen(items: [Char], item: Char) -> Int {
  items.split_where(each => each == item).map(run => run.size).max() else 0
}

test "without cooldowns, the limit is met and never passed" {
  var bag = bag_of(1, [('a', 3, 0), ('b', 2, 0), ('c', 1, 0)])
  limits = bag.items().map(item => bag.wait_limit(item))
  expect limits == [6, 8, 10]

  dealt = deal(edit bag, 12_000).map(draw => draw.item)
  expect bag.items().map(item => longest_seen(dealt, item)) == [6, 8, 10]
}

test "the limit allows for the rest of a round that an edit will shrink" {
  var bag = bag_of(1, [('a', 10, 0)])
  _ = bag.draw()
  bag.set('a', 1)
  bag.set('b', 1)
  expect bag.wait_limit('b') == 10
}

test "an item that isn't in the next round has no limit" {
  var bag = bag_of(1, [('a', 2, 0)])
  _ = bag.draw()
  bag.remove('a')
  expect bag.wait_limit('a') is none and bag.wait_limit('z') is none
}
