import shufflebag { Draw }
import ./helpers { bag_of, deal, tally_next_draw }

test "repeats stay apart across refills" (seed: Int) {
  var bag = bag_of(seed, [('a', 1, 3), ('b', 1, 3), ('c', 1, 3), ('d', 1, 3), ('e', 1, 3)])
  draws = deal(edit bag, 50)
  for at, draw in draws {
    expect not draw.broke_cooldown()
    expect draws[..at].last_items(3).all(earlier => earlier.item != draw.item)
  }
}

test "a cooldown breaks when nothing else is left, and the draw says by how much" {
  var bag = bag_of(1, [('a', 2, 3)])
  draws = deal(edit bag, 3)
  expect draws.map(draw => draw.early_by) == [0, 3, 3]
  expect draws.map(draw => draw.broke_cooldown()) == [false, true, true]
}

test "when all are cooling, the one that's closest to ready is dealt" (seed: Int) {
  var bag = bag_of(seed, [('a', 1, 9), ('b', 1, 9), ('c', 1, 9)])
  first = deal(edit bag, 3)
  second = deal(edit bag, 3)
  expect second.map(draw => draw.item) == first.map(draw => draw.item)
  expect second.all(draw => draw.early_by == 7)
}

test "a new cooldown begins next round, and counts from the item's latest draw" {
  var bag = bag_of(1, [('a', 2, 0)])
  _ = bag.draw()
  bag.set('a', 1, cooldown: 4)
  expect deal(edit bag, 2).map(draw => draw.early_by) == [0, 4]
  bag.set('a', 1, cooldown: 0)
  expect bag.draw()?.early_by == 0
}

test "a cooldown may be as long as a Size" {
  var bag = bag_of(1, [('a', 1, Size.largest())])
  expect deal(edit bag, 2).map(draw => draw.early_by) == [0, Size.largest()]
}

test "removing an item and adding it again doesn't cut its cooldown short" {
  var bag = bag_of(1, [('a', 1, 5)])
  _ = bag.draw()
  bag.remove('a')
  bag.set('b')
  _ = deal(edit bag, 2)
  bag.set('c')
  bag.set('a', 1, 5)
  last = deal(edit bag, 3)[2]
  expect last.item == 'a' and last.early_by == 1
}

test "an item that sits out a round keeps its cooldown, however it was left out" (seed: Int) {
  var bag = bag_of(seed, [('a', 1, 10)])
  _ = bag.draw()
  if each(false, true) {
    bag.set('a', copies: 0)
  } else {
    bag.set('a', copies: 2)
    bag.remove('a')
  }

  bag.set('b')
  _ = bag.draw()
  bag.set('a', 1, 10)
  expect deal(edit bag, 2).map(draw => (draw.item, draw.early_by)) == [('b', 0), ('a', 8)]
}

test "a removed item is forgotten at a refill, once its cooldown has passed" (seed: Int) {
  var bag = bag_of(seed, [('a', 1, 0)])
  _ = bag.draw()
  bag.remove('a')
  bag.set('b')
  _ = bag.draw()
  bag.set('a', 1, 10)
  expect bag.request('a') == Draw { item: 'a', round: 3, ends_round: false, early_by: 0 }
}

test "an item with no copies is remembered for the cooldown that came with them" (seed: Int) {
  var bag = bag_of(seed, [('a', 1, 0)])
  _ = bag.draw()
  bag.set('a', 0, 5)
  bag.set('b')
  _ = bag.draw()
  bag.set('a', 1, 10)
  expect bag.request('a') fails :cooling(9)
  expect deal(edit bag, 2).map(draw => (draw.item, draw.early_by)) == [('b', 0), ('a', 8)]
}

test "while one item cools, each copy of the others is about equally likely" {
  var bag = bag_of(1, [('a', 1, 0), ('b', 3, 0), ('c', 2, 5), ('d', 2, 0)])
  while bag.draw()?.item != 'c' { bag.put_back() }
  seen = tally_next_draw(edit bag, 6000)
  expect seen.size == 3
  expect 880 <= seen['a'] <= 1120 and 2850 <= seen['b'] <= 3150 and 1850 <= seen['d'] <= 2150
}

test "when all are cooling, each copy that's closest to ready is about equally likely" {
  var bag = bag_of(1, [('a', 1, 0), ('b', 1, 0), ('c', 1, 0)])
  order = deal(edit bag, 3).map(draw => draw.item)

  // The first two have 4 draws left to cool, and the last has 5.
  bag.set(order[0], 1, 6)
  bag.set(order[1], 3, 5)
  bag.set(order[2], 2, 5)
  seen = tally_next_draw(edit bag, 4000)
  expect seen.size == 2 and 890 <= seen[order[0]] <= 1110
}
