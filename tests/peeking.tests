import ./helpers { bag_of, deal, letters }

test "a peek shows what is then dealt, across refills and edits" (seed: Int) {
  var bag = bag_of(seed, [('a', 3, 1), ('b', 2, 2), ('c', 1, 0)])
  _ = deal(edit bag, 2)
  bag.set('d', 2, 4)
  peeked = bag.peek(30)
  expect deal(edit bag, 30) == peeked
}

test "peeking never changes what is dealt" (seed: Int, counts: List<u8>) {
  entries = [('a', 3, 1), ('b', 2, 2), ('c', 1, 0)]
  var watched = bag_of(seed, entries), unwatched = bag_of(seed, entries)
  for count in counts {
    expect watched.peek(count).size == count
    expect watched.draw() == unwatched.draw()
  }
}

test "a peek into the next round doesn't begin it" {
  var bag = bag_of(1, [('a', 1, 0)])
  expect letters(bag.peek(2)) == "aa"
  bag.set('b')
  expect letters(deal(edit bag, 2)) == "ab"
}

test "a peek stops where the bag runs dry" {
  var bag = bag_of(1, [('a', 3, 0)])
  _ = bag.draw()
  bag.remove('a')
  expect letters(bag.peek(Size.largest())) == "aa"
}
