import shufflebag { Draw }
import ./helpers { bag_of, deal, deal_one, letters, tally_next_draw }

test "draws are put back latest first, and the round still holds its copies" (seed: Int) {
  var bag = bag_of(seed, [('a', 3, 1), ('b', 2, 1)])
  draws = deal(edit bag, 4)
  expect bag.put_back() == draws[3] and bag.put_back() == draws[2]
  expect letters(draws[..2] + deal(edit bag, 3)) == "aaabb"
}

test "a draw that's put back neither starts a cooldown nor shortens one" {
  var bag = bag_of(1, [('a', 2, 3)])
  _ = bag.draw()
  bag.put_back()
  expect bag.draw()?.early_by == 0
  for _ in 0..5 {
    expect bag.draw()?.early_by == 3
    bag.put_back()
  }
}

test "the draw after a put-back is a fresh one" {
  var bag = bag_of(1, [('a', 1, 5), ('b', 1, 5), ('c', 1, 5)])
  expect tally_next_draw(edit bag, 30).size == 3
}

test "putting back a round's last draw reopens it, and an edit still waits" {
  var bag = bag_of(1, [('a', 1, 0)])
  last = bag.draw()
  bag.remove('a')
  bag.set('b')
  bag.put_back()
  expect bag.draw() == last
  expect bag.draw()?.item == 'b'
}

test "nothing is put back from before the latest round" {
  var bag = bag_of(1, [('a', 2, 0)])
  expect bag.put_back() is none
  _ = deal(edit bag, 3)
  expect bag.put_back()?.round == 2
  expect bag.put_back() is none and bag.draws_left() == 2
}

test "putting back a round's first draw keeps the refill, so a removal waits" (seed: Int) {
  var bag = bag_of(seed, [('a', 3, 0), ('b', 1, 0)])
  _ = bag.request('b')
  bag.put_back()
  bag.remove('a')
  expect bag.draws_left() == 4
  for _ in 0..3 { expect bag.request('a').round == 1 }
  expect deal(edit bag, 2).map(draw => (draw.item, draw.round, draw.ends_round))
    == [('b', 1, true), ('b', 2, true)]
}

test "a bag that has run dry can still put back its last draw, and keeps its cooldown" (seed: Int) {
  var bag = bag_of(seed, [('a', 1, 3)])
  first = deal_one(edit bag)
  bag.remove('a')
  expect bag.draw() is none
  expect first.round == 1 and bag.put_back() == first
  expect bag.draw() == first
  expect bag.draw() is none
  bag.set('a', 1, 3)
  expect bag.draw() == Draw { item: 'a', round: 2, ends_round: true, early_by: 3 }
}
