import shufflebag { Draw, Refusal, Wait }
import ./helpers { bag_of, deal, letters, order_of, planning_bag_of }

test "a request uses up one of the round's copies, and a later peek comes true" (seed: Int) {
  var bag = bag_of(seed, [('a', 2, 0), ('b', 1, 0), ('c', 1, 0)])
  expect bag.request('b') == Draw { item: 'b', round: 1, ends_round: false, early_by: 0 }
  peeked = bag.peek(3)
  expect deal(edit bag, 3) == peeked and letters(peeked) == "aac" and peeked[2].ends_round
}

test "a refusal says why, and leaves a peek true" (seed: Int) {
  var bag = bag_of(seed, [('a', 2, 0), ('b', 1, 0), ('c', 1, 0)])
  _ = bag.request('b')
  peeked = bag.peek(8)
  expect bag.request('b') fails :used_up
  expect bag.request('z') fails :not_in_round
  expect deal(edit bag, 8) == peeked

  var empty = bag_of<Char>(seed, [])
  expect empty.request('z') fails :not_in_round
}

test "a request starts its item's cooldown, and counts as a draw for the others" (seed: Int) {
  var bag = bag_of(seed, [('a', 1, 2), ('b', 1, 2), ('c', 1, 2)])
  _ = (bag.request('c'), bag.request('a'))
  expect bag.request('b') == Draw { item: 'b', round: 1, ends_round: true, early_by: 0 }
  draws = deal(edit bag, 3)
  expect order_of(draws) == "cab" and draws.all(draw => draw.round == 2 and draw.early_by == 0)
}

test "between rounds, a request follows the edits, and a refusal begins no round" (seed: Int) {
  var bag = bag_of(seed, [('a', 1, 0), ('b', 1, 0)])
  _ = bag.request('a')
  last = bag.request('b')
  expect last == Draw { item: 'b', round: 1, ends_round: true, early_by: 0 }

  bag.set('d')
  bag.remove('a')
  expect bag.request('a') fails :not_in_round
  expect bag.put_back() == last and bag.draws_left() == 1
  expect bag.request('b') == last
  expect bag.request('d').round == 2 and bag.draws_left() == 1
}

test "during a round, a request takes no notice of the edits" (seed: Int) {
  var bag = bag_of(seed, [('a', 2, 0), ('b', 1, 0)])
  _ = bag.request('a')
  bag.set('d')
  bag.remove('b')
  expect bag.request('d') fails :not_in_round
  expect bag.request('b').item == 'b'
}

test "a request uses no random number" (seed: Int) {
  // With two copies each, c has one left whatever came first.
  entries = [('a', 2, 0), ('b', 2, 0), ('c', 2, 0)]
  var asked = bag_of(seed, entries), twin = bag_of(seed, entries)
  _ = (asked.draw(), twin.draw())
  requested = asked.request('c')
  expect asked.put_back() == requested
  expect deal(edit asked, 20) == deal(edit twin, 20)
}

test "a bag that has run dry doesn't hold the items of its last round" {
  var bag = bag_of(1, [('a', 1, 0)])
  _ = bag.draw()
  bag.remove('a')
  expect bag.request('a') fails :not_in_round
}

test "an item that's cooling is refused while another is ready, even across a refill" {
  var bag = bag_of(1, [('a', 1, 0), ('b', 1, 2)])
  _ = (bag.request('a'), bag.request('b'))
  expect bag.request('b') fails :cooling(2)
  expect bag.draws_left() == 0

  // The refusal began no round, so this edit is in time for the next.
  bag.set('b', cooldown: 0)
  expect bag.request('b') == Draw { item: 'b', round: 2, ends_round: false, early_by: 0 }
}

test "when every item is cooling, only the closest to ready is granted, so the waits hold" {
  var bag = bag_of(1, [('a', 1, 5), ('b', 1, 5), ('c', 1, 5)])
  expect bag.longest_wait('a') == Wait { draws: 2, is_exact: true }
  _ = (bag.request('a'), bag.request('b'), bag.request('c'))

  // Dealing b now would keep a waiting for a third draw.
  expect bag.request('b') fails :cooling(4)
  expect bag.request('a') == Draw { item: 'a', round: 2, ends_round: false, early_by: 3 }
}

test "items that tie for closest to ready are both granted" {
  var bag = bag_of(1, [('a', 2, 4), ('b', 2, 3)])
  _ = (bag.request('a'), bag.request('b'))
  expect bag.request(each('a', 'b')).early_by == 3
}

test "a request that would spoil a clear round is refused" {
  entries = [('a', 3, 1), ('b', 1, 0), ('c', 1, 0)]
  var bag = planning_bag_of(1, entries)
  expect bag.request('b') fails :spoils_plan
  expect bag.forecast() == :clear and not bag.is_planning()
  _ = bag.request('a')
  expect bag.request('b').item == 'b' and bag.forecast() == :clear

  var unplanned = bag_of(1, entries)
  expect unplanned.request('b').item == 'b'
}

test "a blocked round has no plan to spoil" {
  var bag = planning_bag_of(1, [('a', 4, 1), ('b', 1, 0), ('c', 1, 0)])
  expect bag.forecast() == :blocked
  expect bag.request('b').item == 'b'
}

test "a person can read each refusal" {
  refusals: List<Refusal> = [:not_in_round, :used_up, :cooling(1), :cooling(3), :spoils_plan]
  expect refusals.map(refusal => "{refusal}") == [
    "the round doesn't hold that item",
    "that item's copies are used up for this round",
    "that item is cooling down for 1 more draw",
    "that item is cooling down for 3 more draws",
    "dealing that item now could force a cooldown to break later in the round",
  ]
}
