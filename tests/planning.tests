// Turning planning on and off, and what it leaves alone. small_rounds.tests and large_rounds.tests
// have what a round that plans deals.

import ./helpers {
  FiveRules, bag_of, deal, five_items, having_dealt, loose, order_of, planning_bag_of,
}

test "planning is off in a new bag, and a switch begins with the next round" {
  var bag = bag_of(1, [('a', 2, 0)])
  expect not bag.is_planning() and not bag.will_plan()
  bag.set_planning(true)
  expect not bag.is_planning() and bag.will_plan()
  _ = bag.draw()
  bag.set_planning(false)
  _ = bag.draw()
  expect bag.is_planning() and not bag.will_plan()
  _ = bag.draw()
  expect not bag.is_planning() and not bag.will_plan()
}

test "putting back a round's first draw doesn't let a switch into that round" {
  var bag = bag_of(1, [('a', 2, 0)])
  _ = bag.draw()
  bag.put_back()
  bag.set_planning(true)
  _ = bag.draw()
  expect not bag.is_planning() and bag.will_plan()
}

test "turning planning on leaves the round alone, and a peek sees the next ones planned" (
  seed: u8,
) {
  var bag = having_dealt(seed, loose, false, "b"), twin = having_dealt(seed, loose, false, "b")
  bag.set_planning(true)
  expect bag.forecast() is none
  peeked = bag.peek(17)
  expect deal(edit bag, 5) == peeked[..5] and deal(edit twin, 5) == peeked[..5]
  expect bag.forecast() is not none
  expect deal(edit bag, 12) == peeked[5..]
}

test "turning planning off leaves the round clear" (seed: u8) {
  var bag = having_dealt(seed, loose, true, "b")
  bag.set_planning(false)
  peeked = bag.peek(17)
  for at in 0..17 {
    expect bag.forecast() == if at < 5 { some(:clear) } else { none }
    expect bag.draw() == peeked[at]
  }

  expect order_of(peeked[..5]) is "abaca" | "acaba"
}

test "a round stays clear when an item that it needs is removed" (seed: Int) {
  var bag = planning_bag_of(seed, [('a', 3, 1), ('b', 1, 0), ('c', 1, 0)])
  expect bag.draw()?.item == 'a'
  bag.remove('c')
  expect bag.forecast() == :clear
  expect order_of(deal(edit bag, 4)) is "baca" | "caba"
  expect bag.forecast() == :blocked
}

test "until it's clear, a bag deals just as one that doesn't plan" (seed: Int, rules: FiveRules) {
  var bag = planning_bag_of(seed, five_items(rules)), twin = bag_of(seed, five_items(rules))
  for _ in 0..40 {
    if bag.forecast() == :clear { break }
    expect bag.draw() == twin.draw()
  }
}

test "a bag that never plans deals what it did before there was planning" {
  var bag = bag_of(7, [('a', 5, 1), ('b', 3, 1), ('c', 2, 1)])
  bag.set_planning(true)
  bag.set_planning(false)
  expect order_of(bag.peek(40)) == "bacbcbaaaabcbcabaaaabacacabababacbcabaaa"
  bag.set('a', 12, 2)
  bag.set('d', 4, 5)
  expect order_of(deal(edit bag, 42)) == "badcbabcadaaadaaaadaacbadbacbadaaadaaadaaa"
}
