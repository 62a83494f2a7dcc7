// Planning in rounds that aren't small, where the bag tries only one order, and may give up.

import shufflebag { Bag }
import ./helpers { bag_of, deal, groups_of, planning_bag_of, tally_next_draw }

// Deals 100 rounds, which all have to be clear, clean and different, and returns their orders.
fn expect_100_clean_rounds(take bag: Bag<Int>) -> List<List<Int>> {
  var orders = Set<List<Int>>(), dealt_at = Map<Int, Int>(), clock = 0
  for _ in 0..100 {
    expect bag.forecast() == :clear
    var order = List<Int>()
    while bag.draw() is some(draw) {
      expect not draw.broke_cooldown()
      if dealt_at.put(draw.item, clock) is some(before) {
        expect bag.rule(draw.item) is some(rule) and clock - before > rule.cooldown
      }

      clock += 1
      order.push(draw.item)
      if draw.ends_round { break }
    }

    expect orders.add(order)
  }

  orders.keys()
}

test "tips, sounds and questions each deal 100 clean rounds" {
  groups: List<(Int, Int, Int)> = match each(0..3) {
    0 => [(3, 3, 4), (4, 2, 5), (5, 1, 8)]
    1 => [(1, 50, 1), (1, 30, 1), (1, 20, 1)]
    else => [(5, 4, 5), (10, 2, 8), (25, 1, 15)]
  }

  _ = expect_100_clean_rounds(planning_bag_of(each(1..=3), groups_of(groups)))
}

test "a playlist deals 100 clean rounds, which many different songs open" {
  set_time_limit(120s)
  songs = groups_of([(10, 6, 20), (40, 3, 40), (150, 1, 100)])
  orders = expect_100_clean_rounds(planning_bag_of(1, songs))
  expect Set.of(orders.map(order => order[0])).size >= 40
}

test "a round that's too large to plan deals as usual, and doesn't hang" (seed: Int) {
  entries = [('a', 1 << 54, 1), ('b', 1 << 54, 1), ('c', 1 << 54, 1)]
  var bag = planning_bag_of(seed, entries)
  expect bag.forecast() == :unknown
  draws = deal(edit bag, 1000)
  expect draws.all(draw => not draw.broke_cooldown())
  expect draws == bag_of(seed, entries).peek(1000)
}

test "planning begins once 10,000 draws are left" {
  var bag = planning_bag_of(1, [('a', 3334, 1), ('b', 3334, 1), ('c', 3333, 1)])
  expect bag.forecast() == :unknown
  _ = bag.draw()
  expect bag.forecast() == :clear
  bag.put_back()
  expect bag.forecast() == :unknown
}

test "in place of a draw that it can't vouch for, the bag favors none of the most urgent" {
  // Any order that doesn't open with a or b is too late for one of them.
  var bag = planning_bag_of(1, [('a', 9, 2), ('b', 9, 2), ('c', 8, 0)])
  seen = tally_next_draw(edit bag, 4000)
  expect seen.size == 2 and 1850 <= seen['a'] <= 2150
}

test "a large clear round grants what it can vouch for, and not just the most urgent" {
  // Any order that doesn't open with a or b is too late for one of them.
  var cramped = planning_bag_of(1, [('a', 9, 2), ('b', 9, 2), ('c', 8, 0)])
  expect cramped.request('c') fails :spoils_plan

  var roomy = planning_bag_of(1, [('a', 9, 2), ('b', 9, 2), ('c', 9, 0)])
  expect roomy.request('c').item == 'c' and roomy.forecast() == :clear
}
