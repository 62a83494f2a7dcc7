// Planning in rounds of 13 to 24 draws that are small because they have at most four items.

import shufflebag { Wait }
import ./helpers { bag_of, expect_clean_order, order_of, planning_bag_of }

const sounds: List<(Char, Int, Int)> = [('a', 6, 1), ('b', 5, 2), ('c', 4, 3)]

test "three sounds with one clean order are always dealt in it" (seed: Int) {
  var bag = planning_bag_of(seed, sounds)
  expect bag.forecast() == :clear
  expect bag.request('a') fails :spoils_plan
  expect bag.request('c') fails :spoils_plan
  expect order_of(bag.peek(15)) == "bcabacabacabacb"
}

test "the stated waits allow for planning a small round" {
  (item, planned, unplanned) = each(('a', 6, 6), ('b', 5, 5), ('c', 6, 7))
  expect planning_bag_of(1, sounds).longest_wait(item) == Wait { draws: planned, is_exact: true }
  expect bag_of(1, sounds).longest_wait(item) == Wait { draws: unplanned, is_exact: true }
}

test "a small round with no clean finish is blocked" {
  expect planning_bag_of(1, [('a', 4, 0), ('b', 4, 0), ('c', 4, 4), ('d', 4, 3)]).forecast()
    == :blocked
  expect planning_bag_of(1, [('a', 5, 2), ('b', 5, 2), ('c', 3, 3)]).forecast() == :blocked
}

test "a tight round of 24 is clear, and breaks no cooldown" (seed: Int) {
  bag = planning_bag_of(seed, [('a', 7, 2), ('b', 6, 3), ('c', 6, 2), ('d', 5, 4)])
  expect bag.forecast() == :clear
  expect bag.peek(24).all(draw => not draw.broke_cooldown())
}

test "a round with a 25th draw or a fifth item isn't small" {
  expect planning_bag_of(1, [('a', 9, 2), ('b', 9, 2), ('c', 7, 0)]).forecast() == :unknown
  expect planning_bag_of(1, [('a', 5, 2), ('b', 5, 2), ('c', 1, 0), ('d', 1, 0), ('e', 1, 0)])
      .forecast()
    == :unknown
}

test "an item whose copies are used up doesn't keep a round from being small" {
  var bag = planning_bag_of(1, [('a', 5, 2), ('b', 5, 2), ('c', 2, 11), ('d', 1, 0), ('e', 1, 0)])
  expect bag.forecast() == :unknown
  _ = bag.request('e')
  expect bag.forecast() == :blocked
}

const open_start: List<(Char, Int, Int)> = [('a', 3, 3), ('b', 5, 2), ('c', 3, 4), ('d', 4, 0)]

test "each request of a clean order is granted" (seed: Int) {
  expect_clean_order(planning_bag_of(seed, open_start), "dbacbdabcdabdcb")
}

test "a small round that any item can open favors none of its copies" {
  set_time_limit(120s)
  firsts = List.filled_by(3000, seed => planning_bag_of(seed, open_start).peek()[0].item)
  for (item, copies, _) in open_start {
    expect (firsts.count(first => first == item) - 200 * copies).abs() <= 90
  }
}
