// Planning in small rounds, where the bag tries every order. A round is small if it has 12 draws or
// fewer left, or has 24 or fewer left and at most four different items.

import ./helpers {
  deal, deal_one, expect_clean_order, having_dealt, loose, order_of, planning_bag_of,
  tally_next_draw, tight,
}

// Every order in which some seed deals the first round, in alphabetical order.
fn first_rounds(entries: [(Char, Int, Int)]) -> Text {
  orders = List.filled_by(500, seed => order_of(planning_bag_of(seed, entries).peek(6)))
  Set.of(orders).keys().sorted().join(" ")
}

test "a round that plans comes in each of its clean orders, and in no other" {
  expect planning_bag_of(1, loose).forecast() == :clear
  expect first_rounds(loose)
    == "ababac ababca abacab abacba abcaba acabab acbaba babaca bacaba cababa"
  expect planning_bag_of(1, tight).forecast() == :clear
  expect first_rounds(tight) == "abacab abacba abcaba bacaba"
}

test "a thousand rounds that plan break no cooldown" {
  var bag = planning_bag_of(1, loose)
  draws = deal(edit bag, 6000)
  expect draws.all(draw => not draw.broke_cooldown())
  expect every at in 1..draws.size { draws[at].item != draws[at - 1].item }
}

test "each ready copy that leaves a clean finish is about equally likely" {
  var seen = Map<Char, Int>()
  for seed in 0..5000 { seen.increment(planning_bag_of(seed, tight).peek()[0].item) }
  expect seen.size == 2 and 2850 <= seen['a'] <= 3150 and 1850 <= seen['b'] <= 2150
}

test "a blocked round deals by the usual odds, and plans again once the trouble is past" {
  var bag = having_dealt(0, tight, true, "abacba")
  seen = tally_next_draw(edit bag, 6000, (edit blocked) => {
    expect blocked.forecast() == :blocked
    draw = deal_one(edit blocked)
    expect draw.early_by == 1
    expect blocked.forecast() == if draw.item == 'c' { :blocked } else { :clear }
    draw
  })

  expect 2850 <= seen['a'] <= 3150 and 1850 <= seen['b'] <= 2150 and 880 <= seen['c'] <= 1120
}

const sounds: List<(Char, Int, Int)> = [('a', 6, 1), ('b', 5, 2), ('c', 4, 3)]

test "three sounds with one clean order are always dealt in it" (seed: Int) {
  var bag = planning_bag_of(seed, sounds)
  expect bag.forecast() == :clear
  expect bag.request('a') fails :spoils_plan
  expect bag.request('c') fails :spoils_plan
  expect order_of(bag.peek(15)) == "bcabacabacabacb"
}

test "a small round with no clean finish is blocked" {
  expect planning_bag_of(1, [('a', 4, 0), ('b', 4, 0), ('c', 4, 4), ('d', 4, 3)]).forecast()
    == :blocked
  expect planning_bag_of(1, [('a', 5, 2), ('b', 5, 2), ('c', 3, 3)]).forecast() == :blocked
}

test "a tight round of 24 is clear, and breaks no cooldown" (seed: Int) {
  bag = planning_bag_of(seed, [('a', 7, 2), ('b', 6, 3), ('c', 6, 2), ('d', 5, 4)])
  expect bag.forecast() == :clear
  expect bag.peek(24).all(draw => not draw.broke_cooldown())
}

test "a round with a 25th draw or a fifth item isn't small" {
  expect planning_bag_of(1, [('a', 9, 2), ('b', 9, 2), ('c', 7, 0)]).forecast() == :unknown
  expect planning_bag_of(1, [('a', 5, 2), ('b', 5, 2), ('c', 1, 0), ('d', 1, 0), ('e', 1, 0)])
      .forecast()
    == :unknown
}

test "an item whose copies are used up doesn't keep a round from being small" {
  var bag = planning_bag_of(1, [('a', 5, 2), ('b', 5, 2), ('c', 2, 11), ('d', 1, 0), ('e', 1, 0)])
  expect bag.forecast() == :unknown
  _ = bag.request('e')
  expect bag.forecast() == :blocked
}

const open_start: List<(Char, Int, Int)> = [('a', 3, 3), ('b', 5, 2), ('c', 3, 4), ('d', 4, 0)]

test "each request of a clean order is granted" (seed: Int) {
  expect_clean_order(planning_bag_of(seed, open_start), "dbacbdabcdabdcb")
}

test "a small round that any item can open favors none of its copies" {
  set_time_limit(120s)
  firsts = List.filled_by(3000, seed => planning_bag_of(seed, open_start).peek()[0].item)
  for (item, copies, _) in open_start {
    expect (firsts.count(first => first == item) - 200 * copies).abs() <= 90
  }
}

test "a small round that only two items can open favors neither" {
  // Any order that doesn't open with a or b is too late for one of them.
  var bag = planning_bag_of(1, [('a', 5, 2), ('b', 5, 2), ('c', 4, 0)])
  seen = tally_next_draw(edit bag, 4000)
  expect seen.size == 2 and 1850 <= seen['a'] <= 2150
}

test "a small clear round grants what leaves a clean finish, and not just the most urgent" {
  // Any order that doesn't open with a or b is too late for one of them.
  var cramped = planning_bag_of(1, [('a', 5, 2), ('b', 5, 2), ('c', 4, 0)])
  expect cramped.request('c') fails :spoils_plan

  var roomy = planning_bag_of(1, [('a', 5, 2), ('b', 5, 2), ('c', 5, 0)])
  expect roomy.request('c').item == 'c' and roomy.forecast() == :clear
}
