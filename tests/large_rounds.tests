// Planning in rounds of more than 12 draws, where the bag may give up until the round is small.

import shufflebag { Bag, Draw, Wait }
import ./helpers {
  bag_of, deal, deal_one, groups_of, longest_seen, planning_bag_of, tally_next_draw,
}
import ./model { planning_model_of }

// Deals 100 rounds, which all have to be clear, clean and different, and returns their orders.
fn expect_100_clean_rounds(take bag: Bag<Int>) -> List<List<Int>> {
  var orders = Set<List<Int>>(), dealt_at = Map<Int, Int>(), clock = 0
  for _ in 0..100 {
    expect bag.forecast() == :clear
    var order = List<Int>()
    while bag.draw() is some(draw) {
      expect not draw.broke_cooldown()
      if dealt_at.put(draw.item, clock) is some(before) {
        expect bag.rule(draw.item) is some(rule) and clock - before > rule.cooldown
      }

      clock += 1
      order.push(draw.item)
      if draw.ends_round { break }
    }

    expect orders.add(order)
  }

  orders.keys()
}

test "tips, sounds and questions each deal 100 clean rounds" {
  groups: List<(Int, Int, Int)> = match each(0..3) {
    0 => [(3, 3, 4), (4, 2, 5), (5, 1, 8)]
    1 => [(1, 50, 1), (1, 30, 1), (1, 20, 1)]
    else => [(5, 4, 5), (10, 2, 8), (25, 1, 15)]
  }

  _ = expect_100_clean_rounds(planning_bag_of(each(1..=3), groups_of(groups)))
}

test "a playlist deals 100 clean rounds, which many different songs open" {
  set_time_limit(120s)
  songs = groups_of([(10, 6, 20), (40, 3, 40), (150, 1, 100)])
  orders = expect_100_clean_rounds(planning_bag_of(1, songs))
  expect Set.of(orders.map(order => order[0])).size >= 40
}

test "a round that's too large to plan deals as usual, and doesn't hang" (seed: Int) {
  entries = [('a', 1 << 54, 1), ('b', 1 << 54, 1), ('c', 1 << 54, 1)]
  var bag = planning_bag_of(seed, entries)
  expect bag.forecast() == :unknown
  draws = deal(edit bag, 1000)
  expect draws.all(draw => not draw.broke_cooldown())
  expect draws == bag_of(seed, entries).peek(1000)
}

test "planning begins once 10,000 draws are left" {
  var bag = planning_bag_of(1, [('a', 3334, 1), ('b', 3334, 1), ('c', 3333, 1)])
  expect bag.forecast() == :unknown
  _ = bag.draw()
  expect bag.forecast() == :clear
  bag.put_back()
  expect bag.forecast() == :unknown
}

test "in place of a draw that it can't vouch for, the bag favors none of the most urgent" {
  // Any order that doesn't open with a or b is too late for one of them.
  copies = each(5, 9)
  var bag = planning_bag_of(1, [('a', copies, 2), ('b', copies, 2), ('c', copies - 1, 0)])
  seen = tally_next_draw(edit bag, 4000)
  expect seen.size == 2 and 1850 <= seen['a'] <= 2150
}

type Copies = Int where 2 <= it <= 5
type Cooldown = Int where 0 <= it <= 4
type Spare = Int where 0 <= it <= 3

// Any copies of the fifth item keep a round of over 12 draws from being small.
data Rules { four: [(Copies, Cooldown); 4], fifth: (Spare, Cooldown) }

fn entries_of(rules: Rules) -> List<(Char, Int, Int)> {
  List.filled_by(4, at => ("abcd".char_list()[at], rules.four[at].0, rules.four[at].1))
    + [('e', rules.fifth.0, rules.fifth.1)]
}

test "each forecast is true, is kept, and comes back with a put-back" (seed: Int, rules: Rules) {
  set_time_limit(120s)
  var bag = planning_bag_of(seed, entries_of(rules)), model = planning_model_of(entries_of(rules))
  for _ in 0..40 {
    model.refill_if_empty()
    forecast = bag.forecast()
    expect forecast == model.forecast() or (forecast == :unknown and not model.is_small())

    _ = bag.draw()
    bag.put_back()
    expect bag.forecast() == forecast

    draw = deal_one(edit bag)
    expect model.is_closest_to_ready(draw.item)
    model.deal(draw.item)
    if forecast == :clear {
      expect not draw.broke_cooldown() and (draw.ends_round or bag.forecast() == :clear)
    }
  }
}

test "until it's clear, a bag deals just as one that doesn't plan" (seed: Int, rules: Rules) {
  var bag = planning_bag_of(seed, entries_of(rules)), twin = bag_of(seed, entries_of(rules))
  for _ in 0..40 {
    if bag.forecast() == :clear { break }
    expect bag.draw() == twin.draw()
  }
}

test "no wait passes the stated one" (seed: Int, rules: Rules) {
  set_time_limit(120s)
  bag = planning_bag_of(seed, entries_of(rules))
  expect bag.longest_wait('a') is some(wait) and longest_seen(bag.peek(500), 'a') <= wait.draws
}

test "no requests spoil a clear round, or keep an item waiting longer than was stated" (
  seed: Int,
  rules: Rules,
) {
  set_time_limit(120s)
  var bag = planning_bag_of(seed, entries_of(rules)), draws = List<Draw<Char>>()
  wait = bag.longest_wait('a', effort: 20_000) else panic("the item is in the next round")

  // Every draw is a request, and a is asked for first in one round and last in the next.
  var wishes = "abcde".char_list()
  for _ in 0..80 {
    was_clear = bag.forecast() == :clear
    draw = first_granted(edit bag, wishes) else panic("the next ordinary draw is always granted")
    if was_clear {
      expect not draw.broke_cooldown() and (draw.ends_round or bag.forecast() == :clear)
    }

    draws.push(draw)
    if draw.ends_round { wishes.reverse() }
  }

  expect longest_seen(draws, 'a') <= wait.draws
}

fn first_granted(edit bag: Bag<Char>, wishes: [Char]) -> Draw<Char>? {
  for wish in wishes {
    return bag.request(wish) catch _ { continue }
  }

  none
}

test "the stated wait shows what planning does for a large round" {
  bag = planning_bag_of(1, [('a', 50, 1), ('b', 30, 1), ('c', 20, 1)])
  expect bag.longest_wait('a') == Wait { draws: 2, is_exact: true }
}

test "an exact wait in a round of 14 is met" {
  set_time_limit(120s)
  bag = planning_bag_of(1, [('a', 6, 1), ('b', 4, 2), ('c', 4, 1)])
  draws = bag.peek(28_000)
  for item in bag.items() {
    expect bag.longest_wait(item) == Wait { draws: longest_seen(draws, item), is_exact: true }
  }
}

test "planning counts toward a wait's effort, so the largest round doesn't hang" {
  set_time_limit(120s)
  bag = planning_bag_of(1, [('a', 5000, 1), ('b', 3000, 1), ('c', 2000, 1)])
  expect bag.longest_wait('a', effort: 100_000) is some(wait) and not wait.is_exact
}

test "ten items that are alike get an exact wait" {
  expect planning_bag_of(1, groups_of([(10, 2, 6)])).longest_wait(each(0, 9))
    == Wait { draws: 24, is_exact: true }
}
