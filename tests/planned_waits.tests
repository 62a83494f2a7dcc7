// Planning only takes futures away, so it never makes a stated wait longer.

import shufflebag { Wait }
import ./helpers { bag_of, fill, planning_bag_of }

fn stated_wait(entries: [(Char, Int, Int)]) -> Int? {
  planning_bag_of(1, entries).longest_wait('a')?.draws
}

test "a bag that plans states the short wait that it has without planning" {
  set_time_limit(120s)
  expect stated_wait([('a', 5000, 1), ('b', 3000, 1)]) == 1
  expect stated_wait([('a', 870, 2), ('b', 550, 1)]) == 2
  six = [('a', 3, 2), ('b', 3, 5), ('c', 3, 1), ('d', 2, 5), ('e', 4, 6), ('f', 3, 4)]
  expect stated_wait(six) == 22
  expect stated_wait([('a', 5000, 1), ('b', 5000, 1)]) == 1
}

test "a wait that was only found with planning off isn't marked as exact" {
  set_time_limit(120s)
  entries = [('a', 5000, 1), ('b', 5000, 1)]
  plain = bag_of(1, entries)
  planned = planning_bag_of(1, entries)
  expect plain.longest_wait('a') == Wait { draws: 1, is_exact: true }
  expect planned.longest_wait('a') == Wait { draws: 1, is_exact: false }
  expect plain.wait_limit('a') == 10_000 and planned.wait_limit('a') == 10_000
}

type Copies = Int where 0 <= it <= 60
type Cooldown = Int where 0 <= it <= 3
type Rules = [(Copies, Cooldown); 3]
type Draws = Int where 0 <= it <= 100
type Planning = both | this_round | next_round

fn three_items(rules: Rules) -> List<(Int, Int, Int)> {
  List.filled_by(3, item => (item, rules[item].0, rules[item].1))
}

test "with any effort, a bag states no longer a wait than its twin that never plans" (
  seed: Int,
  rules: Rules,
  next: Rules?,
  draws: Draws,
  planning: Planning,
) {
  set_time_limit(120s)
  var bag = bag_of(seed, three_items(rules)), twin = bag_of(seed, three_items(rules))
  bag.set_planning(planning != :next_round)
  for draw in bag.peek(draws) { _ = (bag.request(draw.item), twin.request(draw.item)) }
  fill(edit bag, three_items(next else rules))
  fill(edit twin, three_items(next else rules))
  bag.set_planning(planning != :this_round)

  for item in bag.items() {
    for effort in [0, 30, 100, 300, 1000, 3000] {
      expect bag.longest_wait(item, effort) is some(planned)
        and twin.longest_wait(item, effort) is some(unplanned)
        and planned.draws <= unplanned.draws
    }
  }
}
