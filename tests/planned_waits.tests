// Planning only takes futures away, so it never makes a stated wait longer.

import ./helpers { planning_bag_of }

fn stated_wait(entries: [(Char, Int, Int)]) -> Int? {
  planning_bag_of(1, entries).longest_wait('a')?.draws
}

test "a bag that plans states the short wait that it has without planning" {
  set_time_limit(120s)
  expect stated_wait([('a', 5000, 1), ('b', 3000, 1)]) == 1
  expect stated_wait([('a', 870, 2), ('b', 550, 1)]) == 2
  six = [('a', 3, 2), ('b', 3, 5), ('c', 3, 1), ('d', 2, 5), ('e', 4, 6), ('f', 3, 4)]
  expect stated_wait(six) == 22
  expect stated_wait([('a', 5000, 1), ('b', 5000, 1)]) == 1
}
