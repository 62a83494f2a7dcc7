import ./helpers {
  FiveRules, bag_of, deal, deal_one, expect_clean_order, five_items, planning_bag_of,
}
import ./model { planning_model_of }

test "there's no forecast for a round that doesn't plan, or would be empty" {
  expect bag_of(1, [('a', 1, 0)]).forecast() is none
  var bag = planning_bag_of<Char>(1, [])
  expect bag.forecast() is none
  bag.set('a')
  _ = bag.draw()
  bag.remove('a')
  expect bag.forecast() is none
}

test "between rounds, the forecast follows the edits" {
  var bag = planning_bag_of(1, [('a', 3, 1), ('b', 1, 0)])
  expect bag.forecast() == :blocked
  bag.set('c')
  expect bag.forecast() == :clear
  bag.set_planning(false)
  expect bag.forecast() is none
}

test "the forecast counts a cooldown from the round before, and looks no further than its own" {
  var bag = planning_bag_of(1, [('a', 1, 5)])
  expect bag.forecast() == :clear
  _ = bag.draw()
  expect bag.forecast() == :blocked
}

test "a round is blocked if its items fit one by one, but not together" {
  expect planning_bag_of(1, [('a', 3, 4), ('b', 3, 4), ('c', 3, 4), ('d', 3, 4)]).forecast()
    == :blocked
  expect planning_bag_of(1, [('a', 3, 3), ('b', 3, 3), ('c', 3, 3), ('d', 3, 3)]).forecast()
    == :clear
}

test "a round of any size is blocked if an item's copies don't fit" {
  half = Size.largest() / 2
  expect planning_bag_of(1, [('a', half + 1, 1), ('b', half - 1, 0)]).forecast() == :blocked
  expect planning_bag_of(1, [('a', half, Size.largest()), ('b', half, 0)]).forecast() == :blocked
  expect planning_bag_of(1, [('a', half, 1), ('b', half, 1)]).forecast() == :unknown
}

test "asking for a forecast never changes what is dealt" (seed: Int) {
  entries = [('a', 3, 1), ('b', 2, 2), ('c', 1, 3)]
  var asked = planning_bag_of(seed, entries), twin = planning_bag_of(seed, entries)
  for _ in 0..30 {
    expect asked.forecast() is not none
    expect deal(edit asked, 1) == deal(edit twin, 1)
  }
}

test "a request that makes a round small can clear its forecast, until it's put back" (seed: Int) {
  var bag = planning_bag_of(seed, [('a', 5, 1), ('b', 3, 3), ('c', 3, 3), ('d', 3, 5), ('e', 1, 0)])
  expect bag.forecast() == :unknown
  _ = bag.request('e')
  expect bag.forecast() == :clear
  expect_clean_order(bag, "adbacabdcabacd")
  bag.put_back()
  expect bag.forecast() == :unknown
}

test "a clear round grants a request that leaves a small one with a clean finish" (seed: Int) {
  var bag = planning_bag_of(seed, [('a', 2, 5), ('b', 4, 1), ('c', 4, 2), ('d', 4, 3), ('e', 1, 0)])
  expect bag.forecast() == :clear

  // Always dealing the most urgent item wouldn't finish cleanly after this.
  _ = bag.request('e')
  expect bag.forecast() == :clear
  expect_clean_order(bag, "cdabcdbcadbcbd")
}

test "each forecast is true, is kept, and comes back with a put-back" (
  seed: Int,
  rules: FiveRules,
) {
  set_time_limit(120s)
  var bag = planning_bag_of(seed, five_items(rules)), model = planning_model_of(five_items(rules))
  for _ in 0..40 {
    model.refill_if_empty()
    forecast = bag.forecast()
    expect forecast == model.forecast() or (forecast == :unknown and not model.is_small())

    _ = bag.draw()
    bag.put_back()
    expect bag.forecast() == forecast

    draw = deal_one(edit bag)
    expect model.is_closest_to_ready(draw.item)
    model.deal(draw.item)
    if forecast == :clear {
      expect not draw.broke_cooldown() and (draw.ends_round or bag.forecast() == :clear)
    }
  }
}
