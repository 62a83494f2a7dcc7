import ./helpers { bag_of, deal, order_of }

test "planning is off in a new bag, and a switch begins with the next round" {
  var bag = bag_of(1, [('a', 2, 0)])
  expect not bag.is_planning() and not bag.will_plan()
  bag.set_planning(true)
  expect not bag.is_planning() and bag.will_plan()
  _ = bag.draw()
  bag.set_planning(false)
  _ = bag.draw()
  expect bag.is_planning() and not bag.will_plan()
  _ = bag.draw()
  expect not bag.is_planning() and not bag.will_plan()
}

test "putting back a round's first draw doesn't let a switch into that round" {
  var bag = bag_of(1, [('a', 2, 0)])
  _ = bag.draw()
  bag.put_back()
  bag.set_planning(true)
  _ = bag.draw()
  expect not bag.is_planning() and bag.will_plan()
}

test "a bag that never plans deals what it did before there was planning" {
  var bag = bag_of(7, [('a', 5, 1), ('b', 3, 1), ('c', 2, 1)])
  bag.set_planning(true)
  bag.set_planning(false)
  expect order_of(bag.peek(40)) == "bacbcbaaaabcbcabaaaabacacabababacbcabaaa"
  bag.set('a', 12, 2)
  bag.set('d', 4, 5)
  expect order_of(deal(edit bag, 42)) == "badcbabcadaaadaaaadaacbadbacbadaaadaaadaaa"
}
