// Laws about several calls. Each is a function that makes those calls, and is only here to be
// proved. The package's users can't import it.

import ./shufflebag { Bag }

// Deals a whole round, and counts the draws of one item.
pub fn copies_in_a_round(edit bag: Bag<Int>, item: Int) -> Int {
  require bag.draws_left() == 0
  claim result == ((old bag).next_rule(item)?.copies else 0)

  first = bag.draw() else return 0
  var count = Int(first.item == item), is_over = first.ends_round
  while not is_over {
    invariant count + bag.copies_left(item) == ((old bag).next_rule(item)?.copies else 0)
    invariant is_over == (bag.draws_left() == 0)

    draw = bag.draw() else return -1
    count += Int(draw.item == item)
    is_over = draw.ends_round
  }

  count
}
