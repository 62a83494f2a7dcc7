import random

test "a steady turnover of items needs no more slots" {
  var bag = Bag<Int>.new(random.new(1))
  for item in 0..1000 {
    bag.set(item, cooldown: 2)
    bag.remove(item - 1)
    expect bag.draw()?.item == item
  }

  expect bag.stock.slots.size <= 5
}
