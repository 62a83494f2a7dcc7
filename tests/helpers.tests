import random
import shufflebag { Bag, Draw }

// Makes a bag from each item's name, copies and cooldown.
pub fn bag_of(seed: Int, entries: [(Char, Int, Int)]) -> Bag<Char> {
  var bag = Bag<Char>.new(random.new(seed))
  for (item, copies, cooldown) in entries { bag.set(item, copies, cooldown) }
  bag
}

pub fn planning_bag_of(seed: Int, entries: [(Char, Int, Int)]) -> Bag<Char> {
  var bag = bag_of(seed, entries)
  bag.set_planning(true)
  bag
}

pub fn deal(edit bag: Bag<Char>, count: Size) -> List<Draw<Char>> {
  var draws = List<Draw<Char>>()
  for _ in 0..count { draws.push(bag.draw() else panic("the bag has items")) }
  draws
}

// The items that were drawn, in alphabetical order.
pub fn letters(draws: [Draw<Char>]) -> Text { draws.map(draw => "{draw.item}").sorted().join("") }

// The items that were drawn, in the order that they came.
pub fn order_of(draws: [Draw<Char>]) -> Text { draws.map(draw => "{draw.item}").join("") }

// Asks for these items in turn, which have to finish a clear round and break no cooldown.
pub fn expect_clean_order(take bag: Bag<Char>, order: Str) {
  for item in order.chars {
    expect bag.forecast() == :clear
    expect bag.request(item).early_by == 0
  }

  expect bag.draws_left() == 0
}
