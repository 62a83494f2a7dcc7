import random
import shufflebag { Bag, Draw }

// Sets each entry, which is an item with its copies and cooldown.
pub fn fill<T: Owned + Copy + Equal>(edit bag: Bag<T>, entries: [(T, Int, Int)]) {
  for (item, copies, cooldown) in entries { bag.set(item, copies, cooldown) }
}

pub fn bag_of<T: Owned + Copy + Equal>(seed: Int, entries: [(T, Int, Int)]) -> Bag<T> {
  var bag = Bag<T>.new(random.new(seed))
  fill(edit bag, entries)
  bag
}

pub fn planning_bag_of<T: Owned + Copy + Equal>(seed: Int, entries: [(T, Int, Int)]) -> Bag<T> {
  var bag = bag_of(seed, entries)
  bag.set_planning(true)
  bag
}

// Entries for the items from 0 up, in groups that each have their number, copies and cooldown.
pub fn groups_of(groups: [(Int, Int, Int)]) -> List<(Int, Int, Int)> {
  var entries = List<(Int, Int, Int)>()
  for (count, copies, cooldown) in groups {
    for _ in 0..count { entries.push((entries.size, copies, cooldown)) }
  }

  entries
}

pub fn deal_one(edit bag: Bag<Char>) -> Draw<Char> { bag.draw() else panic("the bag has items") }

pub fn deal(edit bag: Bag<Char>, count: Size) -> List<Draw<Char>> {
  var draws = List<Draw<Char>>()
  for _ in 0..count { draws.push(deal_one(edit bag)) }
  draws
}

// Makes the next draw again and again, putting it back each time, and counts each item's draws.
pub fn tally_next_draw(
  edit bag: Bag<Char>,
  times: Size,
  make_draw: fn(edit Bag<Char>) -> Draw<Char> = deal_one,
) -> Map<Char, Int> {
  var seen = Map<Char, Int>()
  for _ in 0..times {
    seen.increment(make_draw(edit bag).item)
    bag.put_back()
  }

  seen
}

// The longest run of these draws that goes without the item.
pub fn longest_seen<T: Owned + Equal>(draws: [Draw<T>], item: T) -> Int {
  draws.split_where(draw => draw.item == item).map(run => run.size).max() else 0
}

// The items that were drawn, in alphabetical order.
pub fn letters(draws: [Draw<Char>]) -> Text { draws.map(draw => "{draw.item}").sorted().join("") }

// The items that were drawn, in the order that they came.
pub fn order_of(draws: [Draw<Char>]) -> Text { draws.map(draw => "{draw.item}").join("") }

// Asks for these items in turn, which have to finish a clear round and break no cooldown.
pub fn expect_clean_order(take bag: Bag<Char>, order: Str) {
  for item in order.chars {
    expect bag.forecast() == :clear
    expect bag.request(item).early_by == 0
  }

  expect bag.draws_left() == 0
}
