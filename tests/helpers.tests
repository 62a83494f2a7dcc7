import random
import shufflebag { Bag, Draw }

// Two bags of six draws a round. With planning, `loose` never breaks a cooldown, but a round of
// `tight` can leave the next one blocked.
pub const loose: List<(Char, Int, Int)> = [('a', 3, 1), ('b', 2, 1), ('c', 1, 1)]
pub const tight: List<(Char, Int, Int)> = [('a', 3, 1), ('b', 2, 2), ('c', 1, 3)]

// Sets each entry, which is an item with its copies and cooldown.
pub fn fill<T: Owned + Copy + Equal>(edit bag: Bag<T>, entries: [(T, Int, Int)]) {
  for (item, copies, cooldown) in entries { bag.set(item, copies, cooldown) }
}

pub fn bag_of<T: Owned + Copy + Equal>(seed: Int, entries: [(T, Int, Int)]) -> Bag<T> {
  var bag = Bag<T>.new(random.new(seed))
  fill(edit bag, entries)
  bag
}

pub fn planning_bag_of<T: Owned + Copy + Equal>(seed: Int, entries: [(T, Int, Int)]) -> Bag<T> {
  var bag = bag_of(seed, entries)
  bag.set_planning(true)
  bag
}

// Entries for the items from 0 up, in groups that each have their number, copies and cooldown.
pub fn groups_of(groups: [(Int, Int, Int)]) -> List<(Int, Int, Int)> {
  var entries = List<(Int, Int, Int)>()
  for (count, copies, cooldown) in groups {
    for _ in 0..count { entries.push((entries.size, copies, cooldown)) }
  }

  entries
}

type Copies = Int where 2 <= it <= 5
type Cooldown = Int where 0 <= it <= 4
type Spare = Int where 0 <= it <= 3

// A round of 8 to 23 draws, which may be small or large. Any copies of the fifth item keep one of
// over 12 draws from being small.
pub data FiveRules { four: [(Copies, Cooldown); 4], fifth: (Spare, Cooldown) }

pub fn five_items(rules: FiveRules) -> List<(Char, Int, Int)> {
  List.filled_by(4, at => ("abcd".char_list()[at], rules.four[at].0, rules.four[at].1))
    + [('e', rules.fifth.0, rules.fifth.1)]
}

// A bag that has dealt these draws, by the first seed from `seed` on that does.
pub fn having_dealt(seed: u8, entries: [(Char, Int, Int)], plans: Bool, order: Str) -> Bag<Char> {
  for offset in 0..1000 {
    var bag = bag_of(Int(seed) + offset, entries)
    bag.set_planning(plans)
    if order_of(deal(edit bag, order.size)) == order { return bag }
  }

  panic("some seed deals that order")
}

pub fn deal_one(edit bag: Bag<Char>) -> Draw<Char> { bag.draw() else panic("the bag has items") }

pub fn deal(edit bag: Bag<Char>, count: Size) -> List<Draw<Char>> {
  var draws = List<Draw<Char>>()
  for _ in 0..count { draws.push(deal_one(edit bag)) }
  draws
}

// Makes the next draw again and again, putting it back each time, and counts each item's draws.
pub fn tally_next_draw(
  edit bag: Bag<Char>,
  times: Size,
  make_draw: fn(edit Bag<Char>) -> Draw<Char> = deal_one,
) -> Map<Char, Int> {
  var seen = Map<Char, Int>()
  for _ in 0..times {
    seen.increment(make_draw(edit bag).item)
    bag.put_back()
  }

  seen
}

// The longest run of these draws that goes without the item.
pub fn longest_seen<T: Owned + Equal>(draws: [Draw<T>], item: T) -> Int {
  draws.split_where(draw => draw.item == item).map(run => run.size).max() else 0
}

// The items that were drawn, in alphabetical order.
pub fn letters(draws: [Draw<Char>]) -> Text { draws.map(draw => "{draw.item}").sorted().join("") }

// The items that were drawn, in the order that they came.
pub fn order_of(draws: [Draw<Char>]) -> Text { draws.map(draw => "{draw.item}").join("") }

// Asks for these items in turn, which have to finish a clear round and break no cooldown.
pub fn expect_clean_order(take bag: Bag<Char>, order: Str) {
  for item in order.chars {
    expect bag.forecast() == :clear
    expect bag.request(item).early_by == 0
  }

  expect bag.draws_left() == 0
}
