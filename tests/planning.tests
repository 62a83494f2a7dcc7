import shufflebag { Bag }
import ./helpers { bag_of, deal, deal_one, order_of, planning_bag_of, tally_next_draw }

const loose: List<(Char, Int, Int)> = [('a', 3, 1), ('b', 2, 1), ('c', 1, 1)]
const tight: List<(Char, Int, Int)> = [('a', 3, 1), ('b', 2, 2), ('c', 1, 3)]

// Every order in which some seed deals the first round, in alphabetical order.
fn first_rounds(entries: [(Char, Int, Int)]) -> Text {
  orders = List.filled_by(500, seed => order_of(planning_bag_of(seed, entries).peek(6)))
  Set.of(orders).keys().sorted().join(" ")
}

// A bag that has dealt these draws, by the first seed from `seed` on that does.
fn having_dealt(seed: u8, entries: [(Char, Int, Int)], plans: Bool, order: Str) -> Bag<Char> {
  for offset in 0..1000 {
    var bag = bag_of(Int(seed) + offset, entries)
    bag.set_planning(plans)
    if order_of(deal(edit bag, order.size)) == order { return bag }
  }

  panic("some seed deals that order")
}

test "a round that plans comes in each of its clean orders, and in no other" {
  expect planning_bag_of(1, loose).forecast() == :clear
  expect first_rounds(loose)
    == "ababac ababca abacab abacba abcaba acabab acbaba babaca bacaba cababa"
  expect planning_bag_of(1, tight).forecast() == :clear
  expect first_rounds(tight) == "abacab abacba abcaba bacaba"
}

test "a thousand rounds that plan break no cooldown" {
  var bag = planning_bag_of(1, loose)
  draws = deal(edit bag, 6000)
  expect draws.all(draw => not draw.broke_cooldown())
  expect every at in 1..draws.size { draws[at].item != draws[at - 1].item }
}

test "each ready copy that leaves a clean finish is about equally likely" {
  var seen = Map<Char, Int>()
  for seed in 0..5000 { seen.increment(planning_bag_of(seed, tight).peek()[0].item) }
  expect seen.size == 2 and 2850 <= seen['a'] <= 3150 and 1850 <= seen['b'] <= 2150
}

test "a blocked round deals by the usual odds, and plans again once the trouble is past" {
  var bag = having_dealt(0, tight, true, "abacba")
  seen = tally_next_draw(edit bag, 6000, (edit blocked) => {
    expect blocked.forecast() == :blocked
    draw = deal_one(edit blocked)
    expect draw.early_by == 1
    expect blocked.forecast() == if draw.item == 'c' { :blocked } else { :clear }
    draw
  })

  expect 2850 <= seen['a'] <= 3150 and 1850 <= seen['b'] <= 2150 and 880 <= seen['c'] <= 1120
}

test "turning planning on leaves the round alone, and a peek sees the next ones planned" (
  seed: u8,
) {
  var bag = having_dealt(seed, loose, false, "b"), twin = having_dealt(seed, loose, false, "b")
  bag.set_planning(true)
  expect bag.forecast() is none
  peeked = bag.peek(17)
  expect deal(edit bag, 5) == peeked[..5] and deal(edit twin, 5) == peeked[..5]
  expect bag.forecast() is not none
  expect deal(edit bag, 12) == peeked[5..]
}

test "turning planning off leaves the round clear" (seed: u8) {
  var bag = having_dealt(seed, loose, true, "b")
  bag.set_planning(false)
  peeked = bag.peek(17)
  for at in 0..17 {
    expect bag.forecast() == if at < 5 { some(:clear) } else { none }
    expect bag.draw() == peeked[at]
  }

  expect order_of(peeked[..5]) is "abaca" | "acaba"
}

test "a round stays clear when an item that it needs is removed" (seed: Int) {
  var bag = planning_bag_of(seed, [('a', 3, 1), ('b', 1, 0), ('c', 1, 0)])
  expect bag.draw()?.item == 'a'
  bag.remove('c')
  expect bag.forecast() == :clear
  expect order_of(deal(edit bag, 4)) is "baca" | "caba"
  expect bag.forecast() == :blocked
}

test "the stated waits are shorter with planning" {
  expect exact_waits(bag_of(1, loose)) == [4, 5, 9]
  expect exact_waits(planning_bag_of(1, loose)) == [2, 5, 9]
  expect exact_waits(having_dealt(0, loose, true, "babaca")) == [1, 5, 9]

  sounds = [('a', 5, 1), ('b', 3, 1), ('c', 2, 1)]
  expect exact_waits(bag_of(1, sounds)) == [6, 9, 13]
  expect exact_waits(planning_bag_of(1, sounds)) == [2, 9, 13]
}

fn exact_waits(bag: Bag<Char>) -> List<Int> {
  bag.items()
    .filter_map(item => bag.longest_wait(item))
    .filter(wait => wait.is_exact)
    .map(wait => wait.draws)
}
