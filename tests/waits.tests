// `wait_limit` and `longest_wait`. agreement.tests also compares them with the plain model.

import shufflebag { Bag, Draw, Wait, default_effort }
import sim
import ./helpers {
  FiveRules, bag_of, deal, fill, five_items, groups_of, having_dealt, longest_seen, loose,
  planning_bag_of,
}

test "without cooldowns, the limit is met and never passed" {
  var bag = bag_of(1, [('a', 3, 0), ('b', 2, 0), ('c', 1, 0)])
  limits = bag.items().map(item => bag.wait_limit(item))
  expect limits == [6, 8, 10]

  dealt = deal(edit bag, 12_000)
  expect bag.items().map(item => longest_seen(dealt, item)) == [6, 8, 10]
}

test "the limit allows for the rest of a round that an edit will shrink" {
  var bag = bag_of(1, [('a', 10, 0)])
  _ = bag.draw()
  bag.set('a', 1)
  bag.set('b', 1)
  expect bag.wait_limit('b') == 10
}

test "an item that isn't in the next round has no limit" {
  var bag = bag_of(1, [('a', 2, 0)])
  _ = bag.draw()
  bag.remove('a')
  expect bag.wait_limit('a') is none and bag.wait_limit('z') is none
}

test "two items that have to alternate wait for one draw" {
  bag = bag_of(1, [('a', 1, 1), ('b', 1, 1)])
  expect bag.longest_wait('a') == Wait { draws: 1, is_exact: true }
  expect bag.wait_limit('a') == 2
}

test "with cooldowns, the longest wait is met and never passed" {
  var bag = bag_of(1, [('a', 3, 1), ('b', 2, 2), ('c', 1, 3)])
  stated = bag.items().map(item => bag.longest_wait(item))
  dealt = deal(edit bag, 12_000)
  for at, item in bag.items() {
    expect stated[at] == Wait { draws: longest_seen(dealt, item), is_exact: true }
  }
}

test "a search that runs out of effort says so" {
  bag = bag_of(1, [('a', 1, 1), ('b', 1, 1)])
  expect bag.longest_wait('a', effort: 0) == Wait { draws: 2, is_exact: false }
}

fn expect_least_effort(bag: Bag<Char>, effort: Size) {
  expect bag.longest_wait('a', effort)?.is_exact == true
  expect bag.longest_wait('a', effort - 1)?.is_exact == false
}

// A change to what anything costs would change the wait that some effort states.
test "each kind of work takes the effort that it always has" {
  // One unlucky order settles this bag's wait.
  expect_least_effort(
    bag_of(1, [('a', 2, 1), ('b', 2, 1), ('c', 2, 1), ('d', 2, 1), ('e', 2, 1)]),
    10,
  )

  // These need the search, which with planning looks through small rounds, and then large ones.
  expect_least_effort(bag_of(1, [('a', 3, 1), ('b', 2, 2), ('c', 1, 3)]), 174)
  expect_least_effort(planning_bag_of(1, [('a', 6, 1), ('b', 5, 2), ('c', 4, 3)]), 2221)
  expect_least_effort(planning_bag_of(1, [('a', 50, 1), ('b', 30, 1), ('c', 20, 1)]), 50_965)
}

test "many copies of a few items make the search give up, until it's given more effort" {
  set_time_limit(120s)
  bag = bag_of(1, [('a', 40, 1), ('b', 30, 1), ('c', 20, 1), ('d', 10, 1)])
  expect bag.longest_wait('a') == Wait { draws: 90, is_exact: false }
  expect bag.longest_wait('a', effort: 10 * default_effort) == Wait { draws: 81, is_exact: true }
}

test "a removed item's endless cooldown doesn't keep the search from ending" {
  var bag = bag_of(1, [('a', 1, 1), ('b', 1, 1), ('c', 1, Size.largest())])
  _ = deal(edit bag, 3)
  bag.remove('c')
  expect bag.longest_wait('a') == Wait { draws: 1, is_exact: true }
}

// Items from `first` up, with 1 to 5 copies and cooldowns of 1 to 7.
fn assorted(first: Int, count: Size) -> List<(Int, Int, Int)> {
  List.filled_by(count, at => (first + at, 1 + at % 5, 1 + at % 7))
}

test "a large bag with room to spare gets an exact wait, before and during a round" {
  // The 300 copies include 3 of item 2, whose cooldown of 3 puts 6 other draws between them.
  var bag = bag_of(1, assorted(0, 100))
  for _ in 0..each(0, 150, 300) { _ = bag.draw() }
  expect bag.longest_wait(2) == Wait { draws: 297 - 6 + 297, is_exact: true }
}

test "a bag whose items were all replaced gets an exact wait, like a new one" {
  set_time_limit(120s)
  var bag = bag_of(1, assorted(0, 1000))
  _ = bag.draw()
  for item in 0..1000 { bag.remove(item) }
  fill(edit bag, assorted(1000, 1000))
  for _ in 0..bag.draws_left() + 3000 { _ = bag.draw() }
  expect bag.longest_wait(1002) == Wait { draws: 2997 - 6 + 2997, is_exact: true }
}

test "a cooldown of most of a round still allows the first to become the last" {
  var bag = bag_of(1, groups_of([(40, 1, 35)]))
  for _ in 0..40 { _ = bag.draw() }
  expect bag.longest_wait(each(0, 17)) == Wait { draws: 78, is_exact: true }
}

test "a cooldown of a whole round fixes the order" {
  expect bag_of(1, groups_of([(40, 1, 39)])).longest_wait(0) == Wait { draws: 39, is_exact: true }
}

test "the largest numbers give a limit that isn't exact" {
  half = Size.largest() / 2
  bag = bag_of(1, groups_of([(2, half, Size.largest())]))
  expect bag.longest_wait(0, effort: 1000) == Wait { draws: 2 * half, is_exact: false }
}

test "the stated wait allows for dozens of items that cool at once" {
  var bag = bag_of(0, groups_of([(30, 2, 99)]))
  expect bag.draw()?.item != 0
  fill(edit bag, groups_of([(1, 2, 60), (29, 2, 0)]))

  // If item 0 is dealt second, 28 draws follow it in this round, and 58 go before it in the next.
  expect bag.longest_wait(0, effort: 0) is some(wait) and wait.draws >= 86
  expect bag.longest_wait(0) == Wait { draws: 86, is_exact: true }
}

type Crowd = Int where 5 <= it <= 40
type Copies = Int where 1 <= it <= 3
type Cooldown = Int where 0 <= it <= 130
type Rules = [(Copies, Cooldown); 2]

// Gives the first rule to every tenth item, and the second to the rest.
fn crowd(size: Crowd, rules: Rules) -> List<(Int, Int, Int)> {
  List.filled_by(size, item => {
    (copies, cooldown) = rules[Int(item % 10 != 0)]
    (item, copies, cooldown)
  })
}

test "no wait in a crowded bag passes the stated one" (size: Crowd, rules: Rules, next: Rules) {
  set_time_limit(120s)
  var bag = bag_of(Sim.below(1000), crowd(size, rules))
  for _ in 0..1 + Sim.below(size) { _ = bag.draw() }
  fill(edit bag, crowd(size, next))

  dealt = bag.peek(12 * size)
  for item in 0..size {
    expect bag.longest_wait(item, effort: 0) is some(wait)
      and longest_seen(dealt, item) <= wait.draws
  }
}

type Gone = Int where 1 <= it <= 200
type Effort = Int where 0 <= it <= 3000

test "items that are gone make no difference to a stated wait" (
  gone: Gone,
  size: Crowd,
  rules: Rules,
  effort: Effort,
) {
  set_time_limit(120s)

  // The other items come first, and some of them are still cooling when they go.
  var used = bag_of(1, List.filled_by(gone, at => (at - gone, 1, Sim.below(400))))
  _ = used.draw()
  for item in -gone..0 { used.remove(item) }
  fill(edit used, crowd(size, rules))
  for _ in 0..used.draws_left() { _ = used.draw() }

  fresh = bag_of(1, crowd(size, rules))
  item = Sim.below(size)
  expect used.longest_wait(item, effort) == fresh.longest_wait(item, effort)
}

type UpToTwelve = Int where 0 <= it <= 12
type SmallRules = [(UpToTwelve, UpToTwelve); 4]

// Four items, with as many of these copies as fit in a round of 12.
fn within_twelve(rules: SmallRules) -> List<(Int, Int, Int)> {
  var entries = List<(Int, Int, Int)>(), room = 12
  for item, (wanted, cooldown) in rules {
    copies = min(wanted, room)
    entries.push((item, copies, cooldown))
    room -= copies
  }

  entries
}

test "a bag of four items, 12 draws and short cooldowns always gets an exact wait" (
  rules: SmallRules,
  next: SmallRules,
  plans: (Bool, Bool),
  draws: UpToTwelve,
) {
  set_time_limit(120s)
  var bag = bag_of(Sim.below(1000), within_twelve(rules))
  bag.set_planning(plans.0)
  for _ in 0..draws { _ = bag.draw() }
  fill(edit bag, within_twelve(next))
  bag.set_planning(plans.1)
  for item in bag.items() { expect bag.longest_wait(item)?.is_exact == true }
}

test "the hardest such bag that we found needs under a quarter of the usual effort" {
  set_time_limit(120s)
  var bag = planning_bag_of(1, [('a', 2, 0), ('b', 2, 0), ('c', 2, 0), ('d', 6, 0)])
  _ = bag.draw()
  fill(edit bag, [('a', 1, 12), ('b', 2, 12), ('c', 1, 8), ('d', 7, 3)])
  bag.set_planning(each(false, true))
  expect bag.longest_wait('a', effort: default_effort / 4)?.is_exact == true
}

// Waits with planning, which only takes futures away, and so never makes a stated wait longer.

test "the stated waits are shorter with planning" {
  expect exact_waits(bag_of(1, loose)) == [4, 5, 9]
  expect exact_waits(planning_bag_of(1, loose)) == [2, 5, 9]
  expect exact_waits(having_dealt(0, loose, true, "babaca")) == [1, 5, 9]

  sounds = [('a', 5, 1), ('b', 3, 1), ('c', 2, 1)]
  expect exact_waits(bag_of(1, sounds)) == [6, 9, 13]
  expect exact_waits(planning_bag_of(1, sounds)) == [2, 9, 13]
}

fn exact_waits(bag: Bag<Char>) -> List<Int> {
  bag.items()
    .filter_map(item => bag.longest_wait(item))
    .filter(wait => wait.is_exact)
    .map(wait => wait.draws)
}

test "the stated waits allow for planning a small round" {
  sounds = [('a', 6, 1), ('b', 5, 2), ('c', 4, 3)]
  (item, planned, unplanned) = each(('a', 6, 6), ('b', 5, 5), ('c', 6, 7))
  expect planning_bag_of(1, sounds).longest_wait(item) == Wait { draws: planned, is_exact: true }
  expect bag_of(1, sounds).longest_wait(item) == Wait { draws: unplanned, is_exact: true }
}

test "no wait in a bag that plans passes the stated one" (seed: Int, rules: FiveRules) {
  set_time_limit(120s)
  bag = planning_bag_of(seed, five_items(rules))
  expect bag.longest_wait('a') is some(wait) and longest_seen(bag.peek(500), 'a') <= wait.draws
}

test "no requests spoil a clear round, or keep an item waiting longer than was stated" (
  seed: Int,
  rules: FiveRules,
) {
  set_time_limit(120s)
  var bag = planning_bag_of(seed, five_items(rules)), draws = List<Draw<Char>>()
  wait = bag.longest_wait('a', effort: 20_000) else panic("the item is in the next round")

  // Every draw is a request, and a is asked for first in one round and last in the next.
  var wishes = "abcde".char_list()
  for _ in 0..80 {
    was_clear = bag.forecast() == :clear
    draw = first_granted(edit bag, wishes) else panic("the next ordinary draw is always granted")
    if was_clear {
      expect not draw.broke_cooldown() and (draw.ends_round or bag.forecast() == :clear)
    }

    draws.push(draw)
    if draw.ends_round { wishes.reverse() }
  }

  expect longest_seen(draws, 'a') <= wait.draws
}

fn first_granted(edit bag: Bag<Char>, wishes: [Char]) -> Draw<Char>? {
  for wish in wishes {
    return bag.request(wish) catch _ { continue }
  }

  none
}

test "the stated wait shows what planning does for a large round" {
  bag = planning_bag_of(1, [('a', 50, 1), ('b', 30, 1), ('c', 20, 1)])
  expect bag.longest_wait('a') == Wait { draws: 2, is_exact: true }
}

test "an exact wait in a small round of 14 is met" {
  set_time_limit(120s)
  bag = planning_bag_of(1, [('a', 6, 1), ('b', 4, 2), ('c', 4, 1)])
  draws = bag.peek(28_000)
  for item in bag.items() {
    expect bag.longest_wait(item) == Wait { draws: longest_seen(draws, item), is_exact: true }
  }
}

test "planning counts toward a wait's effort, so the largest round doesn't hang" {
  set_time_limit(120s)
  bag = planning_bag_of(1, [('a', 5000, 1), ('b', 3000, 1), ('c', 2000, 1)])
  expect bag.longest_wait('a', effort: 100_000) is some(wait) and not wait.is_exact
}

test "ten items that are alike get an exact wait" {
  expect planning_bag_of(1, groups_of([(10, 2, 6)])).longest_wait(each(0, 9))
    == Wait { draws: 24, is_exact: true }
}

fn stated_wait(entries: [(Char, Int, Int)]) -> Int? {
  planning_bag_of(1, entries).longest_wait('a')?.draws
}

test "a bag that plans states the short wait that it has without planning" {
  set_time_limit(120s)
  expect stated_wait([('a', 5000, 1), ('b', 3000, 1)]) == 1
  expect stated_wait([('a', 870, 2), ('b', 550, 1)]) == 2
  six = [('a', 3, 2), ('b', 3, 5), ('c', 3, 1), ('d', 2, 5), ('e', 4, 6), ('f', 3, 4)]
  expect stated_wait(six) == 22
  expect stated_wait([('a', 5000, 1), ('b', 5000, 1)]) == 1
}

test "a wait that was only found with planning off isn't marked as exact" {
  set_time_limit(120s)
  entries = [('a', 5000, 1), ('b', 5000, 1)]
  plain = bag_of(1, entries)
  planned = planning_bag_of(1, entries)
  expect plain.longest_wait('a') == Wait { draws: 1, is_exact: true }
  expect planned.longest_wait('a') == Wait { draws: 1, is_exact: false }
  expect plain.wait_limit('a') == 10_000 and planned.wait_limit('a') == 10_000
}

type ManyCopies = Int where 0 <= it <= 60
type ShortCooldown = Int where 0 <= it <= 3
type ThreeRules = [(ManyCopies, ShortCooldown); 3]
type Draws = Int where 0 <= it <= 100
type Planning = both | this_round | next_round

fn three_items(rules: ThreeRules) -> List<(Int, Int, Int)> {
  List.filled_by(3, item => (item, rules[item].0, rules[item].1))
}

test "with any effort, a bag states no longer a wait than its twin that never plans" (
  seed: Int,
  rules: ThreeRules,
  next: ThreeRules?,
  draws: Draws,
  planning: Planning,
) {
  set_time_limit(120s)
  var bag = bag_of(seed, three_items(rules)), twin = bag_of(seed, three_items(rules))
  bag.set_planning(planning != :next_round)
  for draw in bag.peek(draws) { _ = (bag.request(draw.item), twin.request(draw.item)) }
  fill(edit bag, three_items(next else rules))
  fill(edit twin, three_items(next else rules))
  bag.set_planning(planning != :this_round)

  for item in bag.items() {
    for effort in [0, 30, 100, 300, 1000, 3000] {
      expect bag.longest_wait(item, effort) is some(planned)
        and twin.longest_wait(item, effort) is some(unplanned)
        and planned.draws <= unplanned.draws
    }
  }
}
