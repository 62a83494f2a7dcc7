import random
import shufflebag { Bag }
import ./helpers { bag_of, deal, letters }

test "each round holds exactly the stated copies" (seed: Int) {
  var bag = bag_of(seed, [('a', 3, 0), ('b', 2, 0), ('c', 1, 0)])
  for round in 1..=4 {
    draws = deal(edit bag, 6)
    expect letters(draws) == "aaabbc"
    expect draws.all(draw => draw.round == round)
    expect draws.map(draw => draw.ends_round) == [false, false, false, false, false, true]
  }
}

test "an empty bag deals nothing until it's filled" {
  var bag = bag_of<Char>(1, [])
  expect bag.draw() is none
  bag.set('a')
  expect bag.draw()?.round == 1
}

test "an edit begins with the next round" (seed: Int) {
  var bag = bag_of(seed, [('a', 2, 0), ('b', 1, 0)])
  first = deal(edit bag, 1)
  bag.set('a', 1)
  bag.set('c', 2)
  expect bag.rule('a')?.copies == 2 and bag.next_rule('a')?.copies == 1
  expect bag.rule('c') is none and bag.copies_left('c') == 0 and bag.draws_left() == 2
  expect letters(first + deal(edit bag, 2)) == "aab"
  expect letters(deal(edit bag, 4)) == "abcc"
}

test "an edit after a round's last draw is in time for the next round" {
  var bag = bag_of(1, [('a', 2, 0)])
  _ = deal(edit bag, 2)
  bag.set('b')
  expect letters(deal(edit bag, 3)) == "aab"
}

test "every order of a round is about equally likely" {
  var bag = bag_of(1, [('a', 2, 0), ('b', 1, 0), ('c', 1, 0)]), seen = Map<List<Char>, Int>()
  for _ in 0..12_000 { seen.increment(deal(edit bag, 4).map(draw => draw.item)) }
  expect seen.size == 12 and seen.all((_, count) => 880 <= count <= 1120)
}

test "each seed gives its own order, which an edit with no effect doesn't change" {
  var orders = Set<List<Char>>()
  for seed in 0..20 {
    var bag = bag_of(seed, [('a', 20, 0), ('b', 20, 0), ('c', 1, 0)])
    order = bag.peek(41).map(draw => draw.item)
    bag.remove('c')
    bag.set('c')
    expect deal(edit bag, 41).map(draw => draw.item) == order
    expect orders.add(order)
  }
}

test "a round may be as large as a Size, and no larger" {
  var bag = bag_of(1, [('a', Size.largest(), 0)])
  expect bag.set('b') fails :round_too_large
  expect bag.next_rule('b') is none
  bag.set('a', Size.largest() - 1)
  bag.set('b')
  _ = bag.draw()
  expect bag.draws_left() == Size.largest() - 1
}

data Sound { file: Text, pitch: F64 }

test "an item may be any value that equals itself" {
  var bag = Bag<Sound>.new(random.new(1))
  bag.set(Sound { file: "step.wav", pitch: 1.5 })
  expect bag.set(Sound { file: "step.wav", pitch: 0.0 / 0.0 }) fails :not_equal_to_itself
  expect bag.draw()?.item == Sound { file: "step.wav", pitch: 1.5 }
}

test "a removed item finishes its round" (seed: Int) {
  var bag = bag_of(seed, [('a', 2, 0), ('b', 1, 0)])
  first = deal(edit bag, 1)
  expect bag.remove('a') and not bag.remove('a') and not bag.remove('z')
  expect bag.items() == ['b']
  expect letters(first + deal(edit bag, 2)) == "aab"
  expect letters(deal(edit bag, 2)) == "bb"
  bag.remove('b')
  expect bag.draw() is none
}
