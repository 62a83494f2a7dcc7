// Why no wait passes `ceiling`.

part of waits

spec fn others_left(piles: [Pile]) -> Int {
  piles.sum(pile => if pile.is_watched { 0 } else { pile.left })
}

spec fn is_in_the_crowd(pile: Pile) -> Bool {
  not pile.is_watched and pile.left > 0 and pile.cooling > 0
}

// The other items' copies that are cooling.
spec fn crowd(piles: [Pile]) -> Int {
  piles.sum(pile => if is_in_the_crowd(pile) { pile.left } else { 0 })
}

// No two piles began to cool at the same draw.
spec fn are_staggered(piles: [Pile]) -> Bool {
  (every pile in piles { pile.left >= 0 and 0 <= pile.cooling <= pile.cooldown })
    and every i in 0..piles.size {
      every j in 0..i {
        piles[i].cooling == 0
          or piles[j].cooling == 0
          or piles[i].cooldown - piles[i].cooling != piles[j].cooldown - piles[j].cooling
      }
    }
}

spec fn is_same_round(piles: [Pile], later: [Pile]) -> Bool {
  later.size == piles.size and every at, pile in piles {
    later[at].is_watched == pile.is_watched
      and later[at].cooldown == pile.cooldown
      and later[at].left <= pile.left
  }
}

spec fn crowd_stays_within(piles: [Pile], most: Int) -> Bool {
  opaque
  every later: Future {
    if is_same_round(piles, later.piles) and are_staggered(later.piles) {
      crowd(later.piles) <= most
    }
  }
}

spec fn excess(pile: Pile, floor: Int) -> Int {
  if not pile.is_watched and pile.cooldown > 0 { max(pile.left - floor, 0) } else { 0 }
}

// At most `count` piles cool at once, and each has `floor` copies and its excess over that.
proof fn crowd_is_small(piles: [Pile], count: Int, floor: Int, most: Int) {
  require count >= 0, floor >= 0, count * floor + piles.sum(pile => excess(pile, floor)) <= most
  require every pile in piles { pile.is_watched or pile.left <= 0 or pile.cooldown <= count }
  claim crowd_stays_within(piles, most)

  prove every later: Future {
    if is_same_round(piles, later.piles) and are_staggered(later.piles) {
      crowd(later.piles) <= most
    }
  } by {
    few_cool_at_once(later.piles, count)
    crowd_by_floor(piles, later.piles, floor)

    // Fewer piles have fewer copies up to the floor.
    scaling_keeps_order(later.piles.count(pile => is_in_the_crowd(pile)), count, floor)
  }
}

proof fn few_cool_at_once(piles: [Pile], count: Int) {
  require are_staggered(piles), count >= 0
  require every pile in piles {
    if is_in_the_crowd(pile) { pile.cooldown <= count }
  }

  claim piles.count(pile => is_in_the_crowd(pile)) <= count

  spec cooling = piles.filter(pile => is_in_the_crowd(pile))

  // Each was dealt a different number of draws ago, and fewer than `count`.
  prove cooling.all_distinct(pile => pile.cooldown - pile.cooling)
  pigeonhole_in_range(cooling, pile => pile.cooldown - pile.cooling, 0, count)
}

proof fn crowd_by_floor(piles: [Pile], later: [Pile], floor: Int) {
  require is_same_round(piles, later),
    floor >= 0,
    every pile in later { pile.cooling <= pile.cooldown }
  claim crowd(later)
    <= later.count(pile => is_in_the_crowd(pile)) * floor + piles.sum(pile => excess(pile, floor))

  if piles.size > 0 {
    crowd_by_floor(piles[..piles.size - 1], later[..piles.size - 1], floor)
  }
}

proof fn crowd_shrinks(piles: [Pile], later: [Pile], most: Int, more: Int) {
  require crowd_stays_within(piles, most), is_same_round(piles, later), most <= more
  claim crowd_stays_within(later, more)
  claim if are_staggered(later) { crowd(later) <= most }

  unfold crowd_stays_within(piles, most)
  unfold crowd_stays_within(later, more)
  spec now = Future { piles: later, waited: 0 }
  prove if is_same_round(piles, now.piles) and are_staggered(now.piles) { crowd(now.piles) <= most }
}

// The other copies that are left over if the watched pile's are dealt a full cooldown apart.
spec fn left_over(piles: [Pile], index: Int) -> Int {
  require 0 <= index < piles.size

  others_left(piles) - max(piles[index].left - 1, 0) * piles[index].cooldown
}

// What every draw preserves. At most `tail` draws follow the watched pile's last copy in any round.
spec fn is_under_ceiling(piles: [Pile], waited: Int, index: Int, tail: Int, most: Int) -> Bool {
  next = refilled(piles)
  0 <= index < piles.size
    and (every at, pile in piles { pile.is_watched == (at == index) })
    and piles[index].next_copies > 0
    and are_staggered(piles)
    and are_staggered(next)
    and crowd_stays_within(piles, tail)
    and crowd_stays_within(next, tail)
    and left_over(piles, index)
      <= tail + if piles[index].left > 0 { piles[index].cooling } else { 0 }
    and left_over(next, index) <= tail
    and waited >= 0
    and tail >= 0
    and tail + others_left(next) <= most
    and waited + others_left(piles) + (if piles[index].left > 0 { 0 } else { others_left(next) })
      <= most
}

proof fn refill_stays_under(piles: [Pile], waited: Int, index: Int, tail: Int, most: Int) {
  require is_under_ceiling(piles, waited, index, tail, most)
  claim is_under_ceiling(refilled_if_over(piles), waited, index, tail, most)
}

proof fn draw_keeps_staggered(piles: [Pile], choice: Int) {
  require is_choice(piles, choice), are_staggered(piles), are_staggered(refilled(piles))
  claim are_staggered(dealt(piles, choice))
  claim are_staggered(refilled(dealt(piles, choice)))
}

proof fn draw_uses_a_copy(piles: [Pile], choice: Int) {
  require is_choice(piles, choice)
  claim others_left(dealt(piles, choice)) == others_left(piles) - Int(not piles[choice].is_watched)
  claim others_left(refilled(dealt(piles, choice))) == others_left(refilled(piles))
}

proof fn draw_stays_under(
  piles: [Pile],
  waited: Int,
  choice: Int,
  index: Int,
  tail: Int,
  most: Int,
) {
  require is_under_ceiling(piles, waited, index, tail, most), is_choice(piles, choice)
  claim is_under_ceiling(
    dealt(piles, choice),
    if choice == index { 0 } else { waited + 1 },
    index,
    tail,
    most,
  )

  spec after = dealt(piles, choice)
  draw_keeps_staggered(piles, choice)
  draw_uses_a_copy(piles, choice)
  crowd_shrinks(piles, after, tail, tail)
  crowd_shrinks(refilled(piles), refilled(after), tail, tail)
  prove left_over(refilled(after), index) == left_over(refilled(piles), index)

  // The watched pile is only dealt early when every other copy is cooling.
  if choice == index and piles[index].cooling > 0 {
    crowd_shrinks(piles, piles, tail, tail)
    prove others_left(piles) == crowd(piles)
  }

  prove left_over(after, index)
      <= tail + if after[index].left > 0 { after[index].cooling } else { 0 } by {
    cases choice == index
  }
}

proof fn path_stays_under(piles: [Pile], choices: [Int], index: Int, tail: Int, most: Int) {
  require is_under_ceiling(piles, 0, index, tail, most)
  claim if follow(piles, choices) is some(future) {
    is_under_ceiling(future.piles, future.waited, index, tail, most)
  }

  if choices.last() is some(choice) {
    path_stays_under(piles, choices[..choices.size - 1], index, tail, most)
    if follow(piles, choices[..choices.size - 1]) is some(before)
        and is_choice(before.piles, choice) {
      draw_stays_under(before.piles, before.waited, choice, index, tail, most)
      refill_stays_under(dealt(before.piles, choice), before.then(choice).waited, index, tail, most)
    }
  }
}

proof fn ceiling_holds(piles: [Pile], index: Int, tail: Int, most: Int) {
  require is_under_ceiling(piles, 0, index, tail, most)
  claim not can_wait(refilled_if_over(piles), most + 1)

  refill_stays_under(piles, 0, index, tail, most)
  prove every path: Path {
    if follow(refilled_if_over(piles), path.choices) is some(future) { future.waited <= most }
  } by {
    path_stays_under(refilled_if_over(piles), path.choices, index, tail, most)
  }
}

spec fn tail_stays_within(piles: [Pile], index: Int, most: Int) -> Bool {
  0 <= index < piles.size
    and left_over(piles, index) <= most
    and any crowd: Size { crowd <= most and crowd_stays_within(piles, crowd) }
}

proof fn tails_make_a_ceiling(stock: Stock, next_round: Stock, index: Int, tail: Int, most: Int) {
  spec piles = piles_of(stock.slots, stock.clock, stock.planning, index)
  spec next = piles_of(next_round.slots, next_round.clock, next_round.planning, index)

  require stock.has_next_round(index), stock.has_distinct_draws()
  require next_round.clock == stock.clock,
    next_round.planning == stock.planning.refilled(),
    next_round.slots == stock.slots.map(slot => slot.refilled(stock.clock))
  require tail_stays_within(piles, index, tail), tail_stays_within(next, index, tail)
  require stock.total_left() - stock.slots[index].left <= most
  require tail + stock.total_next() - stock.slots[index].next_rule.copies <= most

  claim not can_wait(outlook_of(stock, index), most + 1)

  prove next == refilled(piles)
  prove next_round.total_left() == stock.total_next()
  others_agree(stock, index)
  others_agree(next_round, index)
  prove every crowd: Size {
    if crowd <= tail and crowd_stays_within(piles, crowd) { crowd_stays_within(piles, tail) }
  } by {
    crowd_shrinks(piles, piles, crowd, tail)
  }

  prove every crowd: Size {
    if crowd <= tail and crowd_stays_within(next, crowd) { crowd_stays_within(next, tail) }
  } by {
    crowd_shrinks(next, next, crowd, tail)
  }

  prove are_staggered(piles)
  prove are_staggered(next)
  ceiling_holds(piles, index, tail, most)
}

// Whether `total` is at least the sum of any `count` of the numbers. Each is at most the floor plus
// its excess over that.
spec fn covers_largest(numbers: [Size], count: Int, total: Int) -> Bool {
  any floor: Size { is_floor(numbers, count, total, floor) }
}

spec fn is_floor(numbers: [Size], count: Int, total: Int, floor: Int) -> Bool {
  opaque
  count * floor + numbers.sum(number => max(number - floor, 0)) <= total
}

proof fn last_are_largest(numbers: [Size], sorted: [Size], count: Size) {
  spec from = max(sorted.size - count, 0)

  require is_permutation(sorted, numbers), sorted.sorted((a, b) => a < b)

  claim covers_largest(numbers, count, sorted[from..].sum())

  spec floor: Size = if from > 0 { sorted[from - 1] } else { 0 }

  // Only the last numbers are above the floor.
  prove sorted.sum(number => max(number - floor, 0))
    == sorted[from..].sum(number => max(number - floor, 0))
  prove is_floor(numbers, count, sorted[from..].sum(), floor)
}

proof fn largest_bound_the_crowd(stock: Stock, index: Int, others: [Slot], count: Int, most: Int) {
  spec piles = piles_of(stock.slots, stock.clock, stock.planning, index)
  spec copies = others.map(slot => slot.left)

  require 0 <= index < stock.slots.size
  require others
    == stock.slots.swap_removed(index).filter(slot => slot.left > 0 and slot.rule.cooldown > 0)
  require count >= 0, every slot in others { slot.rule.cooldown <= count }
  require covers_largest(copies, count, most)

  claim crowd_stays_within(piles, most)

  prove every slot in stock.slots.swap_removed(index) {
    slot.left == 0 or slot.rule.cooldown <= count
  }

  prove every floor: Size {
    if is_floor(copies, count, most, floor) { crowd_stays_within(piles, most) }
  } by {
    excess_agrees(stock, index, floor)
    crowd_is_small(piles, count, floor, most)
  }
}

proof fn others_agree(stock: Stock, index: Int) {
  require 0 <= index < stock.slots.size
  claim others_left(piles_of(stock.slots, stock.clock, stock.planning, index))
    == stock.total_left() - stock.slots[index].left
}

proof fn excess_agrees(stock: Stock, index: Int, floor: Int) {
  require 0 <= index < stock.slots.size, floor >= 0
  claim piles_of(stock.slots, stock.clock, stock.planning, index).sum(pile => excess(pile, floor))
    == stock.slots.swap_removed(index)
      .filter(slot => slot.left > 0 and slot.rule.cooldown > 0)
      .map(slot => slot.left)
      .sum(left => max(left - floor, 0))

  spec piles = piles_of(stock.slots, stock.clock, stock.planning, index)
  spec others = stock.slots.swap_removed(index)
  prove piles.sum(pile => excess(Pile { ..pile, is_watched: false }, floor))
    == stock.slots.sum(slot => excess(pile_of(slot, stock.clock, stock.planning), floor))
  sum_differs_at(
    piles,
    index,
    pile => excess(Pile { ..pile, is_watched: false }, floor),
    pile => excess(pile, floor),
  )
  sum_swapped_out(
    stock.slots,
    index,
    slot => excess(pile_of(slot, stock.clock, stock.planning), floor),
  )
  filter_sum(
    others,
    slot => slot.left > 0 and slot.rule.cooldown > 0,
    slot => max(slot.left - floor, 0),
  )
  sum_same(
    others,
    slot => excess(pile_of(slot, stock.clock, stock.planning), floor),
    slot => if slot.left > 0 and slot.rule.cooldown > 0 { max(slot.left - floor, 0) } else { 0 },
  )
}
