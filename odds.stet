// Which copies a draw may deal, and how likely each one is. These definitions are only for claims.

import random { Rng }
import ./finishes { is_clear, is_safe, is_small, keeps_clear }
import ./outlook { Pile }
import ./stock { Slot, Stock }

// Whether the slot has a copy left, and none that has is closer to ready.
pub spec fn may_deal(slots: [Slot], clock: Int, slot: Slot) -> Bool {
  slot.left > 0 and every other in slots {
    other.left == 0 or slot.still_to_cool(clock) <= other.still_to_cool(clock)
  }
}

// A draw is a lottery, with one ticket for each copy that may be dealt, numbered slot by slot.
pub spec fn tickets_of(slots: [Slot], clock: Int, slot: Slot) -> Int {
  if may_deal(slots, clock, slot) { slot.left } else { 0 }
}

pub spec fn tickets_before(slots: [Slot], clock: Int, index: Int) -> Int {
  slots.first_items(max(index, 0)).sum(slot => tickets_of(slots, clock, slot))
}

pub spec fn holds_ticket(slots: [Slot], clock: Int, index: Int, ticket: Int) -> Bool {
  tickets_before(slots, clock, index) <= ticket < tickets_before(slots, clock, index + 1)
}

// Whether the winner holds the ticket that `Rng.below` gives, and that number is used up.
pub spec fn is_lottery(slots: [Slot], clock: Int, before: Rng, winner: Int, after: Rng) -> Bool {
  total = tickets_before(slots, clock, slots.size)
  1 <= total <= Size.largest()
    and holds_ticket(slots, clock, winner, roll(before, total).0)
    and after == roll(before, total).1
}

// What `Rng.below` returns, and the generator that it leaves. Only claims call this.
fn roll(take rng: Rng, total: Int) -> (Int, Rng) {
  require total >= 1

  ticket = rng.below(total)
  (ticket, rng)
}

// The slots, without the copies of those that aren't safe.
pub spec fn only_safe(slots: [Slot], piles: [Pile]) -> [Slot] {
  claim result.size == slots.size
  claim every at, slot in slots {
    result[at] == if is_safe(piles, at) { slot } else { Slot { ..slot, left: 0 } }
  }

  range_list(0, slots.size)
    .map(at => if is_safe(piles, at) { slots[at] } else { Slot { ..slots[at], left: 0 } })
}

// A round that plans holds the usual lottery unless it's clear. Then a small one holds it among the
// copies that leave a clean finish. A large one holds the usual one, and if it can't vouch for the
// winner, a second among the most urgent.
pub spec fn is_planned_lottery(
  slots: [Slot],
  clock: Int,
  piles: [Pile],
  before: Rng,
  winner: Int,
  after: Rng,
) -> Bool {
  opaque
  if not is_clear(piles) { return is_lottery(slots, clock, before, winner, after) }
  if is_small(piles) {
    return is_lottery(only_safe(slots, piles), clock, before, winner, after)
  }

  total = tickets_before(slots, clock, slots.size)
  1 <= total <= Size.largest() and any usual in 0..slots.size {
    holds_ticket(slots, clock, usual, roll(before, total).0)
      and if keeps_clear(piles, usual) {
        winner == usual and after == roll(before, total).1
      } else {
        is_lottery(only_safe(slots, piles), clock, roll(before, total).1, winner, after)
      }
  }
}

// Whether a draw was such a lottery, after the refill if one was due.
pub spec fn is_fair(stock: Stock, before: Rng, winner: Int, after: Rng) -> Bool {
  if stock.upcoming_planning().this_round {
    is_planned_lottery(stock.upcoming_slots(), stock.clock, stock.piles(), before, winner, after)
  } else {
    is_lottery(stock.upcoming_slots(), stock.clock, before, winner, after)
  }
}
