// Which copies a draw may deal, and how likely each one is. These definitions are only for claims.

import random { Rng }
import ./stock { Slot, Stock }

// Whether the slot has a copy left, and none that has is closer to ready.
pub spec fn may_deal(slots: [Slot], clock: Int, slot: Slot) -> Bool {
  slot.left > 0 and every other in slots {
    other.left == 0 or slot.still_to_cool(clock) <= other.still_to_cool(clock)
  }
}

// A draw is a lottery, with one ticket for each copy that may be dealt, numbered slot by slot.
pub spec fn tickets_of(slots: [Slot], clock: Int, slot: Slot) -> Int {
  if may_deal(slots, clock, slot) { slot.left } else { 0 }
}

pub spec fn tickets_before(slots: [Slot], clock: Int, index: Int) -> Int {
  slots.first_items(max(index, 0)).sum(slot => tickets_of(slots, clock, slot))
}

pub spec fn holds_ticket(slots: [Slot], clock: Int, index: Int, ticket: Int) -> Bool {
  tickets_before(slots, clock, index) <= ticket < tickets_before(slots, clock, index + 1)
}

// Whether the winner holds the ticket that `Rng.below` gives, and that number is used up.
pub spec fn is_lottery(slots: [Slot], clock: Int, before: Rng, winner: Int, after: Rng) -> Bool {
  total = tickets_before(slots, clock, slots.size)
  1 <= total <= Size.largest()
    and holds_ticket(slots, clock, winner, roll(before, total).0)
    and after == roll(before, total).1
}

// What `Rng.below` returns, and the generator that it leaves. Only claims call this.
fn roll(take rng: Rng, total: Int) -> (Int, Rng) {
  require total >= 1

  ticket = rng.below(total)
  (ticket, rng)
}

// Whether a draw was such a lottery, after the refill if one was due.
pub spec fn is_fair(stock: Stock, before: Rng, winner: Int, after: Rng) -> Bool {
  is_lottery(stock.upcoming_slots(), stock.clock, before, winner, after)
}
