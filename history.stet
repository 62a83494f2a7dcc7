// The draws that stand, which are all that were made and not put back. Only proofs keep this list.
// A bag claims that its cooldowns can be read from it, so no other draw leaves a trace in them.

import ./stock { Deal, Slot }

// The slot of each draw, oldest first. The draws of an item that was forgotten become none.
pub type History = List<Size?>

// Whether `at` is the slot's latest draw among the first `count`, or is none if it has none there.
pub spec fn is_latest(history: [Size?], count: Int, index: Int, at: Int?) -> Bool {
  0 <= count <= history.size
    and (if at is some(found) { 0 <= found < count and history[found] == index })
    and every later in 0..count {
      if history[later] == index { at is some(found) and later <= found }
    }
}

// Whether each slot knows its latest draw.
pub spec fn explains_slots(history: [Size?], slots: [Slot]) -> Bool {
  (every index, slot in slots { is_latest(history, history.size, index, slot.dealt_at) })
    and every entry in history {
      if entry is some(index) { index < slots.size }
    }
}

// Whether the history ends with these deals, and each knows its slot's draw before it.
pub spec fn ends_with_deals(history: [Size?], deals: [Deal]) -> Bool {
  start = history.size - deals.size
  start >= 0 and every at, deal in deals {
    history[start + at] == deal.index
      and is_latest(history, start + at, deal.index, deal.dealt_before)
  }
}

// A refill forgets an item that it leaves out, once that item's cooldown has passed.
pub spec fn after_refill(history: [Size?], slots: [Slot]) -> [Size?] {
  history.map(entry => if entry is some(index) and is_forgotten(slots, index, history.size) {
    none
  } else {
    entry
  })
}

spec fn is_forgotten(slots: [Slot], index: Int, clock: Int) -> Bool {
  slots.get(index) is some(slot) and slot.refilled(clock).dealt_at is none
}
