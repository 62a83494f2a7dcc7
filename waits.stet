// How long an item can be kept waiting. A wait is a run of draws that doesn't include the item.
// Everything here is about an item that has copies in the next round, since any other waits
// forever.

import ./stock { Stock }

// A wait can't be longer than if the item's copies all come first in one round and last in the
// next. Cooldowns may rule that order out, but they never allow a worse one.
pub fn limit(stock: Stock, index: Size) -> Int {
  others_next = others_next_round(stock, index)
  max(others_left(stock, index), others_next) + others_next
}

fn others_left(stock: Stock, index: Size) -> Int { stock.draws_left() - stock.slots[index].left }

fn others_next_round(stock: Stock, index: Size) -> Int {
  stock.next_round_size() - stock.slots[index].next_rule.copies
}
