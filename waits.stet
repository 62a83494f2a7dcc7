// How long an item can be kept waiting. A wait is a run of draws that doesn't include the item.
// Everything here is about an item that has copies in the next round, since any other waits
// forever.

import ./futures
import ./stock { Stock }

// No wait is longer than `draws`. If `is_exact`, some random numbers give a wait just that long.
pub data Wait { draws: Int, is_exact: Bool }

// A wait can't be longer than if the item's copies all come first in one round and last in the
// next. Cooldowns may rule that order out, but they never allow a worse one.
pub fn limit(stock: Stock, index: Size) -> Int {
  others_next = stock.others_next_round(index)
  max(stock.others_left(index), others_next) + others_next
}

pub fn longest(stock: Stock, index: Size, effort: Size) -> Wait {
  match futures.longest_wait(stock, index, effort) {
    some(draws) => Wait { draws, is_exact: true }
    none => Wait { draws: limit(stock, index), is_exact: false }
  }
}
