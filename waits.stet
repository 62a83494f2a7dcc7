// How long an item can be kept waiting. A wait is a run of draws that doesn't include the item.
// Everything here is about an item that has copies in the next round, since any other waits
// forever.

part proofs/ceiling

import ./budget { Budget }
import ./futures
import ./outlook {
  Future, Path, Pile, can_wait, dealt, follow, is_choice, is_over, outlook_of, pile_of, piles_of,
  refilled, refilled_if_over,
}
import ./plan
import ./proofs/alike
import ./proofs/reaching { reaches }
import ./proofs/unplanned
import ./stock { Planning, Slot, Stock }

// No wait is longer than `draws`. If `is_exact`, some random numbers give a wait just that long.
pub data Wait { draws: Int, is_exact: Bool }

// A wait can't be longer than if the item's copies all come first in one round and last in the
// next. Cooldowns may rule that order out, but they never allow a worse one.
internal fn limit(stock: Stock, index: Size) -> Int {
  proved require stock.has_next_round(index)

  others_next = stock.others_next_round(index)
  max(stock.others_left(index), others_next) + others_next
}

// What `Bag.longest_wait` answers: one `exact_or_ceiling`, or the better of two for a bag that
// plans. Planning only takes futures away, but it makes the search give up sooner. Then the wait
// without planning is a limit too.
internal fn stated_wait(stock: Stock, index: Size, effort: Size) -> Wait {
  proved require stock.has_next_round(index) and stock.has_distinct_draws()
  claim is_true_wait(stock, index, result) and result.draws <= limit(stock, index)
  claim if stock.planning == (Planning {}) {
    result == exact_or_ceiling(stock, index, effort)
  } else {
    result.is_exact
      or result.draws <= exact_or_ceiling(stock.without_planning(), index, effort).draws
  }

  wait = exact_or_ceiling(stock, index, effort)
  if wait.is_exact or stock.planning == (Planning {}) { return wait }

  // This gets the whole effort again, so that it finds all that it would for a bag that doesn't
  // plan.
  without = exact_or_ceiling(stock.without_planning(), index, effort)
  proof unplanned.allows_every_wait(stock, index, without.draws + 1)
  Wait { draws: min(wait.draws, without.draws), is_exact: false }
}

spec fn is_true_wait(stock: Stock, index: Int, wait: Wait) -> Bool {
  piles = outlook_of(stock, index)
  not can_wait(piles, wait.draws + 1) and if wait.is_exact { can_wait(piles, wait.draws) }
}

// One try at the exact wait, which settles for `ceiling` if the effort runs out.
//
// A bag with many items has too many futures to search, but also so much freedom that one unlucky
// order usually reaches the ceiling, which settles the matter. Tight bags need the search.
fn exact_or_ceiling(stock: Stock, index: Size, effort: Size) -> Wait {
  proved require stock.has_next_round(index) and stock.has_distinct_draws()
  claim is_true_wait(stock, index, result) and result.draws <= limit(stock, index)

  most = ceiling(stock, index)
  var budget = Budget.new(effort)
  if is_reached(stock, index, most, edit budget) { return Wait { draws: most, is_exact: true } }

  match futures.exact_wait(stock, index, edit budget) {
    some(draws) => Wait { draws, is_exact: true }
    none => Wait { draws: most, is_exact: false }
  }
}

// This is `limit`, less the draws that the item's own cooldown puts between its copies.
fn ceiling(stock: Stock, index: Size) -> Int {
  proved require stock.has_next_round(index) and stock.has_distinct_draws()
  claim not can_wait(outlook_of(stock, index), result + 1)
  claim result <= limit(stock, index)

  var next_round = copy stock
  next_round.refill()
  tail = max(longest_tail(stock, index), longest_tail(next_round, index))
  most = max(stock.others_left(index), tail + stock.others_next_round(index))
  proof tails_make_a_ceiling(stock, next_round, index, tail, most)
  most
}

// At most this many of the round's remaining draws come after the item's last copy. Either its
// copies are a full cooldown apart, or one is dealt early, when all that's left is cooling.
fn longest_tail(stock: Stock, index: Size) -> Int {
  proved require stock.has_next_round(index)
  claim 0 <= result <= stock.total_left() - stock.slots[index].left
  claim tail_stays_within(piles_of(stock.slots, stock.clock, stock.planning, index), index, result)

  proof others_agree(stock, index)
  slot = stock.slots[index]
  others = stock.others_left(index)
  between_copies = i128(max(slot.left - 1, 0)) * slot.rule.cooldown
  max(Int(max(others - between_copies, 0)), most_others_cooling(stock, index))
}

// At most this many copies of other items are cooling at once. Each such item was one of the last
// few draws, so there are no more of them than the longest cooldown.
fn most_others_cooling(stock: Stock, index: Size) -> Int {
  proved require stock.has_next_round(index)
  claim 0 <= result <= stock.total_left() - stock.slots[index].left
  claim crowd_stays_within(piles_of(stock.slots, stock.clock, stock.planning, index), result)

  var others = copy stock.slots
  _ = others.swap_remove(index)
  spec all_others = others
  others.retain(slot => slot.left > 0 and slot.rule.cooldown > 0)
  longest_cooldown = others.map(slot => slot.rule.cooldown).max() else 0
  prove others.sum(slot => slot.left) <= stock.total_left() - stock.slots[index].left by {
    sum_swapped_out(stock.slots, index, slot => slot.left)
    filter_sum(all_others, slot => slot.left > 0 and slot.rule.cooldown > 0, slot => slot.left)
  }

  prove stock.total_left() <= Size.largest()
  most = sum_of_largest(others.map(slot => slot.left), longest_cooldown)
  proof largest_bound_the_crowd(stock, index, others, longest_cooldown, most)
  most
}

fn sum_of_largest(take copies: List<Size>, count: Size) -> Int {
  proved require copies.sum() <= Size.largest()
  claim 0 <= result <= (old copies).sum()
  claim covers_largest(old copies, count, result)
  claim never panics

  copies.sort()
  proof last_are_largest(old copies, copies, count)
  spec from = max(copies.size - count, 0)
  prove copies.sum() <= Size.largest()
  prove copies[..from].sum() >= 0 and copies[from..].sum() <= copies.sum()
  copies.last_items(count).sum()
}

// Whether `target` is reached by dealing the item as early as it can be in one round, and as late
// in the next. A long cooldown may take several rounds to move it to the front.
fn is_reached(stock: Stock, index: Size, target: Int, edit budget: Budget) -> Bool {
  proved require stock.has_next_round(index)
  claim if result { can_wait(outlook_of(stock, index), target) }

  spec start = outlook_of(stock, index)

  // Items that are gone would use up the effort, and make no difference.
  var hurried = Stock.new(stock.slots.filter(slot => slot.is_live()), stock.clock, stock.planning)
  var longest = -1
  at = stock.slots[..index].count(slot => slot.is_live())
  proof alike.live_slots_are_alike(stock, index, hurried, at)
  proof reaching.reaches_the_start(start, outlook_of(hurried, at))

  var draws_to_try = budget.draws_to_try(hurried)
  loop {
    invariant hurried.has_next_round(at) and reaches(start, outlook_of(hurried, at), 0)
    decreases target - longest

    draws_to_try -= hurried.draws_left() + hurried.next_round_size()
    if draws_to_try < 0 { return false }

    tail = hurry(edit hurried, at, edit budget, proof_only(start)) else return false
    spec emptied = hurried
    hurried.refill()
    proof outlook.refill_is_foreseen(emptied, hurried, at)
    wait = stall(copy hurried, at, tail, edit budget, proof_only(start))
    if wait >= target { return wait == target }
    if wait <= longest { return false }
    longest = wait
  }
}

// Finishes the round, dealing the item whenever it may be. Returns the draws since its last copy,
// or none if the effort runs out. `start` is the outlook that these draws go on from.
fn hurry(
  edit stock: Stock,
  index: Size,
  edit budget: Budget,
  start: ProofOnly<List<Pile>>,
) -> Int? {
  proved require stock.has_next_round(index) and reaches(start, outlook_of(stock, index), 0)
  claim stock.has_next_round(index)
  claim if result is some(tail) {
    stock.is_between_rounds()
      and 0 <= tail <= Size.largest()
      and reaches(start, outlook_of(stock, index), tail)
  }

  var waited = 0
  spec total = stock.total_left()
  for done in 0..stock.draws_left() {
    invariant stock.has_next_round(index) and stock.total_left() == total - done
    invariant 0 <= waited <= done and reaches(start, outlook_of(stock, index), waited)

    if budget.is_spent() { return none }
    choices = stock.choices()
    var next = if choices.has(index) { index } else { with_longest_span(stock, choices) else never }
    if not stock.plan_allows(next, edit budget) {
      next = with_longest_span(stock, stock.safe_choices(edit budget)) else never
    }

    spec before = stock
    stock.deal(next)
    proof reaching.deal_reaches(start, before, next, stock, index, waited)
    waited = if next == index { 0 } else { waited + 1 }
  }

  waited
}

// Deals other items for as long as it may, and returns the wait that began with `tail` draws.
fn stall(
  take stock: Stock,
  index: Size,
  tail: Int,
  edit budget: Budget,
  start: ProofOnly<List<Pile>>,
) -> Int {
  proved require 0 <= tail <= Size.largest() and reaches(start, outlook_of(stock, index), tail)
  claim can_wait(start, result)

  var waited = tail
  for done in 0..stock.draws_left() {
    invariant waited == tail + done and reaches(start, outlook_of(stock, index), waited)

    next = with_longest_span(stock, stock.choices().filter(choice => choice != index)) else break
    if budget.is_spent() or not stock.plan_allows(next, edit budget) { break }
    spec before = stock
    stock.deal(next)
    proof reaching.deal_reaches(start, before, next, stock, index, waited)
    waited += 1
  }

  waited
}

// The choice whose copies will take longest to deal, which is the likeliest to be left cooling at
// the end of the round. Planning's most urgent item also goes by span, but breaks ties another way.
fn with_longest_span(stock: Stock, choices: [Size]) -> Size? {
  proved require every choice in choices { choice < stock.slots.size }
  claim if result is some(choice) { choices.has(choice) } else { choices.is_empty() }

  choices.max_by(choice => {
    slot = stock.slots[choice]
    plan.span(slot.left, slot.rule.cooldown)
  })
}
