// Piles have the same futures in any order, with or without those that are gone for good. The
// search relies on that when it treats such states as one.

import ../outlook {
  Pile, dealt, is_choice, is_over, outlook_of, pile_of, piles_of, refilled_if_over, refilled,
}
import ../stock { Planning, Slot, Stock }
import ./true_forecasts

pub spec fn is_live(pile: Pile) -> Bool { pile.left != 0 or pile.next_copies != 0 }

pub spec fn live(piles: [Pile]) -> [Pile] { piles.filter(pile => is_live(pile)) }

pub spec fn are_alike(a: [Pile], b: [Pile]) -> Bool {
  opaque
  is_permutation(live(a), live(b))
}

// Where a pile stands among some that are alike to its own.
pub spec fn twin(piles: [Pile], pile: Pile) -> Int { piles.find(pile) else 0 }

pub proof fn alike_to_itself(piles: [Pile]) { claim are_alike(piles, piles) }

pub proof fn alike_both_ways(a: [Pile], b: [Pile]) {
  require are_alike(a, b)
  claim are_alike(b, a)
}

pub proof fn alike_in_turn(a: [Pile], b: [Pile], c: [Pile]) {
  require are_alike(a, b), are_alike(b, c)
  claim are_alike(a, c)
}

pub proof fn alike_if_reordered(a: [Pile], b: [Pile]) {
  require is_permutation(a, b)
  claim are_alike(a, b)
}

pub proof fn alike_if_replaced(a: [Pile], b: [Pile], i: Int, j: Int, new: Pile) {
  require are_alike(a, b), 0 <= i < a.size, 0 <= j < b.size, a[i] == b[j]
  claim are_alike(a.with_item_at(i, new), b.with_item_at(j, new))
}

proof fn gone_stay_gone(piles: [Pile]) {
  claim live(piles.map(pile => pile.cooled())) == live(piles).map(pile => pile.cooled())
  claim live(refilled(piles)) == live(refilled(live(piles)))

  if piles.size > 0 { gone_stay_gone(piles[..piles.size - 1]) }
}

pub proof fn alike_when_refilled(a: [Pile], b: [Pile]) {
  require are_alike(a, b)
  claim are_alike(refilled_if_over(a), refilled_if_over(b))

  prove is_over(a) == is_over(b)
  prove are_alike(refilled(a), refilled(b)) by {
    gone_stay_gone(a)
    gone_stay_gone(b)
    permutation_map(live(a), live(b), pile => pile.refilled())
  }
}

pub proof fn has_a_twin(a: [Pile], b: [Pile], choice: Int) {
  require are_alike(a, b), is_choice(a, choice)
  claim is_choice(b, twin(b, a[choice])) and b[twin(b, a[choice])] == a[choice]

  prove every pile in b { pile.left == 0 or a.has(pile) }
  prove b.has(a[choice])

  true_forecasts.alike_ask_the_same(a, b)
  true_forecasts.same_keeps_clear(a, b, choice, twin(b, a[choice]))
}

pub proof fn alike_when_cooled(a: [Pile], b: [Pile]) {
  require are_alike(a, b)
  claim are_alike(a.map(pile => pile.cooled()), b.map(pile => pile.cooled()))

  gone_stay_gone(a)
  gone_stay_gone(b)
  permutation_map(live(a), live(b), pile => pile.cooled())
}

pub proof fn alike_after_a_draw(a: [Pile], b: [Pile], i: Int, j: Int) {
  require are_alike(a, b), 0 <= i < a.size, 0 <= j < b.size, a[i] == b[j]
  claim are_alike(refilled_if_over(dealt(a, i)), refilled_if_over(dealt(b, j)))

  alike_when_cooled(a, b)
  alike_when_refilled(dealt(a, i), dealt(b, j))
}

pub proof fn alike_to_the_live(a: [Pile], b: [Pile]) {
  require is_permutation(live(a), b)
  claim are_alike(a, b)
  claim a.sum(pile => pile.left) == b.sum(pile => pile.left)
  claim a.sum(pile => pile.next_copies) == b.sum(pile => pile.next_copies)

  prove live(a).sum(pile => pile.left) == a.sum(pile => pile.left)
  prove live(a).sum(pile => pile.next_copies) == a.sum(pile => pile.next_copies)
}

// `kept` is the stock's live slots, among which the watched one is at `at`.
pub proof fn live_slots_are_alike(stock: Stock, index: Int, kept: Stock, at: Int) {
  require stock.has_next_round(index), kept.clock == stock.clock, kept.planning == stock.planning
  require kept.slots == stock.slots.filter(slot => slot.is_live())
  require at == stock.slots[..index].count(slot => slot.is_live())
  claim kept.has_next_round(at) and are_alike(outlook_of(stock, index), outlook_of(kept, at))

  spec all = piles_of(stock.slots, stock.clock, stock.planning, index)
  spec some_piles = piles_of(kept.slots, kept.clock, kept.planning, at)
  live_piles_keep_their_order(stock.slots, stock.clock, stock.planning, index, at)
  alike_when_refilled(all, some_piles)
}

proof fn live_piles_keep_their_order(
  slots: [Slot],
  clock: Int,
  planning: Planning,
  index: Int,
  at: Int,
) {
  require index >= 0
  require if index < slots.size {
    slots[index].is_live() and at == slots[..index].count(slot => slot.is_live())
  } else {
    at >= slots.count(slot => slot.is_live())
  }

  spec kept = slots.filter(slot => slot.is_live())
  claim live(piles_of(slots, clock, planning, index)) == piles_of(kept, clock, planning, at)
  claim if index < slots.size { 0 <= at < kept.size and kept[at] == slots[index] }

  if slots.last() is some(last) {
    spec front = slots[..slots.size - 1]
    spec kept_front = front.filter(slot => slot.is_live())
    spec pile = Pile { ..pile_of(last, clock, planning), is_watched: index == front.size }
    live_piles_keep_their_order(front, clock, planning, index, at)
    prove piles_of(slots, clock, planning, index)
      == piles_of(front, clock, planning, index) + [pile]
    prove kept == if last.is_live() { kept_front + [last] } else { kept_front }
    prove if last.is_live() {
      piles_of(kept, clock, planning, at) == piles_of(kept_front, clock, planning, at) + [pile]
    }
  }
}
