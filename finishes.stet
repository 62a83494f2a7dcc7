// What a clean finish is, when a forecast is clear, and which draws planning allows. These
// definitions are only for claims, and proofs/true_forecasts.stet has the lemmas about them.

import ./outlook { Pile, dealt }
import ./plan { Forecast }

pub spec fn is_ready(pile: Pile) -> Bool { pile.left > 0 and pile.cooling == 0 }

pub spec fn copies_in(piles: [Pile]) -> Int { piles.sum(pile => pile.left) }

pub spec fn items_in(piles: [Pile]) -> Int { piles.count(pile => pile.left > 0) }

// Whether that many draws can be made without breaking a cooldown.
pub spec fn can_deal(piles: [Pile], draws: Int) -> Bool {
  decreases max(draws, 0)

  draws <= 0 or any at in 0..piles.size {
    is_ready(piles[at]) and can_deal(dealt(piles, at), draws - 1)
  }
}

pub spec fn has_clean_finish(piles: [Pile]) -> Bool { can_deal(piles, copies_in(piles)) }

// Whether the round is small enough that the bag may never give up.
pub spec fn is_small(piles: [Pile]) -> Bool {
  copies_in(piles) <= 12 or (copies_in(piles) <= 24 and items_in(piles) <= 4)
}

pub spec fn span_of(pile: Pile) -> Int { (pile.left - 1) * (pile.cooldown + 1) }

pub spec fn is_more_urgent(a: Pile, b: Pile) -> Bool {
  span_of(a) > span_of(b) or (span_of(a) == span_of(b) and a.left > b.left)
}

pub spec fn is_most_urgent(piles: [Pile], at: Int) -> Bool {
  0 <= at < piles.size
    and is_ready(piles[at])
    and every pile in piles { not (is_ready(pile) and is_more_urgent(pile, piles[at])) }
}

// `can_deal`, with only the most urgent pile dealt each time.
pub spec fn can_deal_urgently(piles: [Pile], draws: Int) -> Bool {
  decreases max(draws, 0)

  draws <= 0 or any at in 0..piles.size {
    is_most_urgent(piles, at) and can_deal_urgently(dealt(piles, at), draws - 1)
  }
}

pub spec fn is_clear(piles: [Pile]) -> Bool {
  opaque
  if is_small(piles) { return has_clean_finish(piles) }
  copies_in(piles) <= plan.max_planned_draws and can_deal_urgently(piles, copies_in(piles))
}

pub spec fn is_plainly_blocked(piles: [Pile], draws: Int) -> Bool {
  draws > 0
    and ((every pile in piles { not is_ready(pile) })
      or any pile in piles { pile.left > 0 and pile.cooling + span_of(pile) >= draws })
}

pub spec fn forecast_of(piles: [Pile]) -> Forecast {
  opaque
  if is_clear(piles) { return :clear }
  if is_small(piles) or is_plainly_blocked(piles, copies_in(piles)) { :blocked } else { :unknown }
}

// Whether a round that plans may deal this pile. One that's clear has to stay so.
pub spec fn keeps_clear(piles: [Pile], at: Int) -> Bool {
  opaque
  0 <= at < piles.size and (not is_clear(piles) or is_clear(dealt(piles, at)))
}

// The piles that a clear round can deal, or in a large one, those that it falls back on.
pub spec fn is_safe(piles: [Pile], at: Int) -> Bool {
  opaque
  if not is_small(piles) { return is_most_urgent(piles, at) }
  0 <= at < piles.size and is_ready(piles[at]) and has_clean_finish(dealt(piles, at))
}
