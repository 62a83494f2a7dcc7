// Why a forecast is true, and depends only on what the items ask of the round. These are lemmas
// about the definitions in finishes.stet.

import ../finishes {
  can_deal, can_deal_urgently, copies_in, forecast_of, has_clean_finish, is_clear, is_more_urgent,
  is_most_urgent, is_plainly_blocked, is_ready, is_safe, is_small, items_in, keeps_clear, span_of,
}
import ../outlook { Pile, dealt }
import ../stock { Planning }
import ./alike { are_alike, live, twin }

// A pile with nothing but these three numbers.
pub spec fn bare_pile(left: Int, cooldown: Int, cooling: Int) -> Pile {
  Pile {
    is_watched: false,
    left,
    cooldown,
    cooling,
    next_copies: 0,
    next_cooldown: 0,
    next_cooling: 0,
    planning: Planning {},
  }
}

// All of a pile that this round depends on.
pub spec fn need_of(pile: Pile) -> Pile {
  bare_pile(pile.left, if pile.left == 1 { 0 } else { pile.cooldown }, pile.cooling)
}

pub spec fn needs_of(piles: [Pile]) -> [Pile] { piles.map(pile => need_of(pile)) }

pub spec fn ask_the_same(a: [Pile], b: [Pile]) -> Bool { are_alike(needs_of(a), needs_of(b)) }

// Where some piles have one that asks the same as this one.
spec fn match_in(piles: [Pile], pile: Pile) -> Int { twin(needs_of(piles), need_of(pile)) }

pub proof fn alike_ask_the_same(a: [Pile], b: [Pile]) {
  require are_alike(a, b)
  claim ask_the_same(a, b)

  gone_ask_nothing(a)
  gone_ask_nothing(b)
  permutation_map(live(a), live(b), pile => need_of(pile))
}

proof fn gone_ask_nothing(piles: [Pile]) {
  claim live(needs_of(piles)) == live(needs_of(live(piles)))

  if piles.size > 0 { gone_ask_nothing(piles[..piles.size - 1]) }
}

proof fn has_a_match(a: [Pile], b: [Pile], at: Int) {
  require ask_the_same(a, b), 0 <= at < a.size, a[at].left != 0

  spec same = match_in(b, a[at])
  claim 0 <= same < b.size and need_of(b[same]) == need_of(a[at])

  prove live(needs_of(a)).has(needs_of(a)[at])
}

pub proof fn same_copies(a: [Pile], b: [Pile]) {
  require ask_the_same(a, b)
  claim copies_in(a) == copies_in(b)

  alike.alike_to_the_live(needs_of(a), live(needs_of(b)))
  prove copies_in(a) == copies_in(needs_of(a))
  prove copies_in(b) == copies_in(needs_of(b))
}

proof fn same_items(a: [Pile], b: [Pile]) {
  require ask_the_same(a, b)
  claim items_in(a) == items_in(b)

  prove is_permutation(live(needs_of(a)), live(needs_of(b)))
  prove items_in(a) == items_in(live(needs_of(a)))
  prove items_in(b) == items_in(live(needs_of(b)))
}

pub proof fn same_after_a_draw(a: [Pile], b: [Pile], i: Int, j: Int) {
  require ask_the_same(a, b), 0 <= i < a.size, 0 <= j < b.size
  require a[i].left > 0, need_of(a[i]) == need_of(b[j])
  claim ask_the_same(dealt(a, i), dealt(b, j))

  spec cooled_a = needs_of(a).map(pile => pile.cooled())
  spec cooled_b = needs_of(b).map(pile => pile.cooled())
  spec drawn_a = need_of(a[i].drawn())
  spec drawn_b = need_of(b[j].drawn())
  alike.alike_when_cooled(needs_of(a), needs_of(b))
  prove needs_of(dealt(a, i)) == cooled_a.with_item_at(i, drawn_a)
  prove needs_of(dealt(b, j)) == cooled_b.with_item_at(j, drawn_b)
  alike.alike_if_replaced(cooled_a, cooled_b, i, j, drawn_a)
  prove live(cooled_b.with_item_at(j, drawn_a)) == live(cooled_b.with_item_at(j, drawn_b))
}

pub proof fn draw_uses_one(piles: [Pile], at: Int) {
  require 0 <= at < piles.size
  claim copies_in(dealt(piles, at)) == copies_in(piles) - 1
}

pub proof fn same_can_deal(a: [Pile], b: [Pile], draws: Int) {
  require ask_the_same(a, b)
  decreases max(draws, 0)
  claim if can_deal(a, draws) { can_deal(b, draws) }

  prove every at in 0..a.size {
    if draws > 0 and is_ready(a[at]) and can_deal(dealt(a, at), draws - 1) { can_deal(b, draws) }
  } by {
    spec same = match_in(b, a[at])
    same_after_a_draw(a, b, at, same)
    same_can_deal(dealt(a, at), dealt(b, same), draws - 1)
  }
}

proof fn same_urgency(a: [Pile], b: [Pile], i: Int, j: Int) {
  require ask_the_same(a, b), is_most_urgent(a, i), 0 <= j < b.size, need_of(a[i]) == need_of(b[j])
  claim is_most_urgent(b, j)

  prove every at in 0..b.size {
    if is_ready(b[at]) { not is_more_urgent(b[at], b[j]) }
  } by {
    has_a_match(b, a, at)
  }
}

pub proof fn same_can_deal_urgently(a: [Pile], b: [Pile], draws: Int) {
  require ask_the_same(a, b)
  decreases max(draws, 0)
  claim if can_deal_urgently(a, draws) { can_deal_urgently(b, draws) }

  prove every at in 0..a.size {
    if draws > 0 and is_most_urgent(a, at) and can_deal_urgently(dealt(a, at), draws - 1) {
      can_deal_urgently(b, draws)
    }
  } by {
    spec same = match_in(b, a[at])
    same_urgency(a, b, at, same)
    same_after_a_draw(a, b, at, same)
    same_can_deal_urgently(dealt(a, at), dealt(b, same), draws - 1)
  }
}

proof fn same_plainly_blocked(a: [Pile], b: [Pile], draws: Int) {
  require ask_the_same(a, b)
  claim if is_plainly_blocked(a, draws) { is_plainly_blocked(b, draws) }

  alike.alike_both_ways(needs_of(a), needs_of(b))
  prove every at in 0..b.size {
    if is_ready(b[at]) {
      any pile in a { is_ready(pile) }
    }
  }

  prove every at in 0..a.size {
    if draws > 0 and a[at].left > 0 and a[at].cooling + span_of(a[at]) >= draws {
      is_plainly_blocked(b, draws)
    }
  } by {
    has_a_match(a, b, at)
  }
}

pub proof fn same_finishes(a: [Pile], b: [Pile], draws: Int) {
  require ask_the_same(a, b)
  claim can_deal(a, draws) == can_deal(b, draws)
  claim can_deal_urgently(a, draws) == can_deal_urgently(b, draws)
  claim is_plainly_blocked(a, draws) == is_plainly_blocked(b, draws)

  alike.alike_both_ways(needs_of(a), needs_of(b))
  same_can_deal(a, b, draws)
  same_can_deal_urgently(a, b, draws)
  same_plainly_blocked(a, b, draws)
}

pub proof fn same_forecast(a: [Pile], b: [Pile]) {
  require ask_the_same(a, b)
  claim is_clear(a) == is_clear(b) and forecast_of(a) == forecast_of(b)

  same_copies(a, b)
  same_items(a, b)
  same_finishes(a, b, copies_in(a))
}

pub proof fn same_keeps_clear(a: [Pile], b: [Pile], i: Int, j: Int) {
  require ask_the_same(a, b), 0 <= i < a.size, 0 <= j < b.size
  require a[i].left > 0, need_of(a[i]) == need_of(b[j])
  claim keeps_clear(a, i) == keeps_clear(b, j)

  same_after_a_draw(a, b, i, j)
  same_forecast(a, b)
}

pub proof fn urgent_order_is_clean(piles: [Pile], draws: Int) {
  decreases max(draws, 0)
  claim if can_deal_urgently(piles, draws) { can_deal(piles, draws) }

  prove every at in 0..piles.size {
    if draws > 0 and is_most_urgent(piles, at) and can_deal_urgently(dealt(piles, at), draws - 1) {
      can_deal(piles, draws)
    }
  } by {
    urgent_order_is_clean(dealt(piles, at), draws - 1)
  }
}

// Piles that tie for most urgent ask the same, so it doesn't matter which is dealt.
pub proof fn any_most_urgent_will_do(piles: [Pile], at: Int, draws: Int) {
  require is_most_urgent(piles, at), draws > 0
  claim can_deal_urgently(piles, draws) == can_deal_urgently(dealt(piles, at), draws - 1)

  prove every other in 0..piles.size {
    if is_most_urgent(piles, other) and can_deal_urgently(dealt(piles, other), draws - 1) {
      can_deal_urgently(dealt(piles, at), draws - 1)
    }
  } by {
    same_after_a_draw(piles, piles, other, at)
    same_can_deal_urgently(dealt(piles, other), dealt(piles, at), draws - 1)
  }
}

pub spec fn are_counts(piles: [Pile]) -> Bool {
  every pile in piles { pile.left >= 0 }
}

// A clean finish has room for each pile's copies, a full cooldown apart.
proof fn copies_fit(piles: [Pile], draws: Int, index: Int) {
  require are_counts(piles), draws == copies_in(piles), can_deal(piles, draws)
  require 0 <= index < piles.size, piles[index].left > 0
  decreases draws
  claim piles[index].cooling + span_of(piles[index]) < draws

  prove draws > 0
  prove every at in 0..piles.size {
    if is_ready(piles[at]) and can_deal(dealt(piles, at), draws - 1) {
      piles[index].cooling + span_of(piles[index]) < draws
    }
  } by {
    if dealt(piles, at)[index].left > 0 { copies_fit(dealt(piles, at), draws - 1, index) }
  }
}

pub proof fn plainly_blocked_is_blocked(piles: [Pile]) {
  require are_counts(piles)
  claim if is_plainly_blocked(piles, copies_in(piles)) { not has_clean_finish(piles) }

  prove every at in 0..piles.size {
    if has_clean_finish(piles) and piles[at].left > 0 {
      piles[at].cooling + span_of(piles[at]) < copies_in(piles)
    }
  } by {
    copies_fit(piles, copies_in(piles), at)
  }
}

pub proof fn forecast_is_true(piles: [Pile]) {
  require are_counts(piles)
  claim (forecast_of(piles) == :clear) == is_clear(piles)
  claim if forecast_of(piles) == :clear { has_clean_finish(piles) }
  claim if forecast_of(piles) == :blocked { not has_clean_finish(piles) }
  claim if forecast_of(piles) == :unknown { not is_small(piles) }

  urgent_order_is_clean(piles, copies_in(piles))
  plainly_blocked_is_blocked(piles)
}

pub proof fn safe_keeps_clear(piles: [Pile], at: Int) {
  require is_clear(piles), 0 <= at < piles.size
  claim if is_safe(piles, at) { is_ready(piles[at]) and keeps_clear(piles, at) }
  claim if is_small(piles) and is_ready(piles[at]) and keeps_clear(piles, at) { is_safe(piles, at) }

  draw_uses_one(piles, at)
  if not is_small(piles) and is_most_urgent(piles, at) {
    any_most_urgent_will_do(piles, at, copies_in(piles))
    urgent_order_is_clean(dealt(piles, at), copies_in(piles) - 1)
  }
}

// A clear round is never stuck.
pub proof fn some_pile_is_safe(piles: [Pile]) {
  require is_clear(piles), copies_in(piles) > 0
  claim any at in 0..piles.size { is_safe(piles, at) }

  if is_small(piles) {
    prove every at in 0..piles.size {
      if is_ready(piles[at]) and can_deal(dealt(piles, at), copies_in(piles) - 1) {
        is_safe(piles, at)
      }
    } by {
      draw_uses_one(piles, at)
    }
  }
}

// `b` is `a` with some more piles that are empty, and only empty piles differ in what they ask.
pub proof fn empty_piles_ask_nothing(a: [Pile], b: [Pile]) {
  require a.size <= b.size, every at in a.size..b.size { b[at].left == 0 }
  require every at, pile in a {
    b[at].left == pile.left and (pile.left == 0 or need_of(b[at]) == need_of(pile))
  }

  decreases b.size
  claim live(needs_of(a)) == live(needs_of(b))
  claim ask_the_same(a, b)

  if b.size > 0 {
    empty_piles_ask_nothing(a[..min(a.size, b.size - 1)], b[..b.size - 1])
  }
}
