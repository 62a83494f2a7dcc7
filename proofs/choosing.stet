// Ties what plan.stet says of a stock's needs to the stock's own piles.

part of stock

proof fn needs_show_the_round(stock: Stock, needs: [Need]) {
  require not stock.is_between_rounds(), are_needs_of(stock, needs)
  claim needs_of(as_piles(needs)) == needs_of(stock.piles())
  claim ask_the_same(as_piles(needs), stock.piles())
  claim forecast_of(as_piles(needs)) == forecast_of(stock.piles())
  claim needs.sum(need => need.left) == stock.total_left()

  prove needs_of(as_piles(needs)) == needs_of(stock.piles())

  true_forecasts.same_forecast(as_piles(needs), stock.piles())
}

spec fn are_needs_of(stock: Stock, needs: [Need]) -> Bool {
  needs.size == stock.slots.size and every at, slot in stock.slots {
    needs[at].left == slot.left
      and needs[at].cooldown == slot.rule.cooldown
      and needs[at].cooling == slot.still_to_cool(stock.clock)
  }
}

pub proof fn round_is_under_way(stock: Stock) {
  require not stock.is_between_rounds()
  claim stock.upcoming_slots() == stock.slots and stock.upcoming_planning() == stock.planning
  claim stock.piles() == piles_of(stock.slots, stock.clock, stock.planning, no_slot)
  claim copies_in(stock.piles()) == stock.total_left() and stock.total_left() > 0
  claim true_forecasts.are_counts(stock.piles())

  prove stock.upcoming_slots() == stock.slots
  prove stock.piles() == piles_of(stock.slots, stock.clock, stock.planning, no_slot)
}

proof fn refill_keeps_the_piles(before: Stock, after: Stock) {
  require not after.is_between_rounds(), after.clock == before.clock
  require after.slots == before.upcoming_slots(), after.planning == before.upcoming_planning()
  claim after.piles() == before.piles()
}

proof fn urgency_is_the_same(stock: Stock, needs: [Need]) {
  require not stock.is_between_rounds(), are_needs_of(stock, needs)
  claim every at in 0..needs.size {
    is_most_urgent(as_piles(needs), at) == is_most_urgent(stock.piles(), at)
  }

  round_is_under_way(stock)
  prove every at in 0..needs.size { span_of(as_piles(needs)[at]) == span_of(stock.piles()[at]) }
}

// A clear round has a safe slot, and any such slot is one that it may deal.
pub proof fn safe_slots_may_be_dealt(stock: Stock) {
  require not stock.is_between_rounds(), stock.is_clear()

  spec piles = stock.piles()
  claim any at in 0..stock.slots.size { is_safe(piles, at) }
  claim every at, slot in stock.slots {
    if is_safe(piles, at) {
      slot.left > 0 and slot.still_to_cool(stock.clock) == 0 and stock.lets_deal(at)
    }
  }

  claim every at, slot in stock.slots {
    if is_small(piles)
        and slot.left > 0
        and slot.still_to_cool(stock.clock) == 0
        and stock.lets_deal(at) {
      is_safe(piles, at)
    }
  }

  round_is_under_way(stock)
  true_forecasts.some_pile_is_safe(piles)
  prove every at in 0..piles.size {
    (if is_safe(piles, at) { is_ready(piles[at]) and keeps_clear(piles, at) })
      and if is_small(piles) and is_ready(piles[at]) and keeps_clear(piles, at) {
        is_safe(piles, at)
      }
  } by {
    true_forecasts.safe_keeps_clear(piles, at)
  }
}

pub proof fn forecast_is_true(stock: Stock) {
  spec forecast = stock.true_forecast()
  claim (forecast == :clear) == (stock.is_clear() and forecast is not none)
  claim if forecast == :clear { finishes.has_clean_finish(stock.piles()) }
  claim if forecast == :blocked { not finishes.has_clean_finish(stock.piles()) }
  claim if forecast == :unknown { not is_small(stock.piles()) }

  true_forecasts.forecast_is_true(stock.piles())
}

pub proof fn clear_draw_stays_clear(before: Stock, deal: Deal, after: Stock) {
  require is_draw(before, deal, after), before.true_forecast() == :clear
  claim deal.early_by == 0 and (deal.ends_round or after.true_forecast() == :clear)

  spec piles = before.piles()
  spec next = outlook.dealt(piles, deal.index)
  forecast_is_true(before)
  prove piles
    == piles_of(before.upcoming_slots(), before.clock, before.upcoming_planning(), no_slot)
  prove copies_in(piles) > 0
  prove finishes.is_clear(next)
  if not deal.ends_round {
    round_is_under_way(after)
    prove after.piles() == next
  }
}

// Whether `now` is in the round that `earlier`'s next draw belongs to, with the same copies left
// and the same cooldowns to run. It may have gained some empty slots.
pub spec fn is_same_moment(earlier: Stock, now: Stock) -> Bool {
  now.clock == earlier.clock
    and not now.is_between_rounds()
    and now.planning.this_round == earlier.upcoming_planning().this_round
    and now.slots.size >= earlier.slots.size
    and (every at, slot in earlier.slots {
      was = earlier.upcoming(slot)
      now.slots[at].left == was.left
        and (was.left == 0
          or (now.slots[at].rule == was.rule and now.slots[at].dealt_at == was.dealt_at))
    })
    and every at in earlier.slots.size..now.slots.size { now.slots[at].left == 0 }
}

pub proof fn same_moment_same_forecast(earlier: Stock, now: Stock) {
  require is_same_moment(earlier, now)
  claim now.true_forecast() == earlier.true_forecast()

  true_forecasts.empty_piles_ask_nothing(earlier.piles(), now.piles())
  true_forecasts.same_forecast(earlier.piles(), now.piles())
}
