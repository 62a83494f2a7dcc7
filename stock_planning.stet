// Which slots a round that plans may deal, and how it picks among them. plan.stet does the looking
// ahead.

part of stock

// The forecast for the round that the next draw belongs to.
internal fn Stock.forecast(self) -> Forecast? {
  claim result == @true_forecast()

  var ahead = copy self
  ahead.refill_if_empty()
  if ahead.draws_left() == 0 or not ahead.planning.this_round { return none }

  needs = ahead.needs()
  prove ahead.slots == @upcoming_slots()
  proof refill_keeps_the_piles(self, ahead)
  proof needs_show_the_round(ahead, needs)
  var budget = Budget.unlimited()
  plan.forecast(needs, edit budget)
}

fn Stock.is_small(self) -> Bool {
  proved require not @is_between_rounds()
  claim result == is_small(@piles())

  proof round_is_under_way(self)
  plan.is_small(@draws_left(), @slots.count(slot => slot.left > 0))
}

fn Stock.needs(self) -> List<Need> {
  claim are_needs_of(self, result)

  @slots.map(slot => Need {
    left: slot.left,
    cooldown: slot.rule.cooldown,
    cooling: slot.cooling(@clock),
  })
}

// Whether planning lets the next draw come from this slot, which is one of the `choices`.
internal fn Stock.plan_allows(self, index: Size, edit budget: Budget) -> Bool {
  proved require index < @slots.size and @slots[index].left > 0
  claim result == @lets_deal(index)

  if not @planning.this_round { return true }
  needs = @needs()
  proof needs_show_the_round(self, needs)
  proof true_forecasts.same_keeps_clear(as_piles(needs), @piles(), index, index)
  plan.allows(needs, index, edit budget)
}

// The `choices` that keep a clear round so. In a large round it would be slow to try each, so these
// are just the most urgent, which need no trying.
internal fn Stock.safe_choices(self, edit budget: Budget) -> List<Size> {
  proved require not @is_between_rounds() and @is_clear()
  claim not result.is_empty() and every choice in result {
    choice < @slots.size and may_deal(@slots, @clock, @slots[choice]) and @lets_deal(choice)
  }

  claim every index in 0..@slots.size { result.has(index) == is_safe(@piles(), index) }

  proof safe_slots_may_be_dealt(self)
  var safe = List<Size>()
  if @is_small() {
    choices = @choices()
    prove every index in 0..@slots.size {
      is_safe(@piles(), index) == (choices.has(index) and @lets_deal(index))
    }

    for done, choice in choices {
      invariant every index in 0..@slots.size {
        safe.has(index) == (choices[..done].has(index) and @lets_deal(index))
      }

      if @plan_allows(choice, edit budget) { safe.push(choice) }
    }
  } else {
    needs = @needs()
    proof urgency_is_the_same(self, needs)
    safe = plan.most_urgent(needs)
  }

  prove every index in 0..@slots.size { safe.has(index) == is_safe(@piles(), index) }
  safe
}

// Picks the slot to deal in a round that plans, from those that have `cooling` draws left to cool.
fn Stock.pick_by_plan(self, cooling: Size, edit rng: Rng) -> Size {
  proved require @planning.this_round
  proved require any slot in @slots { slot.left > 0 and slot.still_to_cool(@clock) == cooling }
  proved require every slot in @slots { slot.left == 0 or cooling <= slot.still_to_cool(@clock) }
  claim result < @slots.size and @slots[result].left > 0 and @lets_deal(result)
  claim is_planned_lottery(@slots, @clock, @piles(), old rng, result, rng)
  claim @slots[result].still_to_cool(@clock) == cooling

  proof round_is_under_way(self)
  proof true_forecasts.forecast_is_true(@piles())
  var budget = Budget.unlimited()
  if not @is_small() {
    // The usual draw is nearly always allowed, so it's the only one that's tried.
    usual = pick(@slots, @clock, cooling, edit rng)
    if @plan_allows(usual, edit budget) { return usual }
  } else if @forecast() != :clear {
    return pick(@slots, @clock, cooling, edit rng)
  }

  proof safe_slots_may_be_dealt(self)
  shortlist = @shortlist(@safe_choices(edit budget))
  prove shortlist == odds.only_safe(@slots, @piles())
  pick(shortlist, @clock, cooling, edit rng)
}

// The slots for a `pick` that only these can win. The others are emptied and not left out, so that
// the winner's index is its index in the stock.
fn Stock.shortlist(self, indexes: [Size]) -> List<Slot> {
  proved require every index in indexes { index < @slots.size }
  claim result.size == @slots.size and are_sound(result, @clock)
  claim every index, slot in @slots {
    result[index] == if indexes.has(index) { slot } else { Slot { ..slot, left: 0 } }
  }

  var slots = @slots.map(slot => Slot { ..slot, left: 0 })
  for done, index in indexes {
    invariant slots.size == @slots.size and every at, slot in @slots {
      slots[at] == if indexes[..done].has(at) { slot } else { Slot { ..slot, left: 0 } }
    }

    slots[index] = @slots[index]
  }

  slots
}
