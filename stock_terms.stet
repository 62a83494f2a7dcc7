// The terms in which a stock's claims are written. These definitions are only for claims. Some look
// like the code that they check, and have to stay apart from it, or one slip would change both.

part of stock

// No round holds more copies than a Size can count, and no item was dealt in the future.
pub spec fn are_sound(slots: [Slot], clock: Int) -> Bool {
  clock >= 0
    and slots.sum(slot => slot.rule.copies) <= Size.largest()
    and slots.sum(slot => slot.next_rule.copies) <= Size.largest()
    and every slot in slots {
      slot.left <= slot.rule.copies and slot.was_dealt_before(clock)
    }
}

pub spec fn Slot.was_dealt_before(self, clock: Int) -> Bool {
  if @dealt_at is some(at) { 0 <= at < clock }
}

pub spec fn Stock.total_left(self) -> Int { @slots.sum(slot => slot.left) }

pub spec fn Stock.total_next(self) -> Int { @slots.sum(slot => slot.next_rule.copies) }

pub spec fn Stock.is_between_rounds(self) -> Bool {
  every slot in @slots { slot.left == 0 }
}

pub spec fn Stock.will_run_dry(self) -> Bool {
  every slot in @slots { slot.next_rule.copies == 0 }
}

// Whether the counts of draws and rounds can take another draw without overflowing.
pub spec fn Stock.can_count_a_draw(self) -> Bool {
  @clock < Int.max_value() and @round + Int(@is_between_rounds()) <= Int.max_value()
}

// Whether the slot has copies in the next round.
pub spec fn Stock.has_next_round(self, index: Int) -> Bool {
  0 <= index < @slots.size and @slots[index].next_rule.copies > 0
}

// No two items were dealt by the same draw. A Bag's history shows this.
pub spec fn Stock.has_distinct_draws(self) -> Bool {
  every i in 0..@slots.size {
    every j in 0..i {
      @slots[i].dealt_at is none or @slots[i].dealt_at != @slots[j].dealt_at
    }
  }
}

pub spec fn Slot.still_to_cool(self, clock: Int) -> Int {
  if @dealt_at is some(at) { max(at + @rule.cooldown + 1 - clock, 0) } else { 0 }
}

// What `copies_cooling_for` returns.
pub spec fn Slot.weight(self, cooling: Int, clock: Int) -> Int {
  if @still_to_cool(clock) == cooling { @left } else { 0 }
}

pub spec fn Slot.refilled(self, clock: Int) -> Slot {
  slot = Slot { ..self, rule: @next_rule, left: @next_rule.copies }
  if slot.left == 0 and slot.still_to_cool(clock) == 0 {
    Slot { ..slot, dealt_at: none }
  } else {
    slot
  }
}

pub spec fn Planning.refilled(self) -> Planning { Planning { ..self, this_round: @next_round } }

pub spec fn Stock.upcoming_planning(self) -> Planning {
  if @is_between_rounds() { @planning.refilled() } else { @planning }
}

// A slot as the next draw will find it, after the refill if one is due.
pub spec fn Stock.upcoming(self, slot: Slot) -> Slot {
  if @is_between_rounds() { slot.refilled(@clock) } else { slot }
}

// Whether this is the earlier stock as its next draw will find it.
spec fn Stock.is_upcoming_of(self, earlier: Stock) -> Bool {
  @slots == earlier.upcoming_slots()
    and @clock == earlier.clock
    and @round == earlier.round + Int(earlier.is_between_rounds())
    and @planning == earlier.upcoming_planning()
}

pub spec fn is_draw(before: Stock, deal: Deal, after: Stock) -> Bool {
  after.slots.size == before.slots.size
    and deal.index < before.slots.size
    and after.clock == before.clock + 1
    and after.round == before.round + Int(before.is_between_rounds())
    and after.planning == before.upcoming_planning()
    and before.lets_deal(deal.index)
    and deal.round == after.round
    and deal.ends_round == after.is_between_rounds()
    and every index, earlier in before.slots {
      slot = before.upcoming(earlier)
      now = after.slots[index]
      if index == deal.index {
        now.rule == slot.rule
          and now.next_rule == slot.next_rule
          and now.left == slot.left - 1
          and now.dealt_at == before.clock
          and deal.dealt_before == slot.dealt_at
          and deal.early_by == slot.still_to_cool(before.clock)
      } else {
        now == slot and (slot.left == 0 or slot.still_to_cool(before.clock) >= deal.early_by)
      }
    }
}

pub spec fn is_deal(before: Stock, index: Int, after: Stock) -> Bool {
  0 <= index < before.slots.size
    and before.slots[index].left > 0
    and after.clock == before.clock + 1
    and after.planning == before.planning
    and after.slots == before.slots.with_item_at(index, Slot {
      ..before.slots[index],
      left: before.slots[index].left - 1,
      dealt_at: before.clock,
    })
}

pub spec fn is_undoing(before: Stock, deal: Deal, after: Stock) -> Bool {
  deal.index < before.slots.size
    and after.clock == before.clock - 1
    and after.planning == before.planning
    and after.slots.size == before.slots.size
    and every index, slot in before.slots {
      now = after.slots[index]
      if index == deal.index {
        now.rule == slot.rule and now.left == slot.left + 1 and now.dealt_at == deal.dealt_before
      } else {
        now == slot
      }
    }
}

pub spec fn Stock.to_deadline(self, index: Int) -> Int {
  require 0 <= index < @slots.size

  slot = @slots[index]
  @total_left() - slot.left + if slot.left > 0 { 0 } else { @total_next() - slot.next_rule.copies }
}

pub spec fn Stock.upcoming_slots(self) -> [Slot] { @slots.map(slot => @upcoming(slot)) }

// The round that the next draw belongs to. No wait is in question, so no pile is watched.
pub spec fn Stock.piles(self) -> [Pile] {
  opaque
  piles_of(@upcoming_slots(), @clock, @upcoming_planning(), no_slot)
}

// Whether planning has nothing against the next draw coming from this slot.
pub spec fn Stock.lets_deal(self, index: Int) -> Bool {
  not @upcoming_planning().this_round or keeps_clear(@piles(), index)
}

pub spec fn Stock.is_clear(self) -> Bool {
  @upcoming_planning().this_round and finishes.is_clear(@piles())
}

pub spec fn Stock.true_forecast(self) -> Forecast? {
  if not @upcoming_planning().this_round or (@is_between_rounds() and @will_run_dry()) {
    return none
  }

  forecast_of(@piles())
}
