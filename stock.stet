// What a bag holds, and how it deals. Items are known here only by the index of their slot.
// stock_planning.stet has what planning adds to a draw, and stock_terms.stet has the definitions
// that the claims use.

part stock_planning, stock_terms, proofs/choosing

import random { Rng }
import ./budget { Budget }
import ./finishes {
  copies_in, forecast_of, is_most_urgent, is_ready, is_safe, is_small, keeps_clear, span_of,
}
import ./odds { is_fair, is_lottery, is_planned_lottery, may_deal, tickets_before, tickets_of }
import ./outlook { Pile, no_slot, piles_of }
import ./plan { Forecast, Need, as_piles }
import ./proofs/alike
import ./proofs/true_forecasts { ask_the_same, needs_of }

// How many times an item is dealt in each round, and how many other draws should pass before it
// returns.
pub data Rule { copies: Size, cooldown: Size }

// `rule` is in force for this round, and `next_rule` replaces it at the refill. `dealt_at` is
// the stock's clock at the item's latest draw.
pub data Slot { rule: Rule, next_rule: Rule, left: Size, dealt_at: Int? }

// Whether the latest round plans ahead, and whether the next one will.
pub data Planning { this_round: Bool = false, next_round: Bool = false }

// `clock` counts draws, and `round` is 0 until the first one. A refill waits for the draw that
// needs it, so that an edit made after a round's last draw is still in time for the next round.
pub type Stock {
  pub readonly slots: List<Slot>,
  pub readonly clock: Int,
  pub readonly round: Int,
  pub readonly planning: Planning,
}
  claim are_sound(@slots, @clock)

// One draw. `early_by` is how many draws of the item's cooldown were still to pass, and
// `dealt_before` is the slot's `dealt_at` that this draw replaced.
pub data Deal { index: Size, round: Int, ends_round: Bool, early_by: Size, dealt_before: Int? }

// Why an item that was asked for can't be dealt now. The first reason that applies is given.
pub type Refusal =
  | not_in_round   // The round doesn't hold it. Between rounds, that's the next round.
  | used_up        // The round's copies of it have all been dealt.
  | cooling(Size)  // It has this many draws left to cool, and another item is closer to ready.
  | spoils_plan    // The forecast is clear, and wouldn't be after this draw.

pub Refusal is Shown {
  fn text(self) -> Text {
    match self {
      :not_in_round => "the round doesn't hold that item"
      :used_up => "that item's copies are used up for this round"
      :cooling(draws) =>
        "that item is cooling down for {draws.with_noun("more draw", "more draws")}"
      :spoils_plan => "dealing that item now could force a cooldown to break later in the round"
    }
  }
}

// Whether the slot holds nothing that a later draw depends on, so that another item can have it.
internal fn Slot.is_vacant(self) -> Bool {
  @rule.copies == 0 and @next_rule.copies == 0 and @dealt_at is none
}

// Whether the item has a copy to come, in this round or the next.
internal fn Slot.is_live(self) -> Bool { @left > 0 or @next_rule.copies > 0 }

// How many more draws have to pass before the item's cooldown is over.
internal fn Slot.cooling(self, clock: Int) -> Size {
  proved require @was_dealt_before(clock)
  claim result == @still_to_cool(clock)

  dealt_at = @dealt_at else return 0
  passed = clock - dealt_at - 1
  max(@rule.cooldown - passed, 0)
}

// How many of this slot's copies have the given number of draws left to cool.
internal fn Slot.copies_cooling_for(self, draws: Size, clock: Int) -> Size {
  proved require @was_dealt_before(clock)
  claim result == @weight(draws, clock)

  if @cooling(clock) == draws { @left } else { 0 }
}

internal fn Stock.new(
  take slots: List<Slot> = [],
  clock: Int = 0,
  planning: Planning = Planning {},
) -> Stock {
  proved require are_sound(slots, clock)

  Stock { slots, clock, round: 0, planning }
}

internal fn Stock.into_slots(take self) -> List<Slot> { take @slots }

internal fn Stock.add_slot(edit self) {
  absent = Rule { copies: 0, cooldown: 0 }
  @slots.push(Slot { rule: absent, next_rule: absent, left: 0, dealt_at: none })
}

internal fn Stock.set_next_rule(edit self, index: Size, rule: Rule) {
  proved require index < @slots.size
  proved require @total_next() - @slots[index].next_rule.copies + rule.copies <= Size.largest()

  edit slot = @slots[index]
  var cooldown = rule.cooldown

  // An item that's left out is remembered for as long as it cools, so this never shortens that.
  if rule.copies == 0 {
    cooldown = max(cooldown, max(slot.rule.cooldown, slot.next_rule.cooldown))
  }

  slot.next_rule = Rule { ..rule, cooldown }
}

internal fn Stock.set_next_planning(edit self, is_on: Bool) { @planning.next_round = is_on }

internal fn Stock.without_planning(self) -> Stock { Stock { ..self, planning: Planning {} } }

internal fn Stock.draws_left(self) -> Int {
  claim result == @total_left() and 0 <= result <= Size.largest()
  claim never panics

  @slots.sum(slot => slot.left)
}

internal fn Stock.next_round_size(self) -> Int {
  claim result == @total_next() and 0 <= result <= Size.largest()
  claim never panics

  @slots.sum(slot => slot.next_rule.copies)
}

internal fn Stock.others_left(self, index: Size) -> Int {
  proved require index < @slots.size

  @draws_left() - @slots[index].left
}

internal fn Stock.others_next_round(self, index: Size) -> Int {
  proved require index < @slots.size

  @next_round_size() - @slots[index].next_rule.copies
}

// How many draws it takes to use up every other copy that could come before this item's next one.
internal fn Stock.deadline(self, index: Size) -> Int {
  proved require index < @slots.size
  claim result == @to_deadline(index)

  @others_left(index) + if @slots[index].left > 0 { 0 } else { @others_next_round(index) }
}

// Deals one copy, after a refill if the round is over. Returns none if there's nothing to refill
// with.
internal fn Stock.draw(edit self, edit rng: Rng) -> Deal? {
  claim (result is none) == ((old self).is_between_rounds() and (old self).will_run_dry())
  claim if result is some(deal) { is_draw(old self, deal, self) } else { self == old self }
  claim if result is some(deal) { is_fair(old self, old rng, deal.index, rng) }

  @refill_if_empty()
  if @draws_left() == 0 { return none }

  prove @slots == (old self).upcoming_slots()
  early_by = @least_cooling()
  proof refill_keeps_the_piles(old self, self)
  index = if @planning.this_round {
    @pick_by_plan(early_by, edit rng)
  } else {
    pick(@slots, @clock, early_by, edit rng)
  }

  @draw_from(index, early_by, proof_only(old self))
}

// Deals a copy from this slot, if `draw` could have. Every rule about cooldowns, plans and waits
// holds for any random numbers, so such a draw keeps them all, and any other might not.
internal fn Stock.request(edit self, index: Size) -> Deal fails Refusal {
  proved require index < @slots.size

  spec slots = (old self).upcoming_slots()
  spec is_closest = may_deal(slots, old @clock, slots[index])

  claim succeeds == (is_closest and (old self).lets_deal(index))
  claim if succeeds {
    result.index == index and is_draw(old self, result, self)
  } else {
    identical(self, old self)
  }

  claim (fails :not_in_round) == (slots[index].rule.copies == 0)
  claim (fails :used_up) == (slots[index].rule.copies > 0 and slots[index].left == 0)
  claim if fails :cooling(draws) {
    draws == slots[index].still_to_cool(@clock) and draws > 0 and not is_closest
  }

  claim if fails :spoils_plan { is_closest and (old self).is_clear() }

  // This works on a copy, so that a refusal doesn't begin a round.
  var ahead = copy self
  ahead.refill_if_empty()
  slot = ahead.slots[index]
  if ahead.draws_left() == 0 or slot.rule.copies == 0 { fail :not_in_round }
  if slot.left == 0 { fail :used_up }

  proof refill_keeps_the_piles(self, ahead)
  early_by = slot.cooling(ahead.clock)
  if early_by > ahead.least_cooling() { fail :cooling(early_by) }
  var budget = Budget.unlimited()
  if not ahead.plan_allows(index, edit budget) { fail :spoils_plan }

  self = ahead
  @draw_from(index, early_by, proof_only(old self))
}

// Deals a copy from the slot that a draw picked or a request named, and says what happened.
// `before` is the stock from before any refill that this draw needed.
fn Stock.draw_from(edit self, index: Size, early_by: Size, before: ProofOnly<Stock>) -> Deal {
  proved require @is_upcoming_of(before) and index < @slots.size and before.lets_deal(index)
  proved require may_deal(@slots, @clock, @slots[index])
  proved require early_by == @slots[index].still_to_cool(@clock)
  claim result.index == index and is_draw(before, result, self)

  dealt_before = @slots[index].dealt_at
  @deal(index)
  Deal { index, round: @round, ends_round: @draws_left() == 0, early_by, dealt_before }
}

// Undoes the latest draw, but not a refill that came before it.
internal fn Stock.take_back(edit self, deal: Deal) {
  proved require deal.index < @slots.size
    and @slots[deal.index].left < @slots[deal.index].rule.copies
  proved require @clock > 0 and if deal.dealt_before is some(at) { 0 <= at < @clock - 1 }
  proved require every index, slot in @slots {
    index == deal.index or slot.was_dealt_before(@clock - 1)
  }

  @slots[deal.index].left += 1
  @slots[deal.index].dealt_at = deal.dealt_before
  @clock -= 1
}

internal inline fn Stock.refill_if_empty(edit self) {
  if @draws_left() == 0 and @next_round_size() > 0 { @refill() }
}

internal fn Stock.refill(edit self) {
  claim @slots.size == old @slots.size and @clock == old @clock and @round == old @round + 1
  claim every index, slot in old @slots { @slots[index] == slot.refilled(@clock) }
  claim @total_next() == (old self).total_next() and @total_left() == @total_next()
  claim @planning == (old @planning).refilled()

  for edit slot in @slots {
    slot.rule = slot.next_rule
    slot.left = slot.rule.copies

    // A removed item is remembered while it cools, in case it's added again.
    if slot.left == 0 and slot.cooling(@clock) == 0 { slot.dealt_at = none }
  }

  @planning.this_round = @planning.next_round
  @round += 1
}

// The shortest cooldown that's still to run among the items left, which is 0 if any is ready. Only
// items with that much to run may be dealt, so a cooldown that has to break is broken by as little
// as possible.
fn Stock.least_cooling(self) -> Size {
  claim every slot in @slots { slot.left == 0 or result <= slot.still_to_cool(@clock) }
  claim @is_between_rounds()
    or any slot in @slots { slot.left > 0 and slot.still_to_cool(@clock) == result }

  var least = Size.largest()
  for slot in @slots {
    invariant least == Size.largest()
      or any done in @slots { done.left > 0 and done.still_to_cool(@clock) == least }

    if slot.left > 0 { least = min(least, slot.cooling(@clock)) }
  }

  least
}

// The slots that this round's next draw could come from, unless planning rules them out.
internal fn Stock.choices(self) -> List<Size> {
  claim every choice in result { choice < @slots.size and @slots[choice].left > 0 }
  claim every index, slot in @slots { result.has(index) == may_deal(@slots, @clock, slot) }
  claim result.sorted((a, b) => a < b)
  claim result.is_empty() == @is_between_rounds()

  cooling = @least_cooling()
  var choices = List<Size>()
  for index, slot in @slots {
    invariant every choice in choices {
      choice < index and @slots[choice].weight(cooling, @clock) > 0
    }

    if slot.copies_cooling_for(cooling, @clock) > 0 { choices.push(index) }
  }

  choices
}

// Picks one of the copies that have `cooling` draws left to cool, each equally likely. Without
// `inline` here and on `refill_if_empty`, planning's calls of them slow down a draw that doesn't
// plan.
inline fn pick(slots: [Slot], clock: Int, cooling: Size, edit rng: Rng) -> Size {
  proved require are_sound(slots, clock)
  proved require any slot in slots { slot.left > 0 and slot.still_to_cool(clock) == cooling }
  proved require every slot in slots { slot.left == 0 or cooling <= slot.still_to_cool(clock) }
  claim result < slots.size and slots[result].left > 0
  claim is_lottery(slots, clock, old rng, result, rng)
  claim slots[result].still_to_cool(clock) == cooling

  spec total = slots.sum(slot => slot.weight(cooling, clock))
  prove 1 <= total <= Size.largest()
  prove every n in 0..=slots.size { slots[..n].sum(slot => slot.weight(cooling, clock)) <= total }

  prove every n in 0..=slots.size {
    tickets_before(slots, clock, n) == slots[..n].sum(slot => slot.weight(cooling, clock))
  }

  var ticket = rng.below(slots.sum(slot => slot.copies_cooling_for(cooling, clock)))
  spec drawn = ticket
  for index, slot in slots {
    invariant 0 <= ticket < slots[index..].sum(each => each.weight(cooling, clock))
    invariant ticket + slots[..index].sum(each => each.weight(cooling, clock)) == drawn

    copies = slot.copies_cooling_for(cooling, clock)
    if ticket < copies { return index }
    ticket -= copies
  }

  never
}

internal fn Stock.deal(edit self, index: Size) {
  proved require index < @slots.size and @slots[index].left > 0
  claim is_deal(old self, index, self)

  @slots[index].left -= 1
  @slots[index].dealt_at = @clock
  @clock += 1
}
