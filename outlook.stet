// What it means for a wait to be possible. These definitions are only for claims, and
// `draw_is_a_step` ties them to the real draws.

import ./finishes { keeps_clear }
import ./odds
import ./proofs/true_forecasts
import ./stock { Deal, Planning, Slot, Stock }

// Stands for a slot's index where there's no such slot, so no pile has it. Watching it watches no
// pile, and it's never a choice.
pub const no_slot = -1

// All of a slot that its future depends on. `cooling` is how many draws it has yet to cool, and
// `next_cooling` is how many it would have by the next round's rule. The watched pile is that of
// the item whose wait is in question, and `planning` is the stock's.
pub spec data Pile {
  is_watched: Bool,
  left: Int,
  cooldown: Int,
  cooling: Int,
  next_copies: Int,
  next_cooldown: Int,
  next_cooling: Int,
  planning: Planning,
}

pub spec fn pile_of(slot: Slot, clock: Int, planning: Planning) -> Pile {
  Pile {
    is_watched: false,
    left: slot.left,
    cooldown: slot.rule.cooldown,
    cooling: slot.still_to_cool(clock),
    next_copies: slot.next_rule.copies,
    next_cooldown: slot.next_rule.cooldown,
    next_cooling: Slot { ..slot, rule: slot.next_rule }.still_to_cool(clock),
    planning,
  }
}

pub spec fn piles_of(slots: [Slot], clock: Int, planning: Planning, watched: Int) -> [Pile] {
  claim result.size == slots.size
  claim every at in 0..slots.size {
    result[at] == Pile { ..pile_of(slots[at], clock, planning), is_watched: at == watched }
  }

  range_list(0, slots.size)
    .map(at => Pile { ..pile_of(slots[at], clock, planning), is_watched: at == watched })
}

// A stock's piles as its next draw will find them.
pub spec fn outlook_of(stock: Stock, watched: Int) -> [Pile] {
  refilled_if_over(piles_of(stock.slots, stock.clock, stock.planning, watched))
}

pub spec fn Pile.cooled(self) -> Pile {
  Pile { ..self, cooling: max(@cooling - 1, 0), next_cooling: max(@next_cooling - 1, 0) }
}

pub spec fn Pile.drawn(self) -> Pile {
  Pile { ..self, left: @left - 1, cooling: @cooldown, next_cooling: @next_cooldown }
}

pub spec fn Pile.refilled(self) -> Pile {
  Pile {
    ..self,
    left: @next_copies,
    cooldown: @next_cooldown,
    cooling: @next_cooling,
    planning: @planning.refilled(),
  }
}

pub spec fn refilled(piles: [Pile]) -> [Pile] { piles.map(pile => pile.refilled()) }

pub spec fn is_over(piles: [Pile]) -> Bool {
  every pile in piles { pile.left == 0 }
}

pub spec fn refilled_if_over(piles: [Pile]) -> [Pile] {
  if is_over(piles) { refilled(piles) } else { piles }
}

pub spec fn is_choice(piles: [Pile], choice: Int) -> Bool {
  is_closest_to_ready(piles, choice)
    and (not piles[choice].planning.this_round or keeps_clear(piles, choice))
}

pub spec fn is_closest_to_ready(piles: [Pile], choice: Int) -> Bool {
  0 <= choice < piles.size
    and piles[choice].left > 0
    and every pile in piles { pile.left == 0 or piles[choice].cooling <= pile.cooling }
}

pub spec fn dealt(piles: [Pile], choice: Int) -> [Pile] {
  require 0 <= choice < piles.size

  piles.map(pile => pile.cooled()).with_item_at(choice, piles[choice].drawn())
}

// The piles after some draws, and how many of the latest draws in a row weren't the watched one's.
pub spec data Future { piles: List<Pile>, waited: Int }

pub spec fn Future.then(self, choice: Int) -> Future {
  require 0 <= choice < @piles.size

  Future {
    piles: refilled_if_over(dealt(@piles, choice)),
    waited: if @piles[choice].is_watched { 0 } else { @waited + 1 },
  }
}

// Where these draws lead, or none if one of them isn't allowed.
pub spec fn follow(piles: [Pile], choices: [Int]) -> Future? {
  choice = choices.last() else return Future { piles, waited: 0 }
  before = try follow(piles, choices[..choices.size - 1])
  if is_choice(before.piles, choice) { before.then(choice) } else { none }
}

pub spec data Path { choices: List<Int> }

// Whether some run of allowed draws has a wait of at least this many.
pub spec fn can_wait(piles: [Pile], draws: Int) -> Bool {
  opaque
  any path: Path {
    follow(piles, path.choices) is some(future) and future.waited >= draws
  }
}

pub proof fn path_shows_wait(piles: [Pile], path: Path, draws: Int) {
  require follow(piles, path.choices) is some(future) and future.waited >= draws
  claim can_wait(piles, draws)
}

// Every real draw is one of the outlook's choices, and changes the outlook as that choice does.
pub proof fn draw_is_a_step(before: Stock, deal: Deal, after: Stock, watched: Int) {
  require stock.is_draw(before, deal, after)
  claim is_choice(outlook_of(before, watched), deal.index)
  claim outlook_of(before, watched)[deal.index].is_watched == (deal.index == watched)
  claim outlook_of(after, watched)
    == refilled_if_over(dealt(outlook_of(before, watched), deal.index))

  watching_changes_no_plan(before, deal.index, watched)
  prove piles_of(after.slots, after.clock, after.planning, watched)
    == dealt(outlook_of(before, watched), deal.index)
}

// The same for `choices` and `deal`, with which `longest_wait` tries out futures.
pub proof fn choice_is_allowed(stock: Stock, choice: Int, watched: Int) {
  require not stock.is_between_rounds(), 0 <= choice < stock.slots.size
  claim outlook_of(stock, watched) == piles_of(stock.slots, stock.clock, stock.planning, watched)
  claim is_choice(outlook_of(stock, watched), choice)
    == (odds.may_deal(stock.slots, stock.clock, stock.slots[choice]) and stock.lets_deal(choice))

  watching_changes_no_plan(stock, choice, watched)
}

pub proof fn deal_is_a_step(before: Stock, choice: Int, after: Stock, watched: Int) {
  require stock.is_deal(before, choice, after)
  claim outlook_of(before, watched).size == before.slots.size
  claim outlook_of(after, watched) == refilled_if_over(dealt(outlook_of(before, watched), choice))

  prove piles_of(after.slots, after.clock, after.planning, watched)
    == dealt(outlook_of(before, watched), choice)
}

pub proof fn refill_is_foreseen(before: Stock, after: Stock, watched: Int) {
  require after.clock == before.clock, after.slots == before.upcoming_slots()
  require after.planning == before.upcoming_planning()
  claim piles_of(after.slots, after.clock, after.planning, watched) == outlook_of(before, watched)
  claim outlook_of(after, watched) == outlook_of(before, watched)
}

pub proof fn watching_changes_no_plan(stock: Stock, choice: Int, watched: Int) {
  require 0 <= choice < stock.slots.size

  spec piles = outlook_of(stock, watched)
  claim piles == piles_of(stock.upcoming_slots(), stock.clock, stock.upcoming_planning(), watched)
  claim if piles[choice].left > 0 {
    keeps_clear(piles, choice) == keeps_clear(stock.piles(), choice)
  }

  prove piles == piles_of(stock.upcoming_slots(), stock.clock, stock.upcoming_planning(), watched)
  prove true_forecasts.needs_of(piles) == true_forecasts.needs_of(stock.piles())
  if piles[choice].left > 0 {
    true_forecasts.same_keeps_clear(piles, stock.piles(), choice, choice)
  }
}
