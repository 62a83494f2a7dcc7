// What a wait's `effort` pays for. All of the prices are here. They were measured, so that a unit
// takes about as long whatever it's spent on. Changing one changes the wait that some effort
// states.
//
// Three kinds of work go into a wait:
// - Trying a few unlucky orders, in waits.stet. That's limited in advance, by `draws_to_try`.
// - Searching every future, in futures.stet. That pays for each step.
// - Looking ahead to see what planning allows, in plan.stet. That pays for each look, whichever of
//   the other two asked for it. A bag that never plans makes no looks.

import ./finishes { has_clean_finish }
import ./plan { Need, as_piles, max_planned_draws }
import ./stock { Stock }

// A step of the search costs a unit for each slot. In that time, an unlucky order looks at about
// this many slots, and planning makes a state of about this many needs.
const slots_per_effort = 16
const needs_per_effort = 4

// The effort that one call of the bag has left. `verdicts` has the rounds that planning has already
// paid to search, and whether each has a clean finish. Asking about those again is free.
pub type Budget { left: Size, verdicts: Map<List<Need>, Bool> }
  claim every needs, verdict in @verdicts { verdict == has_clean_finish(as_piles(needs)) }

internal fn Budget.new(effort: Size) -> Budget { Budget { left: effort, verdicts: Map() } }

// For a draw, a request or a forecast, whose looks don't have to be paid for.
internal fn Budget.unlimited() -> Budget { Budget.new(Size.largest()) }

internal fn Budget.is_spent(self) -> Bool { @left == 0 }

// How many draws the unlucky orders may make in all. This count has to stay apart from `left`, for
// two reasons. An order is no use until it's finished, so it's priced before it begins, with only a
// guess at its looks, which then pay what they really cost. And its draws aren't taken from `left`,
// since the search would then give up on some waits that it finds now.
internal fn Budget.draws_to_try(self, stock: Stock) -> Int {
  proved require stock.slots.size > 0

  now = if stock.planning.this_round { stock.draws_left() } else { 0 }
  later = if stock.planning.next_round { stock.next_round_size() } else { 0 }

  // A typical look comes halfway through a round.
  look = rush_cost(stock.slots.size, max(now, later) / 2)
  @left * slots_per_effort / (stock.slots.size + look * slots_per_effort)
}

// Pays for one step of the search through futures, or returns false if there isn't enough left.
internal fn Budget.try_pay_for_step(edit self, slots: Size) -> Bool {
  if slots > @left { return false }
  @left -= slots
  true
}

// Two looks at rounds of the same size can differ in cost a thousandfold, so each pays for the work
// that it does. It runs to its end even if it can't pay, and its caller stops afterward.
fn Budget.pay_for_look(edit self, effort: Size) { @left -= min(effort, @left) }

// Pays for a look that always deals the most urgent item.
internal fn Budget.pay_for_rush(edit self, items: Size, draws: Size) {
  @pay_for_look(rush_cost(items, draws))
}

// This is 0 for a round of a few draws, where a rush takes about as long as the rest of a step.
fn rush_cost(items: Size, draws: Size) -> Size {
  queued = min(items, max_planned_draws)
  min(draws, max_planned_draws) * (min(3 * queued, queued + 100) + 80) / 1024
}

// Pays for one state of a look that tries every order.
internal fn Budget.pay_for_state(edit self, needs: Size) {
  @pay_for_look(needs.ceil_div(needs_per_effort))
}

internal fn Budget.verdict_on(self, needs: List<Need>) -> Bool? {
  claim if result is some(verdict) { verdict == has_clean_finish(as_piles(needs)) }

  @verdicts.get(needs)
}

internal fn Budget.keep_verdict(edit self, take needs: List<Need>, verdict: Bool) {
  proved require verdict == has_clean_finish(as_piles(needs))

  @verdicts[needs] = verdict
}
