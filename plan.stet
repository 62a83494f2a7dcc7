// Looks ahead to the end of a round, for a clean finish: an order for all the copies that are left
// that breaks no cooldown. A bag keeps nothing from one call to the next, so there's no plan that
// an edit or a put-back could leave out of date.

part proofs/looking

import ./budget { Budget }
import ./finishes {
  can_deal, can_deal_urgently, copies_in, forecast_of, has_clean_finish, is_clear, is_more_urgent,
  is_most_urgent, is_plainly_blocked, keeps_clear, span_of,
}
import ./outlook { Pile, dealt }
import ./proofs/alike
import ./proofs/true_forecasts { ask_the_same, bare_pile, need_of, needs_of }

// Whether a round with this many draws and different items left is small, so every order is tried.
internal fn is_small(draws: Int, items: Int) -> Bool { draws <= 12 or (draws <= 24 and items <= 4) }

// In a larger round, only one order is. That takes a step for each draw that's left, before every
// draw, so beyond this many the bag doesn't look at all.
pub const max_planned_draws = 10_000

// What a round that plans has ahead of it.
pub type Forecast =
  | clear    // There's a clean finish, and the bag will deal one.
  | blocked  // There's no clean finish.
  | unknown  // The bag gave up looking.

// What an item asks of the rest of the round. `cooling` is how many draws it has yet to cool.
pub data Need { left: Size, cooldown: Size, cooling: Size }

fn Need.is_ready(self) -> Bool { @left > 0 and @cooling == 0 }

// The fewest draws that can follow an item's next copy, up to and including its last. Each factor
// is worked out as an Int and then widened, which makes the product quicker.
internal fn span(left: Size, cooldown: Size) -> i128 { i128(left - 1) * i128(cooldown + 1) }

fn Need.span(self) -> i128 {
  claim result == span_of(@pile())

  span(@left, @cooldown)
}

// Ranks items from least to most urgent. Of two that are as urgent, the readier comes later, so
// that a ready one is quick to find.
fn Need.rank(self) -> (i128, Size, Int) { (@span(), @left, -@cooling) }

// The cooldown that follows a last copy makes no difference to the round.
fn Need.tidied(self) -> Need {
  if @left == 1 { Need { ..self, cooldown: 0 } } else { self }
}

internal fn forecast(needs: [Need], edit budget: Budget) -> Forecast {
  proved require needs.sum(need => need.left) <= Size.largest()
  claim result == forecast_of(as_piles(needs))

  draws = needs.sum(need => need.left)
  prove draws == copies_in(as_piles(needs))
  proof true_forecasts.plainly_blocked_is_blocked(as_piles(needs))
  proof true_forecasts.urgent_order_is_clean(as_piles(needs), draws)
  if is_hopeless(needs, draws) { return :blocked }
  if draws <= max_planned_draws {
    budget.pay_for_rush(needs.size, draws)
    if can_rush(needs, draws) { return :clear }
  }

  items = needs.count(need => need.left > 0)
  prove items == finishes.items_in(as_piles(needs))
  if not is_small(draws, items) { return :unknown }
  if can_finish(needs, draws, edit budget) { :clear } else { :blocked }
}

// Whether the slot may be dealt: it leaves the forecast clear, or that isn't clear anyway.
internal fn allows(needs: [Need], index: Size, edit budget: Budget) -> Bool {
  proved require needs.sum(need => need.left) <= Size.largest()
  proved require index < needs.size and needs[index].left > 0
  claim result == keeps_clear(as_piles(needs), index)

  forecast(after_dealing(needs, index), edit budget) == :clear
    or forecast(needs, edit budget) != :clear
}

// The ready slots that no other ready one is more urgent than.
internal fn most_urgent(needs: [Need]) -> List<Size> {
  claim every index in result { index < needs.size }
  claim every index in 0..needs.size { result.has(index) == is_most_urgent(as_piles(needs), index) }

  top = needs.filter(need => need.is_ready()).max_by(need => need.rank()) else return []

  prove every index in 0..needs.size {
    (needs[index].rank() == top.rank()) == is_most_urgent(as_piles(needs), index)
  }

  var found = List<Size>()
  for index, need in needs {
    invariant every each in found { each < index }

    if need.rank() == top.rank() { found.push(index) }
  }

  found
}

// A quick test that rules out a clean finish: nothing is ready, or some item's copies don't fit.
fn is_hopeless(needs: [Need], draws: Size) -> Bool {
  claim result == is_plainly_blocked(as_piles(needs), draws)

  draws > 0
    and (not needs.any(need => need.is_ready())
      or needs.any(need => need.left > 0 and need.cooling + need.span() >= draws))
}

// Whether always dealing the most urgent item that's ready is a clean finish. If it is, it still is
// after the first of those draws, which is how a large round stays clear.
fn can_rush(needs: [Need], draws: Size) -> Bool {
  proved require draws <= max_planned_draws and not is_plainly_blocked(as_piles(needs), draws)
  claim result == can_deal_urgently(as_piles(needs), draws)

  // The queue is in order of rank, and each `cooling` there counts from the first draw.
  var queue = tidied(needs)
  proof true_forecasts.same_finishes(as_piles(needs), as_piles(queue), draws)
  prove piles_after(queue, 0) == as_piles(queue)
  proof if draws > 0 { hopeful_cooldowns_are_short(queue, draws) }
  for done in 0..draws {
    invariant is_in_order(queue) and every each in queue { each.left > 0 }
    invariant draws == 0 or have_short_cooldowns(queue, draws)
    invariant can_deal_urgently(as_piles(needs), draws)
      == can_deal_urgently(piles_after(queue, done), draws - done)

    at = queue.find_last_where(each => each.cooling <= done) else return false
    spec before = queue
    need = queue.remove(at)
    if need.left > 1 {
      rest = Need { ..need, left: need.left - 1, cooling: done + 1 + need.cooldown }
      to = enqueue(edit queue, rest)
      proof rush_step(before, queue, done, draws, at, to, rest)
    } else {
      proof rush_step(before, queue, done, draws, at, 0, need)
    }
  }

  true
}

// Adds a need in its place by rank, and returns where that is.
fn enqueue(edit queue: List<Need>, need: Need) -> Size {
  proved require is_in_order(queue)
  claim is_in_order(queue) and result <= old queue.size
  claim queue == (old queue)[..result] + [need] + (old queue)[result..]

  at = queue.partition_point(each => each.rank() < need.rank())
  prove at == 0 or not is_more_urgent(queue[at - 1].pile(), need.pile())
  queue.insert(at, need)
  at
}

// Whether there's a clean finish. The search for a wait asks about the same round many times over.
fn can_finish(needs: [Need], draws: Size, edit budget: Budget) -> Bool {
  proved require draws == copies_in(as_piles(needs))
  claim result == can_deal(as_piles(needs), draws)

  tidy = tidied(needs)
  proof true_forecasts.same_copies(as_piles(needs), as_piles(tidy))
  proof true_forecasts.same_finishes(as_piles(needs), as_piles(tidy), draws)
  if budget.verdict_on(tidy) is some(known) { return known }

  verdict = search(tidy, draws, edit budget)
  budget.keep_verdict(tidy, verdict)
  verdict
}

// Follows all of the orders together, a draw at a time, so that those which reach the same state
// are only followed once.
fn search(needs: [Need], draws: Size, edit budget: Budget) -> Bool {
  proved require draws == copies_in(as_piles(needs))
  claim result == can_deal(as_piles(needs), draws)

  var states: List<List<Need>> = [copy needs]
  for done in 0..draws {
    invariant can_deal(as_piles(needs), draws) == any_can_deal(states, draws - done)

    states = next_states(states, draws - done, edit budget)
  }

  not states.is_empty()
}

// The different states that a clean draw leads to, from those that aren't hopeless.
fn next_states(states: [List<Need>], draws: Size, edit budget: Budget) -> List<List<Need>> {
  proved require draws > 0 and every state in states { copies_in(as_piles(state)) == draws }
  claim every state in result { copies_in(as_piles(state)) == draws - 1 }
  claim any_can_deal(result, draws - 1) == any_can_deal(states, draws)

  var next = List<List<Need>>()
  for done, state in states {
    invariant every each in next { copies_in(as_piles(each)) == draws - 1 }
    invariant any_can_deal(next, draws - 1)
      == any k in 0..done { can_deal(as_piles(states[k]), draws) }

    spec piles = as_piles(state)
    proof true_forecasts.plainly_blocked_is_blocked(piles)
    if is_hopeless(state, draws) { continue }
    spec was_found = any_can_deal(next, draws - 1)
    for at, need in state {
      invariant any_can_deal(next, draws - 1)
        == (was_found or any k in 0..at {
          finishes.is_ready(piles[k]) and can_deal(dealt(piles, k), draws - 1)
        })

      if not need.is_ready() { continue }
      budget.pay_for_state(state.size)
      after = tidied(after_dealing(state, at))
      proof true_forecasts.draw_uses_one(piles, at)
      proof true_forecasts.same_copies(dealt(piles, at), as_piles(after))
      proof true_forecasts.same_finishes(dealt(piles, at), as_piles(after), draws - 1)
      next.push(after)
    }
  }

  Set.of(next).keys()
}

fn after_dealing(needs: [Need], index: Size) -> List<Need> {
  proved require index < needs.size and needs[index].left > 0
  claim as_piles(result) == dealt(as_piles(needs), index)
  claim result.sum(need => need.left) == needs.sum(need => need.left) - 1

  var after = needs.map(need => Need { ..need, cooling: max(need.cooling - 1, 0) })
  after[index].left -= 1
  after[index].cooling = needs[index].cooldown
  after
}

// The needs in order of rank, without those that are used up.
fn tidied(needs: [Need]) -> List<Need> {
  claim ask_the_same(as_piles(needs), as_piles(result))
  claim is_in_order(result) and every need in result { need.left > 0 }

  var tidy = needs.filter(need => need.left > 0).map(need => need.tidied())
  spec kept = tidy
  tidy.sort_by(need => need.rank())
  proof tidy_asks_the_same(needs, kept, tidy)
  tidy
}

// The claims see each need as a pile.
pub spec fn Need.pile(self) -> Pile { bare_pile(@left, @cooldown, @cooling) }

pub spec fn as_piles(needs: [Need]) -> [Pile] { needs.map(need => need.pile()) }
