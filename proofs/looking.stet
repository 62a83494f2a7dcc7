// Why `can_rush` and `search` find what they're said to.

part of plan

// The piles of `can_rush`'s queue, once some draws have passed.
spec fn piles_after(queue: [Need], passed: Int) -> [Pile] {
  queue.map(need => bare_pile(need.left, need.cooldown, max(need.cooling - passed, 0)))
}

spec fn is_in_order(queue: [Need]) -> Bool {
  every j in 0..queue.size {
    every i in 0..j { not is_more_urgent(queue[i].pile(), queue[j].pile()) }
  }
}

// Each need's cooldown is short enough to add to a count of draws.
spec fn have_short_cooldowns(needs: [Need], draws: Int) -> Bool {
  every need in needs { need.left <= 1 or need.cooldown <= draws }
}

proof fn hopeful_cooldowns_are_short(needs: [Need], draws: Int) {
  require draws > 0, not is_plainly_blocked(as_piles(needs), draws)
  claim have_short_cooldowns(needs, draws)
}

proof fn tidy_asks_the_same(needs: [Need], kept: [Need], tidy: [Need]) {
  require kept == needs.filter(need => need.left > 0).map(need => need.tidied())
  require is_permutation(tidy, kept)
  claim ask_the_same(as_piles(needs), as_piles(tidy))

  kept_ask_the_same(needs)
  alike.alike_if_reordered(needs_of(as_piles(kept)), needs_of(as_piles(tidy)))
}

proof fn kept_ask_the_same(needs: [Need]) {
  spec kept = needs.filter(need => need.left > 0).map(need => need.tidied())
  claim alike.live(needs_of(as_piles(needs))) == alike.live(needs_of(as_piles(kept)))

  if needs.last() is some(last) {
    spec front = needs[..needs.size - 1]
    spec kept_front = front.filter(need => need.left > 0).map(need => need.tidied())
    kept_ask_the_same(front)
    prove needs_of(as_piles(needs)) == needs_of(as_piles(front)) + [need_of(last.pile())]
    prove kept == if last.left > 0 { kept_front + [last.tidied()] } else { kept_front }
    prove if last.left > 0 {
      needs_of(as_piles(kept)) == needs_of(as_piles(kept_front)) + [need_of(last.pile())]
    }
  }
}

// One step of `can_rush`, which takes the queue's entry at `at`, and puts `rest` in at `to`.
proof fn rush_step(
  queue: [Need],
  next: [Need],
  done: Int,
  draws: Int,
  at: Int,
  to: Int,
  rest: Need,
) {
  require 0 <= done < draws, is_in_order(queue), every need in queue { need.left > 0 }
  require 0 <= at < queue.size, queue[at].cooling <= done
  require every later in at + 1..queue.size { queue[later].cooling > done }
  require if queue[at].left > 1 {
    rest.left == queue[at].left - 1
      and rest.cooldown == queue[at].cooldown
      and rest.cooling == done + 1 + rest.cooldown
      and 0 <= to < queue.size
      and next == queue.without(at)[..to] + [rest] + queue.without(at)[to..]
  } else {
    next == queue.without(at)
  }

  claim can_deal_urgently(piles_after(queue, done), draws - done)
    == can_deal_urgently(piles_after(next, done + 1), draws - done - 1)

  spec piles = piles_after(queue, done)
  spec after = piles_after(next, done + 1)
  spec others = piles_after(queue.without(at), done + 1)

  // The queue is in order, so its last ready entry is the most urgent.
  prove is_most_urgent(piles, at)
  true_forecasts.any_most_urgent_will_do(piles, at, draws - done)
  prove dealt(piles, at) == others[..at] + [piles[at].drawn()] + others[at..]
  if queue[at].left > 1 {
    prove is_permutation(dealt(piles, at), after)
  } else {
    prove alike.live(dealt(piles, at)) == alike.live(others)
  }

  true_forecasts.alike_ask_the_same(dealt(piles, at), after)
  true_forecasts.same_finishes(dealt(piles, at), after, draws - done - 1)
}

spec fn any_can_deal(states: [List<Need>], draws: Int) -> Bool {
  any state in states { can_deal(as_piles(state), draws) }
}
