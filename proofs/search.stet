// Why the search finds the longest wait.

part of futures

spec fn state_at(graph: Graph, at: Int) -> Stock {
  require 0 <= at < graph.size

  graph.entry_list()[at].key
}

spec fn edges(graph: Graph, at: Int) -> [Size] {
  require 0 <= at < graph.size

  graph.entry_list()[at].value
}

spec fn view(graph: Graph, at: Int) -> [Pile] {
  require 0 <= at < graph.size

  outlook_of(state_at(graph, at), 0)
}

spec fn is_normal(state: Stock) -> Bool {
  state.has_next_round(0) and not state.is_between_rounds()
}

spec fn is_allowed(state: Stock, choice: Int) -> Bool {
  0 <= choice < state.slots.size
    and odds.may_deal(state.slots, state.clock, state.slots[choice])
    and state.lets_deal(choice)
}

spec fn leads_to(state: Stock, choice: Int, next: Stock) -> Bool {
  opaque
  piles = outlook_of(state, 0)
  0 <= choice < piles.size
    and are_alike(refilled_if_over(dealt(piles, choice)), outlook_of(next, 0))
}

spec fn is_nearer(next: Stock, state: Stock) -> Bool {
  next.slots.size > 0 and state.slots.size > 0 and next.to_deadline(0) < state.to_deadline(0)
}

spec fn is_step(state: Stock, choice: Int, next: Stock) -> Bool {
  is_allowed(state, choice)
    and is_normal(next)
    and leads_to(state, choice, next)
    and (choice == 0 or is_nearer(next, state))
}

spec fn is_well_formed(graph: Graph) -> Bool {
  every at in 0..graph.size {
    is_normal(state_at(graph, at)) and every next in edges(graph, at) {
      next < graph.size and is_nearer(state_at(graph, next), state_at(graph, at))
    }
  }
}

spec fn extends(graph: Graph, larger: Graph) -> Bool {
  graph.size <= larger.size and every at in 0..graph.size {
    state_at(larger, at) == state_at(graph, at)
      and every next in edges(graph, at) { edges(larger, at).has(next) }
  }
}

// Whether the graph has the state that this choice leads to, and the edge if the wait goes on.
spec fn covers(graph: Graph, at: Int, choice: Int) -> Bool {
  0 <= at < graph.size and any next in 0..graph.size {
    leads_to(state_at(graph, at), choice, state_at(graph, next))
      and (choice == 0 or edges(graph, at).has(next))
  }
}

// Whether every choice is covered, in the first `count` states.
spec fn is_complete(graph: Graph, count: Int) -> Bool {
  count <= graph.size and every at in 0..count {
    every choice in 0..state_at(graph, at).slots.size {
      if is_allowed(state_at(graph, at), choice) { covers(graph, at, choice) }
    }
  }
}

// Whether some allowed choice, from slot `lowest` on, leads from one state to the other.
spec fn follows(state: Stock, next: Stock, lowest: Int) -> Bool {
  opaque
  any choice in lowest..state.slots.size {
    is_allowed(state, choice) and leads_to(state, choice, next)
  }
}

// Whether each state follows an earlier one, and each edge is a draw of some other item.
spec fn has_only_real_steps(graph: Graph) -> Bool {
  (every at in 1..graph.size {
    any earlier in 0..at { follows(state_at(graph, earlier), state_at(graph, at), 0) }
  })
    and every at in 0..graph.size {
      every next in edges(graph, at) {
        next < graph.size and follows(state_at(graph, at), state_at(graph, next), 1)
      }
    }
}

spec fn is_longest_run(following: [Size], runs: [Int], at: Int) -> Bool {
  0 <= at < runs.size
    and runs[at] >= 0
    and (every next in following { next < runs.size and runs[at] > runs[next] })
    and (runs[at] == 0 or any next in following { runs[at] == runs[next] + 1 })
}

spec fn are_longest_runs(graph: Graph, runs: [Int]) -> Bool {
  runs.size == graph.size
    and every at in 0..graph.size { is_longest_run(edges(graph, at), runs, at) }
}

proof fn swap_is_alike(stock: Stock, index: Int, swapped: Stock) {
  require 0 <= index < stock.slots.size
  require swapped.clock == stock.clock,
    swapped.planning == stock.planning,
    swapped.slots == stock.slots.swapped(0, index)
  claim are_alike(outlook_of(stock, index), outlook_of(swapped, 0))

  spec piles = piles_of(stock.slots, stock.clock, stock.planning, index)
  spec moved = piles_of(swapped.slots, swapped.clock, swapped.planning, 0)
  prove moved == piles.swapped(0, index)
  permutation_swapped(piles, 0, index)
  alike.alike_when_refilled(piles, moved)
}

proof fn normal_is_alike(stock: Stock, kept: [Slot], unsorted: [Slot], normal: Stock) {
  require is_normal(stock)
  require kept == stock.slots.filter(slot => slot.is_live())
  require unsorted.size == kept.size, normal.planning == stock.planning
  require every at, slot in kept {
    pile_of(unsorted[at], normal.clock, normal.planning)
      == pile_of(slot, stock.clock, stock.planning)
  }

  require normal.slots.size > 0,
    unsorted.size > 0,
    normal.slots[0] == unsorted[0],
    is_permutation(normal.slots, unsorted)
  claim is_normal(normal) and normal.to_deadline(0) == stock.to_deadline(0)
  claim are_alike(outlook_of(stock, 0), outlook_of(normal, 0))

  spec before = stock.slots.map(slot => pile_of(slot, stock.clock, stock.planning))
  spec between = unsorted.map(slot => pile_of(slot, normal.clock, normal.planning))
  spec after = normal.slots.map(slot => pile_of(slot, normal.clock, normal.planning))
  spec watched = Pile { ..before[0], is_watched: true }

  prove kept[0] == stock.slots[0]
  prove before[0] == after[0]
  prove between == kept.map(slot => pile_of(slot, stock.clock, stock.planning))
  kept_are_live(stock.slots, stock.clock, stock.planning)
  prove between == live(before)
  permutation_map(unsorted, normal.slots, slot => pile_of(slot, normal.clock, normal.planning))
  alike.alike_to_the_live(before, after)
  prove normal.total_left() == stock.total_left() by {
    prove normal.total_left() == after.sum(pile => pile.left)
    prove stock.total_left() == before.sum(pile => pile.left)
  }

  prove normal.total_next() == stock.total_next() by {
    prove normal.total_next() == after.sum(pile => pile.next_copies)
    prove stock.total_next() == before.sum(pile => pile.next_copies)
  }

  alike.alike_if_replaced(before, after, 0, 0, watched)
  prove piles_of(stock.slots, stock.clock, stock.planning, 0) == before.with_item_at(0, watched)
  prove piles_of(normal.slots, normal.clock, normal.planning, 0) == after.with_item_at(0, watched)
  alike.alike_when_refilled(
    piles_of(stock.slots, stock.clock, stock.planning, 0),
    piles_of(normal.slots, normal.clock, normal.planning, 0),
  )
}

proof fn kept_are_live(slots: [Slot], clock: Int, planning: Planning) {
  claim slots
      .filter(slot => slot.left > 0 or slot.next_rule.copies > 0)
      .map(slot => pile_of(slot, clock, planning))
    == live(slots.map(slot => pile_of(slot, clock, planning)))

  if slots.size > 0 { kept_are_live(slots[..slots.size - 1], clock, planning) }
}

proof fn equal_slots_are_covered(graph: Graph, at: Int, choice: Int) {
  require 0 <= at < graph.size, is_normal(state_at(graph, at))
  require 1 < choice < state_at(graph, at).slots.size
  require state_at(graph, at).slots[choice] == state_at(graph, at).slots[choice - 1]
  require state_at(graph, at).slots[choice].left > 0
  require if is_allowed(state_at(graph, at), choice - 1) { covers(graph, at, choice - 1) }
  claim if is_allowed(state_at(graph, at), choice) { covers(graph, at, choice) }

  spec state = state_at(graph, at)
  spec piles = view(graph, at)
  true_forecasts.same_keeps_clear(state.piles(), state.piles(), choice, choice - 1)
  alike.alike_after_a_draw(piles, piles, choice, choice - 1)
  prove every next in 0..graph.size {
    if leads_to(state, choice - 1, state_at(graph, next)) {
      leads_to(state, choice, state_at(graph, next))
    }
  } by {
    alike.alike_in_turn(
      refilled_if_over(dealt(piles, choice)),
      refilled_if_over(dealt(piles, choice - 1)),
      view(graph, next),
    )
  }
}

// Whether a future is alike to one of the states, from which its wait can't come to more than
// `most`.
spec fn is_charted(graph: Graph, runs: [Int], most: Int, future: outlook.Future) -> Bool {
  runs.size == graph.size and any at in 0..graph.size {
    are_alike(future.piles, view(graph, at)) and future.waited + runs[at] <= most
  }
}

proof fn draw_stays_charted(
  graph: Graph,
  runs: [Int],
  most: Int,
  future: outlook.Future,
  choice: Int,
  at: Int,
) {
  require is_well_formed(graph), is_complete(graph, graph.size), are_longest_runs(graph, runs)
  require every run in runs { run <= most }
  require 0 <= at < graph.size,
    are_alike(future.piles, view(graph, at)),
    future.waited + runs[at] <= most
  require is_choice(future.piles, choice)
  claim is_charted(graph, runs, most, future.then(choice))

  spec state = state_at(graph, at)
  spec piles = view(graph, at)
  spec same = twin(piles, future.piles[choice])
  alike.has_a_twin(future.piles, piles, choice)
  choice_is_allowed(state, same, 0)
  prove covers(graph, at, same)
  alike.alike_after_a_draw(future.piles, piles, choice, same)
  prove every next in 0..graph.size {
    if leads_to(state, same, state_at(graph, next)) {
      are_alike(future.then(choice).piles, view(graph, next))
    }
  } by {
    alike.alike_in_turn(
      future.then(choice).piles,
      refilled_if_over(dealt(piles, same)),
      view(graph, next),
    )
  }
}

proof fn path_stays_charted(piles: [Pile], graph: Graph, runs: [Int], most: Int, choices: [Int]) {
  require is_well_formed(graph), is_complete(graph, graph.size), are_longest_runs(graph, runs)
  require graph.size > 0, are_alike(piles, view(graph, 0)), every run in runs { run <= most }
  claim if follow(piles, choices) is some(future) { is_charted(graph, runs, most, future) }

  if choices.last() is some(choice) {
    path_stays_charted(piles, graph, runs, most, choices[..choices.size - 1])
    if follow(piles, choices[..choices.size - 1]) is some(before)
        and is_choice(before.piles, choice) {
      prove every at in 0..graph.size {
        if are_alike(before.piles, view(graph, at)) and before.waited + runs[at] <= most {
          is_charted(graph, runs, most, before.then(choice))
        }
      } by {
        draw_stays_charted(graph, runs, most, before, choice, at)
      }
    }
  }
}

proof fn no_wait_is_longer(piles: [Pile], graph: Graph, runs: [Int], most: Int) {
  require is_well_formed(graph), is_complete(graph, graph.size), are_longest_runs(graph, runs)
  require graph.size > 0, are_alike(piles, view(graph, 0)), every run in runs { run <= most }
  claim not can_wait(piles, most + 1)

  prove every path: Path {
    if follow(piles, path.choices) is some(future) { future.waited <= most }
  } by {
    path_stays_charted(piles, graph, runs, most, path.choices)
  }
}

proof fn step_is_reached(start: [Pile], state: Stock, next: Stock, lowest: Int, waited: Int) {
  require is_normal(state),
    follows(state, next, lowest),
    reaches(start, outlook_of(state, 0), waited)

  spec longer = if lowest > 0 { waited + 1 } else { 0 }
  claim reaches(start, outlook_of(next, 0), longer)

  prove every choice in lowest..state.slots.size {
    if is_allowed(state, choice) and leads_to(state, choice, next) {
      reaches(start, outlook_of(next, 0), longer)
    }
  } by {
    choice_is_allowed(state, choice, 0)
    reaching.reaches_the_next(start, outlook_of(state, 0), waited, choice, outlook_of(next, 0))
  }
}

proof fn state_is_reached(start: [Pile], graph: Graph, at: Int) {
  require is_well_formed(graph),
    has_only_real_steps(graph),
    0 <= at < graph.size,
    are_alike(start, view(graph, 0))
  decreases at
  claim reaches(start, view(graph, at), 0)

  prove every earlier in 0..at {
    if follows(state_at(graph, earlier), state_at(graph, at), 0) {
      reaches(start, view(graph, at), 0)
    }
  } by {
    state_is_reached(start, graph, earlier)
    step_is_reached(start, state_at(graph, earlier), state_at(graph, at), 0, 0)
  }
}

proof fn run_can_happen(start: [Pile], graph: Graph, runs: [Int], at: Int, waited: Int) {
  require is_well_formed(graph), has_only_real_steps(graph), are_longest_runs(graph, runs)
  require 0 <= at < graph.size, reaches(start, view(graph, at), waited)
  decreases runs[at]
  claim can_wait(start, waited + runs[at])

  prove every next in edges(graph, at) {
    if runs[at] == runs[next] + 1 { can_wait(start, waited + runs[at]) }
  } by {
    step_is_reached(start, state_at(graph, at), state_at(graph, next), 1, waited)
    run_can_happen(start, graph, runs, next, waited + 1)
  }
}

proof fn longest_can_happen(start: [Pile], graph: Graph, runs: [Int], longest: Int) {
  require is_well_formed(graph), has_only_real_steps(graph), are_longest_runs(graph, runs)
  require graph.size > 0, are_alike(start, view(graph, 0)), runs.has(longest)
  claim can_wait(start, longest)

  if runs.find(longest) is some(at) {
    state_is_reached(start, graph, at)
    run_can_happen(start, graph, runs, at, 0)
  }
}
