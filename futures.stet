// Finds an item's longest wait exactly, by visiting every state that a stock can reach. The number
// of states can grow exponentially with the number of items, so the search has a budget.

part proofs/search

import ./budget { Budget }
import ./odds
import ./outlook {
  Path, Pile, can_wait, choice_is_allowed, deal_is_a_step, dealt, follow, is_choice, outlook_of,
  pile_of, piles_of, refilled_if_over, refill_is_foreseen,
}
import ./proofs/alike { are_alike, live, twin }
import ./proofs/reaching { reaches }
import ./proofs/true_forecasts
import ./stock { Planning, Slot, Stock, are_sound }

// Every state's clock is set to this, which leaves room before it for the longest cooldown.
const normal_clock = Size.largest()

// Returns none if the budget runs out.
internal fn exact_wait(stock: Stock, index: Size, edit budget: Budget) -> Int? {
  proved require stock.has_next_round(index)
  claim if result is some(draws) { not can_wait(outlook_of(stock, index), draws + 1) }
  claim if result is some(draws) { can_wait(outlook_of(stock, index), draws) }

  var slots = copy stock.slots
  slots.swap(0, index)
  start = Stock.new(slots, stock.clock, stock.planning)
  proof swap_is_alike(stock, index, start)
  graph = try explore(start, edit budget)
  runs = longest_runs(graph)
  longest = runs.max() else never
  proof no_wait_is_longer(outlook_of(stock, index), graph, runs, longest)
  proof longest_can_happen(outlook_of(stock, index), graph, runs, longest)
  longest
}

// Maps each state to those that follow it, by position, when an item other than the one in slot 0
// is dealt.
type Graph = Map<Stock, List<Size>>

fn explore(take start: Stock, edit budget: Budget) -> Graph? {
  proved require start.has_next_round(0)
  claim if result is some(graph) { is_well_formed(graph) and is_complete(graph, graph.size) }
  claim if result is some(graph) { has_only_real_steps(graph) }
  claim if result is some(graph) {
    graph.size > 0 and are_alike(outlook_of(old start, 0), view(graph, 0))
  }

  var graph = Graph(), at = 0
  graph[normalized(start)] = []
  spec first = state_at(graph, 0)
  while at < graph.size {
    invariant 0 <= at <= graph.size and 0 < graph.size
    invariant is_well_formed(graph) and is_complete(graph, at) and state_at(graph, 0) == first
    decreases Size.largest() + 1 - at

    state = copy graph.key_at(at)
    choices = state.choices()
    for done, choice in choices {
      invariant at < graph.size
      invariant is_well_formed(graph) and is_complete(graph, at) and state_at(graph, 0) == first
      invariant has_only_real_steps(graph) and state_at(graph, at) == state
      invariant every k in 0..done {
        if is_allowed(state, choices[k]) { covers(graph, at, choices[k]) }
      }

      // Equal slots lie side by side, and dealing either one leads to the same state.
      if choice > 1 and state.slots[choice] == state.slots[choice - 1] {
        proof equal_slots_are_covered(graph, at, choice)
        continue
      }

      if not budget.try_pay_for_step(state.slots.size) { return none }
      if not state.plan_allows(choice, edit budget) { continue }
      add_step(edit graph, at, choice, after_dealing(state, choice))
    }

    at += 1
  }

  graph
}

// Records that a choice in the state at `at` leads to `after`, which may be a new state.
fn add_step(edit graph: Graph, at: Size, choice: Size, take after: Stock) {
  proved require is_well_formed(graph) and at < graph.size
  proved require has_only_real_steps(graph) and is_step(state_at(graph, at), choice, after)
  claim old graph.size <= graph.size <= old graph.size + 1
  claim is_well_formed(graph) and has_only_real_steps(graph)
  claim extends(old graph, graph) and covers(graph, at, choice)

  spec before = graph
  spec target = after
  prove follows(state_at(graph, at), target, min(choice, 1))
    and follows(state_at(graph, at), target, 0)

  next = graph.position_or_insert(after, [])
  prove extends(before, graph) and state_at(graph, next) == target
  prove is_well_formed(graph)
  spec between = graph
  if choice != 0 { graph.value_at(at).push(next) }
  prove every p in 0..graph.size {
    state_at(graph, p) == state_at(between, p)
      and edges(graph, p)
        == if p == at and choice != 0 { edges(between, p) + [next] } else { edges(between, p) }
  }

  prove leads_to(state_at(graph, at), choice, state_at(graph, next))
}

fn after_dealing(state: Stock, choice: Size) -> Stock {
  proved require is_normal(state) and is_allowed(state, choice)
  claim is_step(state, choice, result)

  var after = copy state
  after.deal(choice)
  proof deal_is_a_step(state, choice, after, 0)
  normalized(after)
}

// Drops whatever makes no difference to the first slot's future, so that such states become equal:
// the count of draws and rounds, items that are gone for good, draws too old for any cooldown, and
// the other slots' order.
fn normalized(take stock: Stock) -> Stock {
  proved require stock.has_next_round(0)
  claim is_normal(result) and result.to_deadline(0) == (old stock).to_deadline(0)
  claim are_alike(outlook_of(old stock, 0), outlook_of(result, 0))

  spec given = stock
  stock.refill_if_empty()
  prove stock.slots == given.upcoming_slots()
  proof refill_is_foreseen(given, stock, 0)
  prove not stock.is_between_rounds() and stock.to_deadline(0) == given.to_deadline(0)
  spec refilled_stock = stock
  clock = stock.clock
  planning = stock.planning
  var slots = stock.into_slots()
  slots.retain(slot => slot.is_live())
  spec kept = slots
  prove are_sound(kept, clock) and kept.size > 0 and kept[0].next_rule.copies > 0
  for at, edit slot in slots {
    invariant slots.size == kept.size
    invariant every i in 0..at { slots[i] == at_normal_clock(kept[i], clock) }
    invariant every i in at..kept.size { slots[i] == kept[i] }

    slot = at_normal_clock(slot, clock)
  }

  prove slots == kept.map(slot => at_normal_clock(slot, clock))
  prove are_sound(slots, normal_clock)
  spec unsorted = slots
  slots[1..].sort_by(sort_key)
  prove slots[0] == unsorted[0] and is_permutation(slots, unsorted)
  normal = Stock.new(slots, normal_clock, planning)
  proof normal_is_alike(refilled_stock, kept, unsorted, normal)
  normal
}

// Restates a slot's latest draw by the normal clock, or drops it if it's too old for any cooldown.
fn at_normal_clock(slot: Slot, clock: Int) -> Slot {
  proved require slot.was_dealt_before(clock)
  claim result.was_dealt_before(normal_clock)
  claim every planning: Planning {
    pile_of(result, normal_clock, planning) == pile_of(slot, clock, planning)
  }

  age = clock - (slot.dealt_at else return slot)
  is_recent = age <= max(slot.rule.cooldown, slot.next_rule.cooldown)
  Slot { ..slot, dealt_at: if is_recent { normal_clock - age } else { none } }
}

fn sort_key(slot: Slot) -> [Int; 6] {
  [
    slot.rule.copies,
    slot.rule.cooldown,
    slot.next_rule.copies,
    slot.next_rule.cooldown,
    slot.left,
    slot.dealt_at else -1,
  ]
}

// The length of the longest path from each state. Every step brings the first slot's deadline
// nearer, so in order of that, a state comes after all that follow it.
fn longest_runs(graph: Graph) -> List<Int> {
  proved require is_well_formed(graph)
  claim are_longest_runs(graph, result)

  deadlines = List.filled_by(graph.size, at => graph.key_at(at).deadline(0))
  var order = List.filled_by(graph.size, at => at), runs = List.filled(graph.size, 0)
  order.sort_by_int(at => deadlines[at])
  prove every at in 0..graph.size { order.has(at) }
  for done, at in order {
    invariant runs.size == graph.size and every run in runs { 0 <= run <= done }
    invariant every earlier in 0..done {
      is_longest_run(edges(graph, order[earlier]), runs, order[earlier])
    }

    var run = 0
    for seen, next in graph.value_at(at) {
      invariant every k in 0..seen { run > runs[edges(graph, at)[k]] }
      invariant run == 0 or any each in edges(graph, at) { run == runs[each] + 1 }

      run = max(run, runs[next] + 1)
    }

    runs[at] = run
  }

  runs
}
