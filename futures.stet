// Finds an item's longest wait exactly, by visiting every state that a stock can reach. The number
// of states can grow exponentially with the number of items, so the search has a budget.

import ./stock { Slot, Stock, are_sound }

// Every state's clock is set to this, which leaves room before it for the longest cooldown.
const normal_clock = Size.largest()

// Returns none if the search would look at more than `effort` slots.
internal fn longest_wait(stock: Stock, index: Size, effort: Size) -> Int? {
  proved require stock.has_next_round(index)

  var slots = copy stock.slots
  slots.swap(0, index)
  longest_run(try explore(Stock.new(slots, stock.clock), effort))
}

// Maps each state to those that follow it, by position, when an item other than the one in slot 0
// is dealt.
type Graph = Map<Stock, List<Size>>

fn explore(take start: Stock, effort: Size) -> Graph? {
  proved require start.has_next_round(0)
  claim if result is some(graph) { is_well_formed(graph) }

  var graph = Graph(), spent = 0, at = 0
  graph[normalized(start)] = []
  while at < graph.size {
    invariant is_well_formed(graph)
    invariant 0 <= spent <= effort and 0 <= at <= graph.size <= spent + 1
    decreases effort + 1 - at

    state = copy graph.key_at(at)
    for choice in state.choices() {
      invariant is_well_formed(graph)
      invariant 0 <= spent <= effort and at < graph.size <= spent + 1

      // Equal slots lie side by side, and dealing either one leads to the same state.
      if choice > 1 and state.slots[choice] == state.slots[choice - 1] { continue }

      spent += state.slots.size
      if spent > effort { return none }
      var after = copy state
      after.deal(choice)
      next = graph.position_or_insert(normalized(after), [])
      if choice != 0 { graph.value_at(at).push(next) }
    }

    at += 1
  }

  graph
}

// Drops whatever makes no difference to the first slot's future, so that such states become equal:
// the count of draws and rounds, items that are gone for good, draws too old for any cooldown, and
// the other slots' order.
fn normalized(take stock: Stock) -> Stock {
  proved require stock.has_next_round(0)
  claim result.has_next_round(0)

  stock.refill_if_empty()
  clock = stock.clock
  var slots = stock.into_slots()
  slots.retain(slot => slot.left > 0 or slot.next_rule.copies > 0)
  spec kept = slots
  prove are_sound(kept, clock) and kept.size > 0 and kept[0].next_rule.copies > 0
  for at, edit slot in slots {
    invariant slots.size == kept.size
    invariant every i in 0..at { slots[i] == at_normal_clock(kept[i], clock) }
    invariant every i in at..kept.size { slots[i] == kept[i] }

    slot = at_normal_clock(slot, clock)
  }

  prove slots == kept.map(slot => at_normal_clock(slot, clock))
  prove are_sound(slots, normal_clock)
  slots[1..].sort_by(sort_key)
  Stock.new(slots, normal_clock)
}

fn at_normal_clock(slot: Slot, clock: Int) -> Slot {
  proved require slot.was_dealt_before(clock)
  claim result.was_dealt_before(normal_clock)

  age = clock - (slot.dealt_at else return slot)
  is_recent = age <= max(slot.rule.cooldown, slot.next_rule.cooldown)
  Slot { ..slot, dealt_at: if is_recent { normal_clock - age } else { none } }
}

fn sort_key(slot: Slot) -> [Int; 6] {
  [
    slot.rule.copies,
    slot.rule.cooldown,
    slot.next_rule.copies,
    slot.next_rule.cooldown,
    slot.left,
    slot.dealt_at else -1,
  ]
}

// The length of the graph's longest path. Every step brings the first slot's deadline nearer, so
// in order of that, a state comes after all that follow it.
fn longest_run(graph: Graph) -> Int {
  proved require is_well_formed(graph)

  deadlines = List.filled_by(graph.size, at => graph.key_at(at).deadline(0))
  var order = List.filled_by(graph.size, at => at), runs = List.filled(graph.size, 0), longest = 0
  order.sort_by_int(at => deadlines[at])
  for done, at in order {
    invariant runs.size == graph.size and every run in runs { 0 <= run <= done }

    var run = 0
    for next in graph.value_at(at) { run = max(run, runs[next] + 1) }
    runs[at] = run
    longest = max(longest, run)
  }

  longest
}

spec fn is_well_formed(graph: Graph) -> Bool {
  every entry in graph.entry_list() {
    entry.key.has_next_round(0) and every next in entry.value { next < graph.size }
  }
}
