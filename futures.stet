// Finds an item's longest wait exactly, by visiting every state that a stock can reach. The number
// of states can grow exponentially with the number of items, so the search has a budget.

import ./stock { Slot, Stock }

// Returns none if the search would look at more than `effort` slots.
pub fn longest_wait(stock: Stock, index: Size, effort: Size) -> Int? {
  var start = copy stock
  start.slots.swap(0, index)
  longest_run(try explore(start, effort))
}

// Maps each state to those that follow it, by position, when an item other than the one in slot 0
// is dealt.
type Graph = Map<Stock, List<Size>>

fn explore(take start: Stock, effort: Size) -> Graph? {
  var graph = Graph(), spent = 0, at = 0
  graph[normalized(start)] = []
  while at < graph.size {
    state = copy graph.key_at(at)
    for choice in state.choices() {
      // Equal slots lie side by side, and dealing either one leads to the same state.
      if choice > 1 and state.slots[choice] == state.slots[choice - 1] { continue }

      spent += state.slots.size
      if spent > effort { return none }
      var after = copy state
      after.deal(choice)
      next = graph.position_or_insert(normalized(after), [])
      if choice != 0 { graph.value_at(at).push(next) }
    }

    at += 1
  }

  graph
}

// Drops whatever makes no difference to the first slot's future, so that such states become equal:
// the count of draws and rounds, items that are gone for good, draws too old for any cooldown, and
// the other slots' order.
fn normalized(take stock: Stock) -> Stock {
  stock.refill_if_empty()
  stock.slots.retain(slot => slot.left > 0 or slot.next_rule.copies > 0)
  for edit slot in stock.slots {
    dealt_at = slot.dealt_at else continue
    age = stock.clock - dealt_at
    slot.dealt_at = if age <= max(slot.rule.cooldown, slot.next_rule.cooldown) {
      -age
    } else {
      none
    }
  }

  stock.slots[1..].sort_by(sort_key)
  Stock { slots: take stock.slots }
}

fn sort_key(slot: Slot) -> [Int; 6] {
  [
    slot.rule.copies,
    slot.rule.cooldown,
    slot.next_rule.copies,
    slot.next_rule.cooldown,
    slot.left,
    slot.dealt_at else 0,
  ]
}

// The length of the graph's longest path. Every step brings the first slot's deadline nearer, so
// in order of that, a state comes after all that follow it.
fn longest_run(graph: Graph) -> Int {
  deadlines = graph.map((state, _) => state.deadline(0))
  var order = List.filled_by(graph.size, at => at), runs = List.filled(graph.size, 0), longest = 0
  order.sort_by_int(at => deadlines[at])
  for at in order {
    for next in graph.value_at(at) { runs[at] = max(runs[at], runs[next] + 1) }
    longest = max(longest, runs[at])
  }

  longest
}
