// Looks ahead to the end of a round, for a clean finish: an order for all the copies that are left
// that breaks no cooldown. Nothing is kept from one look to the next, so there's no plan that an
// edit or a put-back could leave out of date.

// With this many draws left or fewer, every order is tried.
pub const max_searched_draws = 12

// With more, only one order is. That takes a step for each draw that's left, before every draw, so
// beyond this many the bag doesn't look at all.
pub const max_planned_draws = 10_000

// What a round that plans has ahead of it.
pub type Forecast =
  | clear    // There's a clean finish, and the bag will deal one.
  | blocked  // There's no clean finish.
  | unknown  // The bag gave up looking.

// What an item asks of the rest of the round. `cooling` is how many draws it has yet to cool.
pub data Need { left: Size, cooldown: Size, cooling: Size }

fn Need.is_ready(self) -> Bool { @left > 0 and @cooling == 0 }

// The fewest draws that can follow the item's next copy, up to and including its last.
fn Need.span(self) -> i128 { i128(@left - 1) * (@cooldown + 1) }

// Ranks items from least to most urgent. Of two that are as urgent, the readier comes later, so
// that a ready one is quick to find.
fn Need.rank(self) -> (i128, Size, Int) { (@span(), @left, -@cooling) }

internal fn forecast(needs: [Need]) -> Forecast {
  draws = needs.sum(need => need.left)
  if is_hopeless(needs, draws) { return :blocked }
  if draws <= max_planned_draws and can_rush(needs, draws) { return :clear }
  if draws > max_searched_draws { return :unknown }
  if search(needs, draws) { :clear } else { :blocked }
}

// Whether the slot may be dealt: it leaves the forecast clear, or that isn't clear anyway.
internal fn allows(needs: [Need], index: Size) -> Bool {
  proved require index < needs.size and needs[index].left > 0

  forecast(after_dealing(needs, index)) == :clear or forecast(needs) != :clear
}

// About how long a look ahead takes, in units of `longest_wait`'s effort. The constants were
// measured. It's 0 for a small round, where a look takes about as long as the rest of a step.
internal fn cost(items: Size, draws: Size) -> Size {
  min(draws, max_planned_draws) * (min(items, max_planned_draws) + 64) / 1024
}

// The ready slots that no other ready one is more urgent than.
internal fn most_urgent(needs: [Need]) -> List<Size> {
  top = needs.filter(need => need.is_ready()).max_by(need => need.rank()) else return []
  var found = List<Size>()
  for index, need in needs {
    if need.rank() == top.rank() { found.push(index) }
  }

  found
}

// A quick test that rules out a clean finish: nothing is ready, or some item's copies don't fit.
fn is_hopeless(needs: [Need], draws: Size) -> Bool {
  draws > 0
    and (not needs.any(need => need.is_ready())
      or needs.any(need => need.left > 0 and need.cooling + need.span() >= draws))
}

// Whether always dealing the most urgent item that's ready is a clean finish. If it is, it still is
// after the first of those draws, which is how a large round stays clear.
fn can_rush(needs: [Need], draws: Size) -> Bool {
  // The queue is in order of rank, and each `cooling` there counts from the first draw.
  var queue = tidied(needs)
  for done in 0..draws {
    need = queue.remove(queue.find_last_where(each => each.cooling <= done) else return false)
    if need.left > 1 {
      rest = Need { ..need, left: need.left - 1, cooling: done + 1 + need.cooldown }
      queue.insert(queue.partition_point(each => each.rank() < rest.rank()), rest)
    }
  }

  true
}

// Whether there's a clean finish. It follows all of the orders together, a draw at a time, so that
// those which reach the same state are only followed once.
fn search(needs: [Need], draws: Size) -> Bool {
  var states = Set<List<Need>>()
  states.add(tidied(needs))
  for done in 0..draws {
    var next = Set<List<Need>>()
    for state in states {
      if is_hopeless(state, draws - done) { continue }
      for at, need in state {
        if need.is_ready() { next.add(tidied(after_dealing(state, at))) }
      }
    }

    states = next
  }

  not states.is_empty()
}

fn after_dealing(needs: [Need], index: Size) -> List<Need> {
  proved require index < needs.size and needs[index].left > 0

  var after = needs.map(need => Need { ..need, cooling: max(need.cooling - 1, 0) })
  after[index].left -= 1
  after[index].cooling = needs[index].cooldown
  after
}

// Drops whatever makes no difference to the round: items that are used up, the cooldown that
// follows a last copy, and the items' order.
fn tidied(needs: [Need]) -> List<Need> {
  var tidy = needs
    .filter(need => need.left > 0)
    .map(need => if need.left == 1 { Need { ..need, cooldown: 0 } } else { need })
  tidy.sort_by(need => need.rank())
  tidy
}
