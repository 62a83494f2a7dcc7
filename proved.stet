// Laws about several calls. Each is a function that makes those calls, and is only here to be
// proved. The package's users can't import it.

// This has every index, sum and conversion in the package proved safe. In shufflebag.stet, it would
// make each program that imports the package prove them all again.
must only panic explicitly

import ./finishes { is_small }
import ./odds { holds_ticket, tickets_before }
import ./outlook { Path, can_wait, draw_is_a_step, follow, is_choice, outlook_of, path_shows_wait }
import ./proofs/true_forecasts
import ./proofs/unplanned
import ./shufflebag { Bag, Draw }
import ./stock { Stock }

// Makes the next draw, by a request if there's a wish and it's granted. The laws draw by this, so
// that they cover any mix of ordinary draws and requests.
fn draw_with(edit bag: Bag<Int>, wish: Int?) -> Draw<Int>? {
  spec before = (old bag).stock_now()
  claim (result is none) == (before.is_between_rounds() and before.will_run_dry())
  claim if result is some(draw) {
    bag.has_drawn(old bag, draw)
  } else {
    bag.stock_now() == before and bag.has_same_round_as(old bag)
  }

  claim if result is some(draw) {
    bag.dealt_at(draw.item) == before.clock and bag.rule(draw.item) is not none
  }

  claim every item: Int {
    if result is some(draw) and draw.item != item and (old bag).dealt_at(item) is some(at) {
      bag.dealt_at(item) == at
        or (bag.copies_left(item) == 0 and at + bag.cooldown_in_force(item) < before.clock)
    }
  }

  item = wish else return bag.draw()
  bag.request(item) catch _ { return bag.draw() }
}

// Deals a whole round, and counts the draws of one item.
pub fn copies_in_a_round(edit bag: Bag<Int>, item: Int, take wishes: List<Int>) -> Int {
  proved require bag.is_between_rounds()
  claim result == ((old bag).next_rule(item)?.copies else 0)

  first = draw_with(edit bag, wishes.pop()) else return 0
  var count = Int(first.item == item), is_over = first.ends_round
  while not is_over {
    invariant count + bag.copies_left(item) == ((old bag).next_rule(item)?.copies else 0)
    invariant is_over == bag.is_between_rounds()

    draw = draw_with(edit bag, wishes.pop()) else return -1
    count += Int(draw.item == item)
    is_over = draw.ends_round
  }

  count
}

// Draws an item, and then goes on until it returns, through any refills. Returns whether that draw
// owns up to just what was left of the cooldown, by a count of the draws in between.
pub fn a_repeat_is_reported_truly(
  edit bag: Bag<Int>,
  patience: Size,
  take wishes: List<Int>,
) -> Bool {
  claim result

  first = draw_with(edit bag, wishes.pop()) else return true
  spec start = bag.clock()
  for between in 0..patience {
    invariant bag.clock() == start + between
    invariant bag.dealt_at(first.item) == start - 1
      or (bag.copies_left(first.item) == 0 and bag.next_rule(first.item) is none)

    draw = draw_with(edit bag, wishes.pop()) else return true
    if draw.item == first.item {
      rule = bag.rule(draw.item) else return false
      prove draw.early_by == max(rule.cooldown - between, 0)
      return draw.early_by == max(rule.cooldown - between, 0)
        and draw.broke_cooldown() == (between < rule.cooldown)
    }
  }

  true
}

// Asks for an item's longest wait, with any effort, deals any number of draws, and returns whether
// every wait was within it. `longest_wait` claims to be within `wait_limit`, so that holds too.
pub fn no_wait_passes_the_stated_one(
  edit bag: Bag<Int>,
  item: Int,
  effort: Size,
  wishes: [Int?],
) -> Bool {
  claim result

  stated = bag.longest_wait(item, effort) else return bag.next_rule(item) is none
  spec start = bag.outlook(item)
  spec index = bag.slot_of(item)
  spec var path = Path { choices: [] }
  var waited = 0
  for wish in wishes {
    invariant bag.next_rule(item) is not none and bag.slot_of(item) == index
    invariant follow(start, path.choices) is some(future)
      and future.piles == bag.outlook(item)
      and future.waited == waited

    spec before = bag.stock_now()
    draw = draw_with(edit bag, wish) else return false
    waited = if draw.item == item { 0 } else { waited + 1 }

    spec deal = bag.latest_deal() else never
    proof draw_is_a_step(before, deal, bag.stock_now(), index)
    spec path = Path { choices: path.choices + [deal.index] }
    proof if waited > stated.draws { path_shows_wait(start, path, stated.draws + 1) }
    if waited > stated.draws { return false }
  }

  true
}

// The twin is the same bag with planning off, in this round and the next.
pub proof fn planning_never_lengthens_a_stated_wait(
  bag: Bag<Int>,
  twin: Bag<Int>,
  item: Int,
  effort: Size,
) {
  require twin.stock_now() == bag.stock_now().without_planning()
  require twin.slot_of(item) == bag.slot_of(item)
  claim if twin.longest_wait(item, effort) is some(without) {
    bag.longest_wait(item, effort) is some(planned) and planned.draws <= without.draws
  }

  prove bag.next_rule(item) == twin.next_rule(item)

  // An exact wait can happen without planning too, so the twin can't state a shorter one.
  if bag.longest_wait(item, effort) is some(planned) {
    unplanned.allows_every_wait(bag.stock_now(), bag.slot_of(item), planned.draws)
  }
}

// Draws in the middle of a round, and puts the draw back.
pub fn putting_back_undoes_a_draw(edit bag: Bag<Int>, wish: Int?) -> Bool {
  proved require not bag.is_between_rounds()
  claim result and bag.has_same_round_as(old bag)

  drawn = draw_with(edit bag, wish)
  drawn is not none and bag.put_back() == drawn
}

pub type Call = set(Int, Size, Size) | remove(Int) | set_planning(Bool) | draw(Int?) | put_back

// Draws, makes any calls that stay within that draw's round, and then puts back all of its draws.
pub fn putting_back_leaves_no_trace(edit bag: Bag<Int>, wish: Int?, calls: [Call]) {
  claim if not (old bag).is_between_rounds() { bag.has_same_round_as(old bag) }

  // The refill stays, so the new round is whole, and its items have the cooldowns that they had.
  claim if (old bag).is_between_rounds() {
    every item: Int {
      if (old bag).next_rule(item) is some(rule) {
        bag.rule(item) == rule
          and bag.copies_left(item) == rule.copies
          and bag.dealt_at(item) == (old bag).dealt_at(item)
          and bag.clock() == (old bag).clock()
      }
    }
  }

  if draw_with(edit bag, wish) is none { return }
  make_and_undo(edit bag, calls)
  bag.put_back()
}

// The same calls restore the forecast from before the first draw.
pub fn putting_back_restores_the_forecast(edit bag: Bag<Int>, wish: Int?, calls: [Call]) -> Bool {
  claim result

  forecast = bag.forecast()
  spec before = bag.stock_now()
  if draw_with(edit bag, wish) is none { return true }
  spec drawn = bag
  make_and_undo(edit bag, calls)
  spec now = bag
  bag.put_back()
  proof shufflebag.undoing_restores_the_forecast(before, drawn, now, bag.stock_now())
  bag.forecast() == forecast
}

// Makes the calls that stay within this round and leave its earlier draws standing, and then puts
// back the draws that they made.
fn make_and_undo(edit bag: Bag<Int>, calls: [Call]) {
  claim bag.goes_on_from(old bag, 0)

  spec first = bag
  var standing = 0
  for call in calls {
    invariant standing >= 0 and bag.goes_on_from(first, standing)

    match call {
      :set(item, copies, cooldown) => bag.set(item, copies, cooldown) catch _ {}
      :remove(item) => bag.remove(item)
      :set_planning(is_on) => bag.set_planning(is_on)
      :draw(wish) => if bag.draws_left() > 0 and draw_with(edit bag, wish) is not none {
        standing += 1
      }
      :put_back => if standing > 0 and bag.put_back() is not none { standing -= 1 }
    }
  }

  while standing > 0 {
    invariant standing >= 0 and bag.goes_on_from(first, standing)

    bag.put_back()
    standing -= 1
  }
}

// Deals out a round whose forecast is clear. After each draw it makes any calls, and puts back the
// draws among those. Returns whether the forecast stayed clear, and no cooldown was broken.
pub fn a_clear_round_breaks_no_cooldown(edit bag: Bag<Int>, steps: [(Int?, List<Call>)]) -> Bool {
  claim result

  if bag.forecast() != :clear { return true }
  for (wish, calls) in steps {
    // A draw keeps it clear, and a detour leaves it as it was.
    invariant bag.stock_now().true_forecast() == :clear

    spec before = bag.stock_now()
    draw = draw_with(edit bag, wish) else return false
    proof stock.clear_draw_stays_clear(before, bag.latest_deal() else never, bag.stock_now())
    if draw.broke_cooldown() { return false }
    if draw.ends_round { return true }

    spec drawn = bag
    make_and_undo(edit bag, calls)
    proof shufflebag.same_draws_same_forecast(drawn, bag)
    if bag.forecast() != :clear { return false }
  }

  true
}

// Draws an item, and then makes any calls that leave that draw standing, until the item returns.
// Returns whether a repeat within the cooldown that it was dealt with is reported truly, however
// the item was edited, left out or added again in between.
pub fn no_edit_hides_a_repeat(edit bag: Bag<Int>, first_wish: Int?, calls: [Call]) -> Bool {
  claim result

  first = draw_with(edit bag, first_wish) else return true
  cooldown = bag.rule(first.item)?.cooldown else return false
  spec start = bag.clock()
  var between = 0
  for call in calls {
    invariant bag.clock() == start + between and bag.dealt_at(first.item) == start - 1
    invariant bag.copies_left(first.item) > 0 or bag.cooldown_in_force(first.item) >= cooldown

    match call {
      :set(item, copies, wanted) => bag.set(item, copies, wanted) catch _ {}
      :remove(item) => bag.remove(item)
      :set_planning(is_on) => bag.set_planning(is_on)
      :put_back => if between > 0 and bag.put_back() is not none { between -= 1 }
      :draw(wish) => if draw_with(edit bag, wish) is some(draw) {
        if draw.item == first.item {
          prove bag.rule(draw.item) is not none
          rule = bag.rule(draw.item) else return false
          prove draw.early_by == max(rule.cooldown - between, 0)
          return draw.early_by == max(rule.cooldown - between, 0)
        }

        between += 1
      }
    }

    if between >= cooldown { return true }
  }

  true
}

// Makes each of the package's calls, on any bag and with any arguments.
pub fn every_call_ends(edit bag: Bag<Int>, item: Int, copies: Size, cooldown: Size, count: Size) {
  claim terminates

  // The `must` line above leaves these two only their counts of draws and rounds.
  claim never panics except [Stock.deal, Stock.refill]

  _ = (bag.peek(count), bag.longest_wait(item, effort: count), bag.wait_limit(item))
  _ = (bag.items(), bag.rule(item), bag.next_rule(item), bag.copies_left(item), bag.draws_left())
  _ = (bag.forecast(), bag.is_planning(), bag.will_plan())
  match count % 6 {
    0 => bag.set(item, copies, cooldown) catch _ {}
    1 => bag.remove(item)
    2 => _ = bag.draw()
    3 => bag.set_planning(copies > 0)
    4 => _ = bag.request(item) catch _ {}
    else => bag.put_back()
  }
}

// A lottery is won by the slot that holds a random ticket. So each slot that `choices` lists can
// win, with a chance in proportion to its copies, and no other can. An exact wait relies on that.
pub proof fn choices_hold_the_tickets(stock: Stock, index: Size) {
  require index < stock.slots.size

  spec slots = stock.slots
  spec first = tickets_before(slots, stock.clock, index)
  spec count = if stock.choices().has(index) { slots[index].left } else { 0 }

  claim 0 <= first and first + count <= tickets_before(slots, stock.clock, slots.size)
  claim (count > 0) == stock.choices().has(index)
  claim every ticket: Int {
    holds_ticket(slots, stock.clock, index, ticket) == (first <= ticket < first + count)
  }

  claim every ticket in first..first + count {
    every other in 0..slots.size {
      holds_ticket(slots, stock.clock, other, ticket) == (other == index)
    }
  }
}

// The other half of `draw_is_a_step`: any choice that an outlook allows is the real draw for some
// random number, so a wait that's possible there can really happen. It holds a ticket in the draw's
// first lottery, and planning doesn't overrule it.
pub proof fn allowed_choices_hold_tickets(stock: Stock, watched: Size, choice: Size) {
  require is_choice(outlook_of(stock, watched), choice)

  spec slots = if stock.is_clear() and is_small(stock.piles()) {
    odds.only_safe(stock.upcoming_slots(), stock.piles())
  } else {
    stock.upcoming_slots()
  }

  spec ticket = tickets_before(slots, stock.clock, choice)

  claim stock.lets_deal(choice)
  claim 0 <= ticket < tickets_before(slots, stock.clock, slots.size)
  claim every index in 0..slots.size {
    holds_ticket(slots, stock.clock, index, ticket) == (index == choice)
  }

  outlook.watching_changes_no_plan(stock, choice, watched)
  spec piles = stock.piles()
  prove piles == outlook.piles_of(
    stock.upcoming_slots(),
    stock.clock,
    stock.upcoming_planning(),
    outlook.no_slot,
  )
  prove odds.may_deal(stock.upcoming_slots(), stock.clock, stock.upcoming_slots()[choice])
  if stock.is_clear() and is_small(piles) {
    prove true_forecasts.are_counts(piles)
    true_forecasts.safe_keeps_clear(piles, choice)
    prove finishes.is_safe(piles, choice)
  }

  prove odds.may_deal(slots, stock.clock, slots[choice])
}
