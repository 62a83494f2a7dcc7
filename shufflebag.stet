// A refilling bag that deals exact proportions of its items in each round, and keeps repeats apart
// across refills.

pub module

part proofs/undoing

import random { Rng }
import ./finishes { has_clean_finish, is_small }
import ./history { History }
import ./odds
import ./outlook { Pile, can_wait, is_choice, is_closest_to_ready, no_slot, outlook_of }
import ./plan
import ./stock { Deal, Stock }
import ./waits

pub type Forecast = plan.Forecast
pub type Refusal = stock.Refusal
pub type Rule = stock.Rule
pub type Wait = waits.Wait

// Lets `longest_wait` use up to about a quarter of a second and 150 MB, or twice that time with
// planning.
pub const default_effort: Size = 1_000_000

// `labels[i]` is the item that the stock's slot i stands for, and `replacements` has any value that
// takes its place at the refill. `dealt` is the latest round's draws, in order, without those that
// were put back. `history` is only for proofs.
pub type Bag<T: Owned + Copy + Equal> {
  labels: List<T>,
  replacements: Map<Int, T>,
  stock: Stock,
  dealt: List<Deal>,
  rng: Rng,
  history: ProofOnly<History>,
}
  claim @labels.size == @stock.slots.size
  claim every i in 0..@labels.size {
    every j in 0..i { @labels[i] != @labels[j] }
  }
  claim every index, item in @replacements { 0 <= index < @labels.size and item == @labels[index] }
  claim every deal in @dealt { deal.index < @labels.size }

  // Each of the round's copies is either dealt or left, so a completed round has dealt them all.
  claim every index, slot in @stock.slots {
    @dealt.count(deal => deal.index == index) + slot.left == slot.rule.copies
  }

  // Each cooldown counts from its item's latest draw that stands, and counts only draws that stand.
  claim @stock.clock == @history.size and history.explains_slots(@history, @stock.slots)
  claim history.ends_with_deals(@history, @dealt)

  // No item is left out with a shorter cooldown than it has now, and so forgotten too soon.
  claim every slot in @stock.slots {
    slot.next_rule.copies > 0 or slot.next_rule.cooldown >= slot.rule.cooldown
  }

pub data Draw<T: Owned> {
  item: T,
  round: Int,  // The first round is 1.
  ends_round: Bool,
  early_by: Size,  // How many draws of the item's cooldown were still to pass.
}

// Whether the item came back too soon, because every item left in the round was cooling down.
pub fn Draw.broke_cooldown(self) -> Bool { @early_by > 0 }

// An edit that `set` refuses. An item that isn't equal to itself, such as a NaN, could never be
// found again to be changed or removed.
pub type BadEdit = round_too_large | not_equal_to_itself

BadEdit is Shown {
  fn text(self) -> Text {
    match self {
      :round_too_large => "a round can't hold more than 2^56 copies"
      :not_equal_to_itself => "an item has to be equal to itself"
    }
  }
}

// Makes an empty bag, which takes all of its random numbers from `rng`.
pub fn Bag.new(take rng: Rng) -> Bag<T> {
  claim result.is_between_rounds() and every item: T { result.next_rule(item) is none }
  claim identical(result.rng, old rng)
  claim not result.is_planning() and not result.will_plan()

  Bag {
    labels: [],
    replacements: Map(),
    stock: Stock.new(),
    dealt: [],
    rng,
    history: proof_only([]),
  }
}

// Adds an item, or changes one that's already there. `cooldown` is the number of other draws that
// should pass before the item returns. The edit begins with the next round, and with no copies
// the item is left out of it, as by `remove`. If the bag has an item that's equal to this one, such
// as a question with the same id, this value is dealt in its place from that round on.
pub fn Bag.set(edit self, take item: T, copies: Size = 1, cooldown: Size = 0) fails BadEdit {
  spec others = old @stock.total_next() - ((old self).next_rule(old item)?.copies else 0)

  claim fails == (old item != old item or others + copies > 1 << 56)
  claim @has_same_round_as(old self) and @goes_on_from(old self, 0)
  claim identical(@rng, old @rng) and @will_plan() == (old self).will_plan()
  claim every other: T {
    other == old item or @next_rule(other) == (old self).next_rule(other)
  }

  claim if succeeds {
    @next_rule(old item) == if copies > 0 { some(Rule { copies, cooldown }) } else { none }
  } else {
    identical(self, old self)
  }

  if item != item { fail :not_equal_to_itself }
  other_copies = @stock.next_round_size() - (@next_rule(item)?.copies else 0)
  if copies > Size.largest() - other_copies { fail :round_too_large }

  index = @store(item)
  @stock.set_next_rule(index, Rule { copies, cooldown })
}

// Keeps this value for the next round, and returns its slot.
fn Bag.store(edit self, take item: T) -> Size {
  index = @index_of(item) else return @add_slot(item)
  @replacements[index] = item
  index
}

// Vacant slots are reused, so that a bag whose items come and go doesn't keep growing.
fn Bag.add_slot(edit self, take item: T) -> Size {
  proved require every label in @labels { label != item }

  if @stock.slots.find_where(slot => slot.is_vacant()) is some(index) {
    @labels[index] = item
    _ = @replacements.swap_remove(index)
    return index
  }

  @labels.push(item)
  @stock.add_slot()
  @labels.size - 1
}

// Leaves an item out from the next round on. Its copies in this round are still dealt. Returns
// false if it wasn't going to be in the next round anyway.
pub fn Bag.remove(edit self, item: T) -> ignorable Bool {
  claim @has_same_round_as(old self) and @goes_on_from(old self, 0)
  claim identical(@rng, old @rng) and @will_plan() == (old self).will_plan()
  claim every other: T {
    other == item or @next_rule(other) == (old self).next_rule(other)
  }

  claim @next_rule(item) is none and result == ((old self).next_rule(item) is not none)

  index = @index_of(item) else return false
  copies = @stock.slots[index].next_rule.copies
  @stock.set_next_rule(index, Rule { copies: 0, cooldown: 0 })
  copies > 0
}

// Turns planning on or off, from the next round on. A round that plans looks ahead to its end, so
// as to keep the cooldowns that it can. It's off in a new bag.
pub fn Bag.set_planning(edit self, is_on: Bool) {
  claim @has_same_round_as(old self) and @goes_on_from(old self, 0)
  claim identical(@rng, old @rng) and @will_plan() == is_on
  claim every item: T { @next_rule(item) == (old self).next_rule(item) }

  @stock.set_next_planning(is_on)
}

// Whether the latest round to begin plans ahead.
pub fn Bag.is_planning(self) -> Bool { @stock.planning.this_round }

// Whether the next round will plan ahead.
pub fn Bag.will_plan(self) -> Bool { @stock.planning.next_round }

// Whether the rest of the round can be dealt without breaking a cooldown. Between rounds it's about
// the next one, as the edits stand. Returns none if that round doesn't plan, or would be empty.
// It's never unknown with 12 draws or fewer left, or with 24 or fewer of at most four items.
pub fn Bag.forecast(self) -> Forecast? {
  claim result == @stock.true_forecast()
  claim (result is not none)
    == if @is_between_rounds() {
      @will_plan() and not @stock.will_run_dry()
    } else {
      @is_planning()
    }

  claim if result == :clear { has_clean_finish(@stock.piles()) }
  claim if result == :blocked { not has_clean_finish(@stock.piles()) }
  claim if result == :unknown { not is_small(@stock.piles()) }

  proof stock.forecast_is_true(@stock)
  @stock.forecast()
}

// The items that the next round will hold.
pub fn Bag.items(self) -> List<T> {
  claim every item: T { result.has(item) == (@next_rule(item) is not none) }

  var items = List<T>()
  for index, slot in @stock.slots {
    if slot.next_rule.copies > 0 { items.push(@next_label(index)) }
  }

  items
}

// Deals the next item, and first refills the bag if the round is over. Returns none only if the
// next round would be empty too.
pub fn Bag.draw(edit self) -> Draw<T>? {
  claim (result is none) == (old @stock.is_between_rounds() and old @stock.will_run_dry())
  claim @labels == old @labels
  claim if result is some(draw) {
    @has_drawn(old self, draw)
  } else {
    @stock == old @stock and identical(@rng, old @rng)
  }

  // Each copy that may be dealt is equally likely, if the random numbers are.
  claim if result is not none and @dealt.last() is some(deal) {
    odds.is_fair(old @stock, old @rng, deal.index, @rng)
  }

  claim result is none or (old @stock).can_count_a_draw()

  @make_draw(none) catch _ { never }
}

// Deals one copy of this item as the next draw, with no random number. The value dealt is the bag's
// own. It's granted just when `draw` could have dealt the item, so it keeps every cooldown, plan
// and stated wait that `draw` does. A refusal changes nothing, and doesn't begin a round.
pub fn Bag.request(edit self, item: T) -> Draw<T> fails Refusal {
  spec piles = (old self).outlook(item)
  spec named = (old self).slot_of(item)

  claim succeeds == is_choice(piles, named)
  claim if succeeds {
    result.item == item and @has_drawn(old self, result)
  } else {
    identical(self, old self)
  }

  claim identical(@rng, old @rng)
  claim if succeeds {
    every each: T {
      @copies_left(each) == (old self).upcoming_copies(each) - Int(each == item)
    }
  }

  // Each reason is true, and is the first that applies.
  claim (fails :not_in_round) == ((old self).upcoming_rule(item) is none)
  claim (fails :used_up)
    == ((old self).upcoming_rule(item) is not none and (old self).upcoming_copies(item) == 0)
  claim if fails :cooling(draws) {
    draws == piles[named].cooling and draws > 0 and not is_closest_to_ready(piles, named)
  }

  claim if fails :spoils_plan {
    is_closest_to_ready(piles, named) and (old @stock).true_forecast() == :clear
  }

  index = @index_of(item) else fail :not_in_round
  proof outlook.watching_changes_no_plan(@stock, index, index)
  proof stock.forecast_is_true(@stock)
  @make_draw(index) else never
}

// Deals from the slot that was requested, or at random if none was, and records the draw. Only a
// request can be refused, and only a random draw can find the bag empty. Dealing and recording are
// one function, since the bag's claims don't hold in between. Without `inline`, a draw is slower.
inline fn Bag.make_draw(edit self, requested: Size?) -> Draw<T>? fails Refusal {
  proved require if requested is some(index) { index < @labels.size }

  spec earlier = @upcoming_history()
  prove every index, slot in @stock.slots {
    history.is_latest(earlier, earlier.size, index, @stock.upcoming(slot).dealt_at)
  }

  round_before = @stock.round
  deal = if requested is some(index) { @stock.request(index) } else { try @stock.draw(edit @rng) }
  prove history.is_latest(earlier, earlier.size, deal.index, deal.dealt_before)
  if deal.round > round_before {
    @dealt.clear()
    replace_labels(edit @labels, replace(edit @replacements, Map()))
  }

  @dealt.push(deal)
  @history = proof_only(earlier + [some(deal.index)])
  @describe(deal)
}

fn replace_labels<T: Owned + Copy + Equal>(edit labels: List<T>, take replacements: Map<Int, T>) {
  proved require every index, item in replacements {
    0 <= index < labels.size and item == labels[index]
  }

  claim labels == old labels

  for index, item in take replacements { labels[index] = item }
}

// Returns the latest draw to the bag, and sets every cooldown back to what it was before that
// draw. The next draw is a fresh one, which may be the same item. Each call takes back one more
// draw, as far as the start of the latest round, and then returns none.
pub fn Bag.put_back(edit self) -> ignorable Draw<T>? {
  claim (result is none) == (old @dealt).is_empty()
  claim identical(@rng, old @rng) and @stock.planning == old @stock.planning
  claim every item: T {
    @rule(item) == (old self).rule(item)
      and @next_rule(item) == (old self).next_rule(item)
      and @copies_left(item)
        == (old self).copies_left(item) + Int(result is some(draw) and draw.item == item)
  }

  // The latest draw no longer stands, so by Bag's own claims, no cooldown counts it.
  claim if (old @dealt).last() is some(deal) {
    identical(result, some(@describe(deal)))
      and @dealt + [deal] == old @dealt
      and @history + [some(deal.index)] == old @history
      and identical(@labels, old @labels)
      and stock.is_undoing(old @stock, deal, @stock)
  } else {
    identical(self, old self)
  }

  deal = try @dealt.pop()
  @stock.take_back(deal)
  @history = proof_only(@history[..@history.size - 1])
  @describe(deal)
}

// Returns exactly what the next `count` calls of `draw` will, unless the bag is changed first, as
// by a request. It looks across refills, and is shorter than `count` only if the bag will run dry.
pub fn Bag.peek(self, count: Size = 1) -> List<Draw<T>> {
  claim same as Bag.draws_from_a_copy

  var ahead = copy @stock, rng = copy @rng, draws = List<Draw<T>>()
  for at in 0..count {
    invariant identical(draws, Bag.draws_from_a_copy<T>.after(at).draws)
    invariant @labels == Bag.draws_from_a_copy<T>.after(at).bag.labels
    invariant ahead == Bag.draws_from_a_copy<T>.after(at).bag.stock
    invariant identical(rng, Bag.draws_from_a_copy<T>.after(at).bag.rng)

    // The copy makes this draw too, so its counts have room for it.
    spec is_dry = ahead.is_between_rounds() and ahead.will_run_dry()
    prove is_dry or Bag.draws_from_a_copy<T>.reaches(at + 1)
    prove identical(ahead, Bag.draws_from_a_copy<T>.after(at).bag.stock)
    prove is_dry or Bag.draws_from_a_copy<T>.after(at + 1).bag.stock.clock == ahead.clock + 1
    prove is_dry or Bag.draws_from_a_copy<T>.after(at).bag.stock.clock < Int.max_value()
    prove is_dry or Bag.draws_from_a_copy<T>.after(at).bag.stock.can_count_a_draw()

    deal = ahead.draw(edit rng) else break
    draws.push(@describe(deal))
  }

  draws
}

// What `peek` is proved to return. `peek` itself avoids copying the items and the round's draws.
fn Bag.draws_from_a_copy(self, count: Size) -> List<Draw<T>> {
  var bag = copy self, draws = List<Draw<T>>()
  for _ in 0..count {
    draw = bag.draw() else break
    draws.push(draw)
  }

  draws
}

fn Bag.describe(self, deal: Deal) -> Draw<T> {
  proved require deal.index < @labels.size

  // The claims of `draw` and `put_back` call this too, so they wouldn't notice a slip here.
  claim result.item == @labels[deal.index] and result.round == deal.round
  claim result.ends_round == deal.ends_round and result.early_by == deal.early_by

  // A peek can describe a draw from a round that hasn't begun.
  Draw {
    item: if deal.round > @stock.round { @next_label(deal.index) } else { @labels[deal.index] },
    round: deal.round,
    ends_round: deal.ends_round,
    early_by: deal.early_by,
  }
}

// The most draws in a row that can go by without the item, from now until the next edit or
// put-back, whatever the random numbers and requests are. Returns none for an item that isn't in
// the next round, whose wait has no end.
//
// Cooldowns make this a search, whose time and memory are in proportion to `effort` at most. If
// that isn't enough, the answer is still never exceeded, but it isn't marked as exact. With the
// same effort, it's never longer than it would be with planning off.
pub fn Bag.longest_wait(self, item: T, effort: Size = default_effort) -> Wait? {
  // proved.stet shows that the waits that `can_wait` allows are just those of real draws.
  claim (result is none) == (@next_rule(item) is none)
  claim if result is some(wait) { not can_wait(@outlook(item), wait.draws + 1) }
  claim if result is some(wait) and wait.is_exact { can_wait(@outlook(item), wait.draws) }
  claim if result is some(wait) { @wait_limit(item) is some(limit) and wait.draws <= limit }

  waits.stated_wait(@stock, try @index_in_next_round(item), effort)
}

// A quick limit on `longest_wait`, with no search. It counts only copies, so cooldowns may keep
// every real wait shorter.
pub fn Bag.wait_limit(self, item: T) -> Int? { waits.limit(@stock, try @index_in_next_round(item)) }

// The number of draws that are left in this round. It's 0 between rounds.
pub fn Bag.draws_left(self) -> Int {
  claim result == @stock.total_left() and (result == 0) == @is_between_rounds()

  @stock.draws_left()
}

// The number of times that an item will still be dealt in this round.
pub fn Bag.copies_left(self, item: T) -> Size {
  index = @index_of(item) else return 0
  @stock.slots[index].left
}

// An item's rule in the latest round to begin, or none if it isn't part of that round.
pub fn Bag.rule(self, item: T) -> Rule? {
  rule = @stock.slots[try @index_of(item)].rule
  if rule.copies > 0 { rule } else { none }
}

// An item's rule from the next round on, or none if it won't be part of that round.
pub fn Bag.next_rule(self, item: T) -> Rule? {
  @stock.slots[try @index_in_next_round(item)].next_rule
}

fn Bag.index_in_next_round(self, item: T) -> Size? {
  index = try @index_of(item)
  if @stock.slots[index].next_rule.copies > 0 { index } else { none }
}

fn Bag.next_label(self, index: Size) -> T {
  proved require index < @labels.size

  @replacements.get(index) else @labels[index]
}

fn Bag.index_of(self, item: T) -> Size? { @labels.find_where(each => each == item) }

// Whether this is the earlier bag after one more draw, be it an ordinary one or a request.
internal spec fn Bag.has_drawn(self, earlier: Bag<T>, draw: Draw<T>) -> Bool {
  begins_round = earlier.is_between_rounds()
  deal = @dealt.last() else return false
  @labels == earlier.labels
    and stock.is_draw(earlier.stock, deal, @stock)
    and identical(draw, @describe(deal))
    // The draw joins those that stand.
    and @history == earlier.upcoming_history() + [some(deal.index)]
    and @dealt == (if begins_round { [deal] } else { earlier.dealt + [deal] })
    and (begins_round or @goes_on_from(earlier, 1))
    // A cooldown is broken only if every item that's left is cooling down too.
    and (not draw.broke_cooldown() or every slot in @stock.slots {
      slot.left == 0 or slot.still_to_cool(earlier.stock.clock) > 0
    })
    // Edits take effect at a refill, and at no other time.
    and @will_plan() == earlier.will_plan()
    and @is_planning() == (if begins_round { earlier.will_plan() } else { earlier.is_planning() })
    and every item: T {
      @next_rule(item) == earlier.next_rule(item) and @rule(item) == earlier.upcoming_rule(item)
    }
}

// An item's rule in the round that the next draw belongs to.
spec fn Bag.upcoming_rule(self, item: T) -> Rule? {
  if @is_between_rounds() { @next_rule(item) } else { @rule(item) }
}

// An item's copies that are left in that round.
spec fn Bag.upcoming_copies(self, item: T) -> Int {
  if @is_between_rounds() { @next_rule(item)?.copies else 0 } else { @copies_left(item) }
}

// Whether the same copies are left under the same rules, and the same draws can be put back.
internal spec fn Bag.has_same_round_as(self, other: Bag<T>) -> Bool {
  @dealt == other.dealt
    and @history == other.history
    and @stock.clock == other.stock.clock
    and @stock.round == other.stock.round
    and @is_planning() == other.is_planning()
    and every item: T {
      @rule(item) == other.rule(item)
        and @copies_left(item) == other.copies_left(item)
        and @dealt_at(item) == other.dealt_at(item)
    }
}

// Whether this is the earlier bag's round, with all of its draws and then some more.
internal spec fn Bag.goes_on_from(self, earlier: Bag<T>, more: Int) -> Bool {
  @dealt.size == earlier.dealt.size + more
    and @history.size == earlier.history.size + more
    and earlier.dealt.is_prefix_of(@dealt)
    and earlier.history.is_prefix_of(@history)
    and @stock.round == earlier.stock.round
    and @is_planning() == earlier.is_planning()
    and @labels.size >= earlier.labels.size
    and (every index, slot in earlier.stock.slots {
      @stock.slots[index].rule == slot.rule
        and (identical(@labels[index], earlier.labels[index])
          or (slot.rule.copies == 0 and slot.dealt_at is none))
    })
    and every index in earlier.labels.size..@labels.size { @stock.slots[index].rule.copies == 0 }
}

// The draws that stand, as the next draw will find them, after the refill if one is due.
spec fn Bag.upcoming_history(self) -> [Size?] {
  if @is_between_rounds() { history.after_refill(@history, @stock.slots) } else { @history }
}

internal spec fn Bag.outlook(self, item: T) -> [Pile] { outlook_of(@stock, @slot_of(item)) }

// An item that the bag doesn't know has no slot, so the claims of `request` still cover it.
internal spec fn Bag.slot_of(self, item: T) -> Int {
  if @index_of(item) is some(index) { index } else { no_slot }
}

internal spec fn Bag.stock_now(self) -> Stock { @stock }

internal spec fn Bag.latest_deal(self) -> Deal? { @dealt.last() }

internal spec fn Bag.is_between_rounds(self) -> Bool { @stock.is_between_rounds() }

internal spec fn Bag.clock(self) -> Int { @stock.clock }

internal spec fn Bag.dealt_at(self, item: T) -> Int? {
  if @index_of(item) is some(index) { @stock.slots[index].dealt_at } else { none }
}

internal spec fn Bag.cooldown_in_force(self, item: T) -> Int {
  if @index_of(item) is some(index) { @stock.slots[index].rule.cooldown } else { 0 }
}
