import shufflebag { Bag, Draw, Rule, Wait }
import ./helpers { bag_of, deal_one, planning_bag_of, tally_next_draw }
import ./model { Entry, Model, planning_model_of }

const items: List<Char> = ['a', 'b', 'c', 'd']

type Pick = Int where 0 <= it < 4
type Copies = Int where 0 <= it <= 3
type Cooldown = Int where 0 <= it <= 6
type Count = Int where 1 <= it <= 7

type Step =
  | set(Pick, Copies, Cooldown)
  | remove(Pick)
  | draw(Count)
  | request(Pick)
  | put_back(Count)
  | plan(Bool)

fn draw_from_both(edit bag: Bag<Char>, edit model: Model) -> Draw<Char>? {
  model.refill_if_empty()
  drawn = bag.draw()
  expect (drawn is none) == model.left.is_empty()

  draw = try drawn
  follow_draw(edit model, draw)
  draw
}

fn request_from_both(edit bag: Bag<Char>, edit model: Model, item: Char) {
  peeked = bag.peek(8)
  draw = bag.request(item) catch refusal {
    expect model.refusal(item) == refusal and bag.peek(8) == peeked
    return
  }

  expect draw.item == item
  model.refill_if_empty()
  follow_draw(edit model, draw)
}

fn follow_draw(edit model: Model, draw: Draw<Char>) {
  expect model.may_deal(draw.item)
  expect draw.early_by == model.early_by(draw.item)
  model.deal(draw.item)
  expect draw.round == model.round and draw.ends_round == model.left.is_empty()
}

fn expect_same_state(bag: Bag<Char>, model: Model) {
  expect bag.draws_left() == model.left.size
  expect bag.is_planning() == model.plans and bag.will_plan() == model.will_plan
  expect bag.forecast() == model.forecast()
  for item in items {
    expect bag.copies_left(item) == model.left.count(each => each == item)
    expect bag.rule(item) == as_rule(model.entries.get(item))
    expect bag.next_rule(item) == as_rule(model.next_entries.get(item))
  }

  expect bag.items().sorted() == items.filter(item => bag.next_rule(item) is not none)
}

fn as_rule(entry: Entry?) -> Rule? {
  Entry { copies, cooldown } = try entry
  if copies == 0 { none } else { Rule { copies, cooldown } }
}

fn step_both(edit bag: Bag<Char>, edit model: Model, step: Step) {
  match step {
    :set(pick, copies, cooldown) => {
      bag.set(items[pick], copies, cooldown)
      model.set(items[pick], copies, cooldown)
    }
    :remove(pick) => {
      expect bag.remove(items[pick]) == (as_rule(model.next_entries.get(items[pick])) is not none)
      model.remove(items[pick])
    }
    :draw(count) => {
      peeked = bag.peek(count)
      for at in 0..count {
        expect draw_from_both(edit bag, edit model) == peeked.get(at)
      }
    }
    :request(pick) => request_from_both(edit bag, edit model, items[pick])
    :put_back(count) => for _ in 0..count { expect bag.put_back()?.item == model.put_back() }
    :plan(is_on) => {
      bag.set_planning(is_on)
      model.will_plan = is_on
    }
  }
}

test "a bag agrees with the plain model" (seed: Int, steps: List<Step>) {
  var bag = bag_of<Char>(seed, []), model = Model {}
  for step in steps {
    step_both(edit bag, edit model, step)
    expect_same_state(bag, model)
  }
}

test "the next draw has the model's odds, after any steps" (seed: Int, steps: List<Step>) {
  set_time_limit(120s)
  var bag = bag_of<Char>(seed, []), model = Model {}
  for step in steps { step_both(edit bag, edit model, step) }
  model.refill_if_empty()
  allowed = model.left.filter(item => model.may_deal(item))
  if allowed.is_empty() { return }

  seen = tally_next_draw(edit bag, 2000)

  // 150 is over six standard deviations, so fair odds miss it less than once in 10^10.
  for item in items {
    share = 2000 * allowed.count(each => each == item) / allowed.size
    expect seen.has(item) == allowed.has(item)
    expect ((seen.get(item) else 0) - share).abs() <= 150
  }
}

fn expect_true_wait(bag: Bag<Char>, model: Model, item: Char) {
  if bag.next_rule(item) is none {
    expect bag.wait_limit(item) is none and bag.longest_wait(item) is none
    return
  }

  longest = model.longest_wait(item)
  expect bag.wait_limit(item) is some(limit) and limit >= longest
  expect bag.longest_wait(item) == Wait { draws: longest, is_exact: true }
  for effort in [0, 20, 200] {
    wait = bag.longest_wait(item, effort) else panic("the item is in the next round")
    expect if wait.is_exact { wait.draws == longest } else { longest <= wait.draws }
    expect bag.wait_limit(item) is some(limit) and wait.draws <= limit
  }
}

test "the stated wait holds in every future, after any steps" (seed: Int, steps: List<Step>) {
  set_time_limit(120s)
  var bag = bag_of<Char>(seed, []), model = Model {}
  for step in steps { step_both(edit bag, edit model, step) }
  expect_true_wait(bag, model, 'a')
}

test "the stated wait is exact for every small bag" {
  set_time_limit(120s)
  var bag = bag_of<Char>(1, []), model = Model {}
  step_both(edit bag, edit model, :set(0, each(1..=3), each(0..=3)))
  step_both(edit bag, edit model, :set(1, each(0..=3), each(0, 1, 3)))
  step_both(edit bag, edit model, :set(2, each(0..=2), each(0, 2)))
  step_both(edit bag, edit model, :plan(each(false, true)))
  expect_true_wait(bag, model, 'a')
}

// Deals one draw under the first rules, sets the second, and checks the first item's wait.
fn expect_true_wait_across_edit(rules: [(Copies, Cooldown)], next_rules: [(Copies, Cooldown)]) {
  var bag = bag_of<Char>(1, []), model = Model {}
  for pick, (copies, cooldown) in rules {
    step_both(edit bag, edit model, :set(pick, copies, cooldown))
  }

  step_both(edit bag, edit model, :draw(1))
  for pick, (copies, cooldown) in next_rules {
    step_both(edit bag, edit model, :set(pick, copies, cooldown))
  }

  expect_true_wait(bag, model, 'a')
}

test "the stated wait allows for several items that cool while this one is dealt early" {
  expect_true_wait_across_edit([(3, 2), (3, 6), (3, 6)], [(1, 0), (0, 0), (0, 0), (3, 0)])
}

test "the stated wait allows for a long run before an item's first copy" {
  expect_true_wait_across_edit([(3, 2), (3, 0), (3, 0)], [(1, 0), (0, 0), (0, 0)])
}

type FourRules = [(Copies, Cooldown); 4]

test "the stated wait holds when every item is edited" (rules: FourRules, next_rules: FourRules) {
  set_time_limit(120s)
  expect_true_wait_across_edit(rules, next_rules)
}

test "the stated wait is exact whichever rounds plan" (
  seed: Int,
  rules: FourRules,
  next_rules: FourRules,
  plans: Bool,
  count: Count,
) {
  set_time_limit(120s)
  var bag = bag_of<Char>(seed, []), model = Model {}
  steps = sets_of(rules) + [:plan(plans), :draw(count)] + sets_of(next_rules)
  for step in steps { step_both(edit bag, edit model, step) }

  // The other tests have the bag in which neither round plans.
  step_both(edit bag, edit model, :plan(if plans { each(false, true) } else { true }))
  expect_true_wait(bag, model, 'a')
}

test "a full bag that plans agrees with the plain model" (
  seed: Int,
  rules: FourRules,
  steps: List<Step>,
) {
  set_time_limit(120s)
  var bag = bag_of<Char>(seed, []), model = Model {}
  for step in sets_of(rules) + [:plan(true)] + steps {
    step_both(edit bag, edit model, step)
    expect_same_state(bag, model)
  }
}

test "each request is answered as the model says, all through three rounds" (
  seed: Int,
  rules: FourRules,
  plans: Bool,
) {
  set_time_limit(120s)
  var bag = bag_of<Char>(seed, []), model = Model {}
  for step in sets_of(rules) + [:plan(plans)] { step_both(edit bag, edit model, step) }
  for _ in 0..3 * rules.sum(rule => rule.0) {
    for item in items {
      var asked = copy bag, asked_model = copy model
      request_from_both(edit asked, edit asked_model, item)
      expect_same_state(asked, asked_model)
    }

    step_both(edit bag, edit model, :draw(1))
  }
}

type Plenty = Int where 3 <= it <= 7
type Slack = Int where 0 <= it <= 2

// Each cooldown is near the longest that lets the item's copies fit. A round with a fifth item, or
// over 24 draws, only becomes small along the way.
test "a tight round agrees with the plain model whenever it's small" (
  seed: Int,
  rules: [(Plenty, Slack); 4],
  has_fifth: Bool,
) {
  set_time_limit(120s)
  size = rules.sum(rule => rule.0) + Int(has_fifth)
  var entries: List<(Char, Int, Int)> = [('e', Int(has_fifth), 0)]
  for pick, (copies, slack) in rules {
    entries.push((items[pick], copies, max((size - 1) / (copies - 1) - 1 - slack, 0)))
  }

  var bag = planning_bag_of(seed, entries), model = planning_model_of(entries)
  for _ in 0..2 * size {
    model.refill_if_empty()
    if not model.is_small() {
      model.deal(deal_one(edit bag).item)
      continue
    }

    expect bag.forecast() == model.forecast()
    for item in items {
      var asked = copy bag, asked_model = copy model
      request_from_both(edit asked, edit asked_model, item)
    }

    _ = draw_from_both(edit bag, edit model)
  }
}

fn sets_of(rules: FourRules) -> List<Step> {
  List.filled_by(4, pick => Step.set(pick, rules[pick].0, rules[pick].1))
}
