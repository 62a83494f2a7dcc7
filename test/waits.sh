#!/bin/sh
# Times `longest_wait` in an optimized build. README.md gives it about half a second, and this
# allows two, for a slow machine.
. test/setup.sh

cat > src/main.stet <<'EOF'
import random { Rng }
import games/shufflebag { Bag, default_effort }

// Each item's copies and cooldown. The items are numbered from 0.
type Rules = List<(Int, Int)>

fn set_all(edit bag: Bag<Int>, rules: Rules) {
  for item, (copies, cooldown) in rules { bag.set(item, copies, cooldown) }
}

// A busy machine can hold up any one call, so this gives it three tries.
fn is_in_time(bag: Bag<Int>, effort: Size) -> Bool {
  for _ in 0..3 {
    start = Clock.monotonic()
    _ = bag.longest_wait(0, effort) else panic("the item is in the next round")
    if Clock.monotonic() - start < 2s * effort / default_effort { return true }
  }

  false
}

// A bag that plans, with two more items that can't be dealt until late in its next round.
fn with_latecomers(cooldown: Size, rules: Rules) -> Bag<Int> {
  var bag = Bag<Int>.new(random.new(1))
  bag.set_planning(true)
  bag.set(-1, 1, cooldown + 1)
  bag.set(-2, 1, cooldown)
  _ = (bag.request(-1), bag.request(-2))
  set_all(edit bag, rules)
  bag
}

fn report(name: Str, bag: Bag<Int>, most: Int) {
  pace = if is_in_time(bag, default_effort) { "in time" } else { "too slow" }
  is_short = bag.longest_wait(0) is some(wait) and wait.draws <= most
  Console.print("{name}: {if is_short { "at most" } else { "over" }} {most}, {pace}")
}

fn drawn_rules(edit rng: Rng, items: Size, copies: Size, cooldown: Size) -> Rules {
  List.filled_by(items, _ => (1 + rng.below(copies), rng.below(cooldown + 1)))
}

// Draws bags of this many items, with up to these copies and cooldowns. Each has to answer in
// proportion to an effort, which is smaller than the usual one so that more bags can be tried.
fn report_drawn(name: Str, items: Size, copies: Size, cooldown: Size) {
  var rng = random.new(1)
  for _ in 0..40 {
    rules = drawn_rules(edit rng, items, copies, cooldown)
    late = rules.sum(rule => rule.0) + rng.below(2)
    var bag = with_latecomers(if rng.below(2) == 0 { late } else { 0 }, rules)
    for _ in 0..rng.below(3) { _ = bag.draw() }
    if rng.below(3) == 0 { set_all(edit bag, drawn_rules(edit rng, items, copies, cooldown)) }
    bag.set_planning(rng.below(4) > 0)
    if not is_in_time(bag, default_effort / (5 + rng.below(15))) {
      Console.print("{name}: too slow with {rules.first_items(12)}")
      return
    }
  }

  Console.print("{name}: in time")
}

fn main() {
  rules: Rules = [(2, 2), (4, 1), (3, 3), (3, 2), (3, 0), (3, 0)]
  var edited = with_latecomers(19, rules)
  _ = edited.request(0)
  set_all(edit edited, rules.map(rule => (rule.0, 8)))
  report("edited", edited, 36)
  report("unedited", with_latecomers(20, [(3, 3), (4, 1), (3, 3), (3, 2), (3, 0), (3, 4)]), 33)
  report_drawn("four items", 4, 10, 4)
  report_drawn("tight", 7, 4, 5)
  report_drawn("a dozen", 12, 3, 10)
  report_drawn("many copies", 3, 1000, 2)
  report_drawn("dozens", 40, 80, 20)
  report_drawn("wide", 300, 2, 200)
  report_drawn("huge", 3, 1 << 50, 2)
}
EOF

stet build
tmp/main > seen
diff - seen <<'EOF'
edited: at most 36, in time
unedited: at most 33, in time
four items: in time
tight: in time
a dozen: in time
many copies: in time
dozens: in time
wide: in time
huge: in time
EOF
