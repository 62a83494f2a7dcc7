#!/bin/sh
# Times planning in an optimized build. Each of these bags has ten seconds for its work.
. test/setup.sh

cat > src/main.stet <<'EOF'
import random
import games/shufflebag { Bag }

// Each group of items has their number, copies and cooldown.
fn report(name: Str, groups: [(Int, Int, Int)], draws: Size) {
  start = Clock.monotonic()
  var bag = Bag<(Int, Int)>.new(random.new(1))
  bag.set_planning(true)
  for group, (count, copies, cooldown) in groups {
    for member in 0..count { bag.set((group, member), copies, cooldown) }
  }

  forecast = bag.forecast() else return
  _ = bag.longest_wait((0, 0))
  var broken = 0
  for _ in 0..draws {
    if bag.draw() is some(draw) and draw.broke_cooldown() { broken += 1 }
  }

  pace = if Clock.monotonic() - start < 10s { "in time" } else { "too slow" }
  Console.print("{name}: {forecast}, {broken} broken, {pace}")
}

fn main() {
  report("tips", [(3, 3, 4), (4, 2, 5), (5, 1, 8)], 100 * 22)
  report("sounds", [(1, 50, 1), (1, 30, 1), (1, 20, 1)], 100 * 100)
  report("questions", [(5, 4, 5), (10, 2, 8), (25, 1, 15)], 100 * 65)
  report("playlist", [(10, 6, 20), (40, 3, 40), (150, 1, 100)], 100 * 330)
  report("longest planned", [(1, 5000, 1), (1, 3000, 1), (1, 2000, 1)], 10_000)
  report("widest planned", [(5000, 2, 3000)], 20)
  report("huge", [(3, 1 << 54, 1)], 1000)
}
EOF

stet build
tmp/main > seen
diff - seen <<'EOF'
tips: clear, 0 broken, in time
sounds: clear, 0 broken, in time
questions: clear, 0 broken, in time
playlist: clear, 0 broken, in time
longest planned: clear, 0 broken, in time
widest planned: clear, 0 broken, in time
huge: unknown, 0 broken, in time
EOF
