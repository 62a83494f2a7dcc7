#!/bin/sh
# Adds the package to a new program, and releases and runs that. A `must` line in the package, or a
# `proved require` on a `pub` function, would have this release prove the package again for the
# program's own type of item, which can fail even though `stet prove` passes here.
. test/setup.sh

cat > src/main.stet <<'EOF'
import random
import games/shufflebag { Bag, Refusal }

data Sound { file: Text, pitch: F64 }

fn main() {
  step = Sound { file: "step.wav", pitch: 1.5 }
  var sounds = Bag<Sound>.new(random.new(1))
  sounds.set_planning(true)
  sounds.set(step, cooldown: 1)
  sounds.set(Sound { ..step, pitch: 2.0 }, cooldown: 1)
  _ = sounds.draw()
  sounds.put_back()
  wait = sounds.longest_wait(step) else return
  is_clear = sounds.forecast() == :clear
  Console.print("{sounds.peek(3).size} {wait.draws} {wait.is_exact} {is_clear}")
  for _ in 0..2 {
    draw = sounds.request(step) catch refusal {
      Console.print("{refusal == Refusal.used_up}: {refusal}")
      continue
    }

    Console.print("{draw.item.pitch}")
  }
}
EOF

stet release
out/main > seen
diff - seen <<'EOF'
3 1 true true
1.5
true: that item's copies are used up for this round
EOF
