// A program that uses the package. It rotates a game's loading tips.

import random
import shufflebag { Bag, Draw }

fn show(draw: Draw<Text>) {
  remark = if draw.broke_cooldown() {
    " ({draw.early_by.with_noun("draw", "draws")} early)"
  } else {
    ""
  }

  Console.print("Round {draw.round}: {draw.item}{remark}")
}

fn show_now(edit tips: Bag<Text>, tip: Text) {
  draw = tips.request(tip) catch refusal {
    Console.print("Refused \"{tip}\": {refusal}")
    return
  }

  show(draw)
}

fn finish_round(edit tips: Bag<Text>) {
  while tips.draw() is some(draw) {
    show(draw)
    if draw.ends_round { return }
  }
}

fn main() {
  // For a new order on each run, take the seed from `Random.bytes(8).load_le64(0)`.
  var tips = Bag<Text>.new(random.new(7))
  tips.set("Save often", copies: 3, cooldown: 1)
  tips.set("Check the map", copies: 2, cooldown: 2)
  tips.set("Pet the dog", copies: 1, cooldown: 3)

  for tip in tips.items() {
    wait = tips.longest_wait(tip) else continue
    Console.print("\"{tip}\" is never away for more than {wait.draws} draws.")
  }

  Console.print("Coming up: {tips.peek(3).map(draw => draw.item).join(", ")}")
  if tips.draw() is some(draw) { show(draw) }

  // The player has found the dog. These edits wait for round 2.
  tips.remove("Pet the dog")
  tips.set("Feed the dog", copies: 2, cooldown: 2)
  finish_round(edit tips)

  // This level loaded too fast for anyone to read its tip.
  _ = tips.draw()
  if tips.put_back() is some(draw) { Console.print("Put back: {draw.item}") }

  // The player is with the dog. Only one of these requests can be granted.
  show_now(edit tips, "Pet the dog")
  show_now(edit tips, "Feed the dog")
  show_now(edit tips, "Feed the dog")
  finish_round(edit tips)
}
