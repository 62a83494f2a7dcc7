// What a bag holds, and how it deals. Items are known here only by the index of their slot.

import random { Rng }

// How many times an item is dealt in each round.
pub data Rule { copies: Size }

// `rule` is in force for this round, and `next_rule` replaces it at the refill.
pub data Slot { rule: Rule, next_rule: Rule, left: Size }

// `round` is 0 until the first draw. A refill waits for the draw that needs it, so that an edit
// made after a round's last draw is still in time for the next round.
pub data Stock { slots: List<Slot> = [], round: Int = 0 }

pub fn Slot.unused() -> Slot {
  Slot { rule: Rule { copies: 0 }, next_rule: Rule { copies: 0 }, left: 0 }
}

pub fn Stock.draws_left(self) -> Int { @slots.sum(slot => slot.left) }

pub fn Stock.next_round_size(self) -> Int { @slots.sum(slot => slot.next_rule.copies) }

// Deals one copy, after a refill if the round is over, and returns the index of its slot. Returns
// none if there's nothing to refill with.
pub fn Stock.draw(edit self, edit rng: Rng) -> Size? {
  if @draws_left() == 0 {
    if @next_round_size() == 0 { return none }
    @refill()
  }

  index = @pick(edit rng)
  @slots[index].left -= 1
  index
}

fn Stock.refill(edit self) {
  for edit slot in @slots {
    slot.rule = slot.next_rule
    slot.left = slot.rule.copies
  }

  @round += 1
}

// Picks one of the copies that are left, each equally likely.
fn Stock.pick(self, edit rng: Rng) -> Size {
  var ticket = rng.below(@draws_left())
  for index, slot in @slots {
    if ticket < slot.left { return index }
    ticket -= slot.left
  }

  panic("a ticket is below the total of the copies")
}
