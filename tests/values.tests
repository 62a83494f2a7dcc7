// Two items can be equal without being the same: a type can have its own `equals`, Maps are equal
// in any order, and 0.0 equals -0.0. Ints can't show that, so the proofs don't cover it.

import random
import shufflebag { Bag }

type Question { id: Int, text: Text }

Question is Equal {
  fn equals(self, other: Question) -> Bool { @id == other.id }
}

test "a corrected question is dealt from the next round on, and keeps its cooldown" {
  var bag = Bag<Question>.new(random.new(1))
  bag.set(Question { id: 1, text: "2 + 2 = 5?" }, copies: 2, cooldown: 3)
  _ = bag.draw()
  bag.set(Question { id: 1, text: "2 + 2 = 4?" }, copies: 2, cooldown: 3)
  expect bag.draw()?.item.text == "2 + 2 = 5?"
  expect bag.draw() is some(draw) and draw.item.text == "2 + 2 = 4?" and draw.early_by == 3
}

test "a question that's long gone doesn't come back in place of a new one" {
  var bag = Bag<Question>.new(random.new(1))
  bag.set(Question { id: 1, text: "withdrawn" })
  bag.set(Question { id: 2, text: "kept" })
  _ = bag.draw()
  bag.remove(Question { id: 1, text: "withdrawn" })
  for _ in 0..50 { _ = bag.draw() }
  bag.set(Question { id: 1, text: "new" })
  expect bag.peek(2).map(draw => draw.item.text).sorted() == ["kept", "new"]
}
