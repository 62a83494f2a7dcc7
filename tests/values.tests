// Two items can be equal without being the same: a type can have its own `equals`, Maps are equal
// in any order, and 0.0 equals -0.0. Ints can't show that, so the proofs don't cover it.

import random
import shufflebag { Bag }

type Question { id: Int, text: Text }

Question is Equal {
  fn equals(self, other: Question) -> Bool { @id == other.id }
}

test "a corrected question is dealt from the next round on, and keeps its cooldown" {
  var bag = Bag<Question>.new(random.new(1))
  bag.set(Question { id: 1, text: "2 + 2 = 5?" }, copies: 2, cooldown: 3)
  _ = bag.draw()
  bag.set(Question { id: 1, text: "2 + 2 = 4?" }, copies: 2, cooldown: 3)
  expect bag.draw()?.item.text == "2 + 2 = 5?"
  expect bag.draw() is some(draw) and draw.item.text == "2 + 2 = 4?" and draw.early_by == 3
}

test "a question that's long gone doesn't come back in place of a new one" {
  var bag = Bag<Question>.new(random.new(1))
  bag.set(Question { id: 1, text: "withdrawn" })
  bag.set(Question { id: 2, text: "kept" })
  _ = bag.draw()
  bag.remove(Question { id: 1, text: "withdrawn" })
  for _ in 0..50 { _ = bag.draw() }
  bag.set(Question { id: 1, text: "new" })
  expect bag.peek(2).map(draw => draw.item.text).sorted() == ["kept", "new"]
}

test "a request deals the bag's own value for that round" (seed: Int) {
  var bag = Bag<Question>.new(random.new(seed))
  unworded = Question { id: 7, text: "" }
  bag.set(Question { id: 7, text: "old" }, copies: 2)
  expect bag.request(unworded).item.text == "old"

  bag.set(Question { id: 7, text: "new" }, copies: 2)
  last = bag.request(unworded)
  expect last.item.text == "old" and last.round == 1 and last.ends_round
  first = bag.request(unworded)
  expect first.item.text == "new" and first.round == 2
}

type Id = Int where 0 <= it < 3
type Copies = Int where 0 <= it <= 2
type Cooldown = Int where 0 <= it <= 4
type Count = Int where 1 <= it <= 5
type Step = set(Id, Copies, Cooldown) | remove(Id) | draw(Count) | request(Id) | put_back(Count)

test "every call shows a value as it was set for that round" (seed: Int, steps: List<Step>) {
  var bag = Bag<Question>.new(random.new(seed)), round = 0

  // Each id's text in the latest round, and in the next.
  var texts = Map<Int, Text>(), next_texts = Map<Int, Text>()
  for at, step in steps {
    match step {
      :set(id, copies, cooldown) => {
        bag.set(Question { id, text: "from step {at}" }, copies, cooldown)
        next_texts[id] = "from step {at}"
      }
      :remove(id) => bag.remove(Question { id, text: "only to find it by" })
      :draw(count) => for peeked in bag.peek(count) {
        draw = bag.draw() else panic("a peek comes true")
        if draw.round > round { texts = next_texts }
        round = draw.round
        expect draw.item.text == texts[draw.item.id] and peeked.item.text == draw.item.text
      }
      :request(id) => {
        draw = bag.request(Question { id, text: "only to find it by" }) catch _ { continue }
        if draw.round > round { texts = next_texts }
        round = draw.round
        expect draw.item.id == id and draw.item.text == texts[id]
      }
      :put_back(count) => for _ in 0..count {
        if bag.put_back() is some(draw) { expect draw.item.text == texts[draw.item.id] }
      }
    }

    for item in bag.items() { expect item.text == next_texts[item.id] }
  }
}
