// Shows that a wait can happen, by building up a run of allowed draws one at a time.

import ../odds
import ../outlook { Path, Pile, can_wait, dealt, follow, is_choice, outlook_of, refilled_if_over }
import ../stock { Stock }
import ./alike { are_alike, twin }

// Whether some allowed draws lead from `start` to piles like these, with at least this wait so far.
pub spec fn reaches(start: [Pile], piles: [Pile], waited: Int) -> Bool {
  opaque
  any path: Path { is_way(start, path, piles, waited) }
}

spec fn is_way(start: [Pile], path: Path, piles: [Pile], waited: Int) -> Bool {
  follow(start, path.choices) is some(future)
    and are_alike(piles, future.piles)
    and future.waited >= max(waited, 0)
}

pub proof fn reaches_the_start(start: [Pile], piles: [Pile]) {
  require are_alike(start, piles)
  claim reaches(start, piles, 0)
}

pub proof fn reaches_the_next(
  start: [Pile],
  piles: [Pile],
  waited: Int,
  choice: Int,
  next: [Pile],
) {
  require reaches(start, piles, waited),
    is_choice(piles, choice),
    are_alike(refilled_if_over(dealt(piles, choice)), next)

  spec longer = if piles[choice].is_watched { 0 } else { waited + 1 }
  claim reaches(start, next, longer)

  prove every path: Path {
    if is_way(start, path, piles, waited) { reaches(start, next, longer) }
  } by {
    if follow(start, path.choices) is some(future) {
      spec same = twin(future.piles, piles[choice])
      spec further = Path { choices: path.choices + [same] }
      alike.has_a_twin(piles, future.piles, choice)
      alike.alike_after_a_draw(piles, future.piles, choice, same)
      alike.alike_in_turn(
        next,
        refilled_if_over(dealt(piles, choice)),
        refilled_if_over(dealt(future.piles, same)),
      )
      prove follow(start, further.choices) == some(future.then(same))
    }
  }
}

pub proof fn reached_wait_can_happen(start: [Pile], piles: [Pile], waited: Int) {
  require reaches(start, piles, waited)
  claim can_wait(start, waited) and reaches(start, piles, 0)
}

// The same step, for a stock that deals one of its `choices`.
pub proof fn deal_reaches(
  start: [Pile],
  before: Stock,
  choice: Int,
  after: Stock,
  watched: Int,
  waited: Int,
) {
  require reaches(start, outlook_of(before, watched), waited), stock.is_deal(before, choice, after)
  require odds.may_deal(before.slots, before.clock, before.slots[choice]), before.lets_deal(choice)
  claim reaches(start, outlook_of(after, watched), if choice == watched { 0 } else { waited + 1 })

  outlook.choice_is_allowed(before, choice, watched)
  outlook.deal_is_a_step(before, choice, after, watched)
  reaches_the_next(start, outlook_of(before, watched), waited, choice, outlook_of(after, watched))
}
