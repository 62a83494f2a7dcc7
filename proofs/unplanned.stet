// Planning only takes choices away, so any wait that can happen with it can happen without it.

import ../outlook {
  Future, Path, Pile, can_wait, dealt, follow, is_choice, outlook_of, piles_of, refilled_if_over,
}
import ../stock { Planning, Stock }

spec fn unplanned(piles: [Pile]) -> [Pile] {
  piles.map(pile => Pile { ..pile, planning: Planning {} })
}

proof fn refill_is_the_same(piles: [Pile]) {
  claim refilled_if_over(unplanned(piles)) == unplanned(refilled_if_over(piles))
}

proof fn allows_every_choice(piles: [Pile], choice: Int) {
  require is_choice(piles, choice)
  claim is_choice(unplanned(piles), choice)
  claim refilled_if_over(dealt(unplanned(piles), choice))
    == unplanned(refilled_if_over(dealt(piles, choice)))

  prove dealt(unplanned(piles), choice) == unplanned(dealt(piles, choice))
}

proof fn allows_every_path(piles: [Pile], choices: [Int]) {
  claim if follow(piles, choices) is some(future) {
    follow(unplanned(piles), choices) == some(Future { ..future, piles: unplanned(future.piles) })
  }

  if choices.last() is some(choice) {
    allows_every_path(piles, choices[..choices.size - 1])
    if follow(piles, choices[..choices.size - 1]) is some(before)
        and is_choice(before.piles, choice) {
      allows_every_choice(before.piles, choice)
    }
  }
}

proof fn allows_the_wait(piles: [Pile], draws: Int, fewer: Int) {
  require can_wait(piles, draws), fewer <= draws
  claim can_wait(unplanned(piles), fewer)

  prove every path: Path {
    if follow(piles, path.choices) is some(future) and future.waited >= fewer {
      can_wait(unplanned(piles), fewer)
    }
  } by {
    allows_every_path(piles, path.choices)
  }
}

pub proof fn allows_every_wait(stock: Stock, index: Int, draws: Int) {
  claim every fewer: Int {
    if fewer <= draws and can_wait(outlook_of(stock, index), draws) {
      can_wait(outlook_of(stock.without_planning(), index), fewer)
    }
  }

  spec before_refill = piles_of(stock.slots, stock.clock, stock.planning, index)
  prove piles_of(stock.slots, stock.clock, Planning {}, index) == unplanned(before_refill)
  refill_is_the_same(before_refill)
  prove every fewer: Int {
    if fewer <= draws and can_wait(outlook_of(stock, index), draws) {
      can_wait(unplanned(outlook_of(stock, index)), fewer)
    }
  } by {
    allows_the_wait(outlook_of(stock, index), draws, fewer)
  }
}
