// Why neither an edit nor a draw that's put back changes the forecast for a round that has begun.

part of shufflebag

internal proof fn same_draws_same_forecast(earlier: Bag<Int>, now: Bag<Int>) {
  require now.goes_on_from(earlier, 0), not earlier.is_between_rounds()
  claim now.stock.true_forecast() == earlier.stock.true_forecast()
  claim not now.is_between_rounds()

  stock.same_moment_same_forecast(earlier.stock, now.stock)
}

proof fn same_draws_same_slots(earlier: Bag<Int>, now: Bag<Int>) {
  require now.goes_on_from(earlier, 0)
  claim now.stock.clock == earlier.stock.clock and now.dealt == earlier.dealt
  claim every at, slot in earlier.stock.slots {
    now.stock.slots[at].left == slot.left and now.stock.slots[at].dealt_at == slot.dealt_at
  }

  claim every at in earlier.stock.slots.size..now.stock.slots.size { now.stock.slots[at].left == 0 }
}

// `drawn` is the bag just after a draw from `before`, and `now` is about to put that draw back.
internal proof fn undoing_restores_the_forecast(
  before: Stock,
  drawn: Bag<Int>,
  now: Bag<Int>,
  undone: Stock,
) {
  require now.goes_on_from(drawn, 0)
  require drawn.dealt.last() is some(deal)
    and stock.is_draw(before, deal, drawn.stock)
    and stock.is_undoing(now.stock, deal, undone)
  claim undone.true_forecast() == before.true_forecast()

  same_draws_same_slots(drawn, now)
  stock.same_moment_same_forecast(before, undone)
}
