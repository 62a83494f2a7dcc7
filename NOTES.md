# Notes

## Open questions about the spec
None.

## Rules that must always hold
1. Every completed round holds exactly the stated copies of each item.
2. An item comes back before its cooldown has passed only when every item left in the round is cooling down, and the draw says so. A refill doesn't reset a cooldown.
3. No item ever waits longer than the bag said that it could. With the same effort, a bag never states a longer wait than it would with planning off in this round and the next.
4. A peek, a forecast or a refused request leaves the bag exactly as it was, and doesn't even begin a round. A peek shows what will be dealt, unless the bag is changed first.
5. A draw that's put back leaves no trace in the round, in the cooldowns or in the forecast.
6. An edit never changes the round that's under way, and is in force from the next one. Turning planning on or off is an edit.
7. Once the forecast is clear, no later draw of that round breaks a cooldown, unless a draw made before that forecast is put back, or the bag is edited before the round begins.
8. The forecast never says blocked when there's a clean finish. In a small round, it's clear just when there's one. README.md defines both terms.
9. A request is granted just when an ordinary draw could deal that item, for some random numbers, so it never overrules a cooldown or a plan. It deals one copy of that item, and all of these rules cover it as a draw.
10. With the usual effort, asking for a wait takes about as long as README.md says, at most. A larger effort takes longer only in proportion.

## Other rules
- A changed cooldown counts from the item's latest draw, even if that was in the round before.
- Setting an item to 0 copies removes it. Leaving an item out never shortens its cooldown: it keeps the longest of this round's, the next round's and any that's passed with the 0 copies.
- A forgotten item that's added again is never reported as early for a draw from before it was forgotten.
- Putting back a round's last draw reopens that round, even after a draw that found nothing to refill with.
- Between rounds, if the next round would be empty, a request is refused as not in the round.
- Items that have no copies left in this round or the next make no difference to a stated wait.
