# Notes

## Open questions about the spec
None.

## Rules that must always hold
1. Every completed round holds exactly the stated copies of each item.
2. An item comes back before its cooldown has passed only when every item left in the round is cooling down, and the draw says so. A refill doesn't reset a cooldown.
3. No item ever waits longer than the bag said that it could.
4. Peeking never changes what is dealt, and shows what will be, unless a request is granted first. Nor does asking for a forecast change it.
5. A draw that's put back leaves no trace in the round, in the cooldowns or in the forecast.
6. An edit never changes the round that's under way, and is in force from the next one. Turning planning on or off is an edit.
7. Once the forecast is clear, no later draw of that round breaks a cooldown, unless a draw made before that forecast is put back, or the bag is edited before the round begins.
8. The forecast never says blocked when there's a clean finish, which is an order for the round's remaining copies that breaks no cooldown. In a small round, it's clear just when there's one. A round is small if it has 12 draws or fewer left, or has 24 or fewer left and at most four different items with copies left.
9. A request that's granted deals one copy of the item that was named. It's a draw like any other, so all of these rules cover it.
10. A request that's refused leaves the bag exactly as it was. It doesn't even begin a round.
11. A request never overrules a cooldown or a plan. It's granted just when an ordinary draw could deal that item, for some random numbers.
12. With the usual effort, asking for a wait takes about as long as README.md says, at most. A larger effort takes longer only in proportion.
13. With the same effort, a bag never states a longer wait than it would with planning off in this round and the next.

## Other rules
- A round begins at its first draw. So an edit made after one round's last draw is in time for the next.
- Unless the forecast is clear, each ordinary draw is equally likely to be any copy that's left of an item that's ready. If none is ready, it's a copy of an item that's closest to ready.
- While the forecast is clear, the bag deals only a ready copy that leaves a clean finish. In a small round, each such copy is equally likely, and the forecast is never unknown.
- In a larger round, the bag vouches for a copy if always dealing the most urgent ready item would finish cleanly after it, or if it leaves a small round that has a clean finish. It makes the usual draw, and if it can't vouch for that, draws again among the most urgent. With more than 10,000 left, it doesn't look for a finish.
- A planning bag looks again before each draw, and no further than the round's end.
- A request uses no random number, and deals the bag's own value of the item.
- Between rounds, a request is for the next round's first draw, as the edits stand. If that round would be empty, it doesn't hold the item.
- A refusal gives the first reason that applies: the round doesn't hold the item, its copies are used up, it's cooling while another item is closer to ready, or the forecast would no longer be clear.
- A changed cooldown counts from the item's latest draw, even if that was in the round before.
- A removed item, or one set to 0 copies, is forgotten at the first refill at which its cooldown has run out. Leaving it out never shortens that cooldown: it keeps the longest of this round's, the next round's and any that's passed with the 0 copies. If it's added after that, it starts out ready, whatever its new cooldown is, and the draw doesn't say so.
- Draws are put back latest first, and only those of the latest round. Putting back a round's last draw reopens that round.
- Putting a draw back doesn't rewind the random numbers. The next draw is a fresh one, which may or may not be the same item.
- Putting back a round's first draw doesn't undo the refill. So an edit that's made next still waits for the round after.
- An item's wait is the most draws in a row that can go by without it, from now on, whatever the random numbers and requests are.
- The stated wait is exact where a bounded search finds it, and otherwise is a limit that's marked as not exact. So a wait that was only found with planning off isn't marked as exact, even if it can happen. With the usual effort, it's exact for up to four items with at most 12 draws a round and no cooldown above 12.
- A bag doesn't get faster again when it shrinks.
