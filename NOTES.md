# Notes

## Open questions about the spec
- **Which wait is meant?** We take it to be the most draws in a row that can go by without the item, from now on, whatever the random numbers are.
- **Must the stated wait be exact?** Cooldowns make that a scheduling search, which can take exponential time. We give the exact wait where a bounded search finds it, and otherwise a limit that's never exceeded and is marked as not exact. That can happen with as few as seven items, and the limit can be far off, such as 30 for 18.
- **Does putting a draw back rewind the random numbers?** We say no. The copy goes back in the bag and the next draw is a fresh one, which may or may not be the same item.
- **Should the bag plan ahead to avoid breaking a cooldown?** We say no. It looks only at the draw in hand, as the spec's rule does, so it can break a cooldown that a cleverer order would have kept. The README's example breaks one in about one draw of six.
- **Does putting back a round's first draw undo the refill?** We say no. So after a draw, a put-back and a `remove`, the removed item is still dealt for a whole round, though no draw of that round stands. Undoing it would mean keeping the previous round's rules.
- **How long is a removed item remembered?** We say until its cooldown has run out. If it's added later with a longer cooldown, it can come back sooner than that one allows, and the draw doesn't say so. Remembering every item would make a bag with turnover grow without end.
- **Should a bag get faster again when it shrinks?** We say no. One that went from 20,000 items to 100 takes 70 µs a draw, where a new one takes under 1 µs. Dropping the empty slots would mean renumbering the rest, which the proofs rely on.

## Rules that must always hold
1. Every completed round holds exactly the stated copies of each item.
2. An item comes back before its cooldown has passed only when every item left in the round is cooling down, and the draw says so. A refill doesn't reset a cooldown.
3. No item ever waits longer than the bag said that it could.
4. Peeking never changes what is dealt, and shows what will be.
5. A draw that's put back leaves no trace in the round or in the cooldowns.
6. An edit never changes the round that's under way, and is in force from the next one.

## Other rules
- A round begins at its first draw. So an edit made after one round's last draw is in time for the next.
- Each draw is equally likely to be any copy that's left of an item that's ready. If none is ready, it's a copy of an item that's closest to ready.
- A changed cooldown counts from the item's latest draw, even if that was in the round before.
- A removed item, or one set to 0 copies, is forgotten at the first refill at which its cooldown has run out. Leaving it out never shortens that cooldown: it keeps the longest of this round's, the next round's and any that's passed with the 0 copies. If it's added after that, it starts out ready, whatever its new cooldown is.
- Draws are put back latest first, and only those of the latest round. Putting back a round's last draw reopens that round.
