# Reviews

## 2027-01-06, at 526d7a0: no bug found

"a 3/1" is an item a with 3 copies and a cooldown of 1.

### What was tried
All of it went through a separate program that adds the package.
- 28,000 random runs of 150 calls, against a new model in Python that tries every order. They mixed edits, requests, put-backs, peeks, forecasts and waits, with planning on and off, on items that are equal by id alone. Every value dealt, `early_by`, refusal and forecast agreed, and no stated wait was passed.
- README.md's three examples, its wait of 7, and its counts of orders and repeats. Bags of Text, optionals, variants, lists, Bools and floats, with NaN and -0.0, in a release.
- Rounds and cooldowns of 2^56, 50,000 items, and planned rounds on both sides of 12 and 10,000 draws.
- Searches for the slowest draw and `longest_wait`, and for a small bag whose wait isn't exact. The hardest of those needs a fifth of the usual effort, as README.md says.
- 6,000 bags for 500 rounds, with and without planning. Planning never broke many more cooldowns.

### Gaps that could hurt a user, for the owner to decide
README.md or NOTES.md allows each of these. The worst comes first.

1. **Planning does nothing for the start of a round above 10,000 draws.** a 5000/1, b 3000/1, c 2000/1 plans a round with no repeat. With a tenth more of each, seed 1 breaks 1,312 cooldowns in its first round, though none has to break. The forecast is unknown.
2. **Planning can miss a clean finish with just three items.** a 6/1, b 5/2, c 4/3 is unknown, and 873 of 1,000 first rounds broke a cooldown, though bcabacabacabacb is clean. Of 3,108 random bags of 13 to 24 draws that have a clean finish, 33 were unknown.
3. **A stated wait can be far too high for a handful of items, if they have many copies.** With planning, a 500/1, b 300/1, c 200/1 states 800 for a, not exact. The real wait is 2, which an `effort` of 200,000,000 finds in 4 s. With planning off, a 40/1, b 30/1, c 20/1, d 10/1 states 90 for a real 81. README.md says that a handful is usually exact, and warns only about more items.
4. **A request is often refused at the moment that calls for it.** With README.md's tips, "Check the map" was refused half of the time, at a random point in round 2: 36% cooling and 13% used up. This is the open question in NOTES.md.
5. **`:spoils_plan` can refuse a harmless request.** A new planning bag of a 3/3, b 5/2, c 3/4, d 4/0 refuses d, and says that it could force a cooldown to break, though dbacbdabcdabdcb is clean. That was 27 of 11,174 harmless first requests, in bags of 13 to 24 draws.
6. **Very large counts of copies make memory grow with every draw,** since the round never ends and its draws are kept. Three items of 2^54 copies held 390 MB after ten million draws.

The owner has already accepted these three, which still happen:
- Putting back a round's first draw keeps the refill, and that now goes for a request too. With a 3/0, b 1/0, ask for b, put it back and remove a. Then a is still dealt three times.
- A forgotten item starts out ready. Deal a 1/0, replace it with b, deal b, and add a 1/10. Then a is dealt after one draw, with `early_by` 0.
- A bag that shrank from 20,000 items to 100 takes 60 µs a draw, where a new one takes 0.6 µs.

### Smaller things
- README.md gives a planning bag's `longest_wait` up to about half a second. With a 3/5, b 3/6, c 1/0, d 2/7, e 3/4, f 4/3, g 1/6, h 1/7, i 1/0, asking for b took 1.3 s. That's the slowest found, on a machine where the widest planned draw takes 13 ms against README.md's 15.
- Copies and cooldowns are a `Size`. So a caller that passes -1, or `Int.max_value()` for "never again", panics at its own call, and `set` never gets to fail.
