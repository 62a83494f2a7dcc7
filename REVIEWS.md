# Reviews

## 2027-01-06, at 526d7a0: no bug found

"a 3/1" is an item a with 3 copies and a cooldown of 1.

### What was tried
All of it went through a separate program that adds the package.
- 28,000 random runs of 150 calls, against a new model in Python that tries every order. They mixed edits, requests, put-backs, peeks, forecasts and waits, with planning on and off, on items that are equal by id alone. Every value dealt, `early_by`, refusal and forecast agreed, and no stated wait was passed.
- README.md's three examples, its wait of 7, and its counts of orders and repeats. Bags of Text, optionals, variants, lists, Bools and floats, with NaN and -0.0, in a release.
- Rounds and cooldowns of 2^56, 50,000 items, and planned rounds on both sides of 12 and 10,000 draws.
- Searches for the slowest draw and `longest_wait`, and for a small bag whose wait isn't exact. The hardest of those needs a fifth of the usual effort, as README.md says.
- 6,000 bags for 500 rounds, with and without planning. Planning never broke many more cooldowns.

### Gaps that could hurt a user, for the owner to decide
README.md or NOTES.md allows each of these. The worst comes first.

1. **Planning does nothing for the start of a round above 10,000 draws.** a 5000/1, b 3000/1, c 2000/1 plans a round with no repeat. With a tenth more of each, seed 1 breaks 1,312 cooldowns in its first round, though none has to break. The forecast is unknown.
2. **Planning can miss a clean finish with just three items.** a 6/1, b 5/2, c 4/3 is unknown, and 873 of 1,000 first rounds broke a cooldown, though bcabacabacabacb is clean. Of 3,108 random bags of 13 to 24 draws that have a clean finish, 33 were unknown.
3. **A stated wait can be far too high for a handful of items, if they have many copies.** With planning, a 500/1, b 300/1, c 200/1 states 800 for a, not exact. The real wait is 2, which an `effort` of 200,000,000 finds in 4 s. With planning off, a 40/1, b 30/1, c 20/1, d 10/1 states 90 for a real 81. README.md says that a handful is usually exact, and warns only about more items.
4. **A request is often refused at the moment that calls for it.** With README.md's tips, "Check the map" was refused half of the time, at a random point in round 2: 36% cooling and 13% used up. This is the open question in NOTES.md.
5. **`:spoils_plan` can refuse a harmless request.** A new planning bag of a 3/3, b 5/2, c 3/4, d 4/0 refuses d, and says that it could force a cooldown to break, though dbacbdabcdabdcb is clean. That was 27 of 11,174 harmless first requests, in bags of 13 to 24 draws.
6. **Very large counts of copies make memory grow with every draw,** since the round never ends and its draws are kept. Three items of 2^54 copies held 390 MB after ten million draws.

The owner has already accepted these three, which still happen:
- Putting back a round's first draw keeps the refill, and that now goes for a request too. With a 3/0, b 1/0, ask for b, put it back and remove a. Then a is still dealt three times.
- A forgotten item starts out ready. Deal a 1/0, replace it with b, deal b, and add a 1/10. Then a is dealt after one draw, with `early_by` 0.
- A bag that shrank from 20,000 items to 100 takes 60 µs a draw, where a new one takes 0.6 µs.

### Smaller things
- README.md gives a planning bag's `longest_wait` up to about half a second. With a 3/5, b 3/6, c 1/0, d 2/7, e 3/4, f 4/3, g 1/6, h 1/7, i 1/0, asking for b took 1.3 s. That's the slowest found, on a machine where the widest planned draw takes 13 ms against README.md's 15.
- Copies and cooldowns are a `Size`. So a caller that passes -1, or `Int.max_value()` for "never again", panics at its own call, and `set` never gets to fail.

## 2027-01-06, at 779234a: one slow call, and no wrong answer

This review looked where the one above didn't.

### The bug: a planning bag of eight items can take 15 s to state a wait
With any seed, and the usual effort:
1. Turn planning on, set p 1/20 and q 1/19, and ask for p and then q, which ends round 1.
2. Add a 2/2, b 4/1, c 3/3, d 3/2, e 3/0 and f 3/0, and ask for a.
3. Set those six again, with the same copies and cooldowns of 8.
4. Call `longest_wait(a)`.

It should answer or give up in "up to about half a second", as README.md and the comment on `default_effort` say. It took **15 s in a release, 37 s in a Wasm build and 84 s in a JavaScript build**, and then gave up, with 36 and not exact. README.md's 15 ms draw takes 17 ms on this machine.

It doesn't need an edit during a round. With p 1/21 and q 1/20 in step 1, add a 3/3, b 4/1, c 3/3, d 3/2, e 3/0 and f 3/4, and go straight to step 4. That takes 8 s, and with planning off it gives the same answer in 0.13 s.

These inputs were searched for, so few users will wait that long. Of 1,500 random planning bags of 6 to 10 items, six took over half a second, and the slowest took 1.4 s.

### What else was tried
All of it went through separate programs that add the package.
- 168,000 random calls natively, in JavaScript and in Wasm, with copies and cooldowns around 2^31, 2^53 and 2^56. All three gave the same answers.
- Releases of a web page that keeps a bag in its state, and of the demo under `must only panic explicitly`.
- The odds of four million draws from 40 planning bags, state by state, on both sides of 12 draws left. They fit the rules in NOTES.md.
- 169,000 small bags with every rule changed, some items replaced and planning switched, after draws and put-backs. Every wait was marked exact.
- The planning ticket's four large bags, for 100,000 rounds each, or 5,000 for the playlist. Every round was clear and broke no cooldown.
- Items that are Sets, Maps, Frozen or empty records. A copy of the bag dealt a peek of 600, and the bag itself granted those draws as requests.

### Gaps that could hurt a user, for the owner to decide
1. **A bag can't be saved, and README.md doesn't say so.** `data Save is Bytes { tips: Bag<Text> }` doesn't compile. So a game that restarts loses its round and cooldowns, unless it keeps the seed and replays every call. SPEC.md doesn't ask for saving.
2. **Turning planning on can make a stated wait far worse.** a 5000/1, b 3000/1 states an exact 1 for a, and with planning states 6,000, not exact. With 10 to 300 items of up to 3 copies and cooldowns of 1 to 3, all 80 waits were exact without planning, and 29 of 80 were with it. README.md allows this, though it speaks of a dozen items or more.
3. **README.md's times are for native builds, and it doesn't say so.** In JavaScript, as on a web page, `longest_wait` took five to eight times as long.
4. **A huge cooldown, meant as "never again", keeps each removed item for good.** Setting, dealing and removing 20,000 items one at a time took 4.7 s with cooldowns of 2^56, and 0.02 s with cooldowns of 5. README.md allows this.
5. **An `equals` that means "close enough" isn't refused, and confuses requests.** If numbers within 1 are equal, set 0, 2 and then 1, each at 2/1, in a planning bag. Asking for the draws of a peek, in order, is then refused as cooling.
