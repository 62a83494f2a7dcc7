# shufflebag

A refilling bag of any items, for rotating tips, sounds or practice questions. Independent random draws repeat some things and neglect others. A bag deals exact proportions in each round, keeps repeats apart across refills, and states the longest possible wait for each item.

Add it to a Stet program with `stet add PATH/TO/THIS/FOLDER games/shufflebag`.

```stet
import random
import games/shufflebag { Bag }

fn main() {
  var tips = Bag<Text>.new(random.new(Random.bytes(8).load_le64(0)))
  tips.set("Save often", copies: 3, cooldown: 1)
  tips.set("Check the map", copies: 2, cooldown: 2)
  tips.set("Pet the dog", copies: 1, cooldown: 3)

  if tips.longest_wait("Pet the dog") is some(wait) {
    Console.print("The dog is never away for more than {wait.draws} draws.")  // 7
  }

  for _ in 0..12 {
    draw = tips.draw() else break
    Console.print(if draw.broke_cooldown() { "{draw.item} (again, sorry)" } else { draw.item })
  }
}
```

An item's `copies` is how often it's dealt in each round, and its `cooldown` is how many other draws should pass before it returns. An item can be any value that can be copied and compared with `==`. The bag takes its random numbers from the generator that you give it, so the same seed and calls give the same draws. demo/main.stet also peeks, edits, puts a draw back and asks for an item.

| Call | What it does |
|-|-|
| `set(item, copies = 1, cooldown = 0)` | Adds or changes an item, from the next round on. If the bag has an equal item, such as a question with the same id, this value replaces it then, and its cooldown goes on counting. It fails if a round would hold more than 2^56 copies, or if the item isn't equal to itself, like a NaN. |
| `remove(item)` | Leaves an item out, from the next round on. |
| `set_planning(is_on)` | Turns planning ahead on or off, from the next round on. It's off in a new bag. |
| `draw()` | Deals an item, after a refill if the round is over. Returns none if there's nothing to refill with. |
| `request(item)` | Deals that item as the next draw, or fails and says why it can't. |
| `peek(count = 1)` | Returns the next draws without making them. They come true unless you edit the bag, put a draw back or have a request granted first. |
| `put_back()` | Returns the latest draw to the bag, and undoes its effect on cooldowns. The next draw is a fresh one. Repeat it to go back as far as the start of the round. |
| `forecast()` | Whether a round that plans can finish without breaking a cooldown. |
| `longest_wait(item)` | The most draws in a row that can go by without the item. |
| `wait_limit(item)` | A limit on that wait that needs no search, and may be higher. |
| `items()`, `next_rule(item)`, `will_plan()` | The next round's items, an item's copies and cooldown there, and whether it will plan. |
| `rule(item)`, `copies_left(item)`, `draws_left()`, `is_planning()` | The state of this round. |

A draw has its `item`, its `round`, and `ends_round`. If every item left in the round is cooling down, the one closest to ready is dealt. Then `broke_cooldown()` is true, and `early_by` says by how many draws. Unless the bag plans ahead, this is common where one item has many of the copies, or cooldowns are long.

## Dealing an item by name

When the moment calls for one item, ask the bag for it, so that it counts toward the round and starts its cooldown.

```stet
fn on_map_opened(edit tips: Bag<Text>) {
  draw = tips.request("Check the map") catch refusal {
    // A refusal can be matched or printed.
    if refusal is not :used_up { Log.line("No tip: {refusal}") }
    return
  }

  Console.print(draw.item)
}
```

A request that's granted is a draw like any other, and can be put back. Between rounds, it's the next round's first draw, as the edits stand. It uses no random number, and deals the bag's own value, even if you named the item by an equal one. A peek from before it needn't come true, and one from after it does.

**The bag grants just what an ordinary draw could have dealt,** so that its cooldowns, forecasts and stated waits hold whatever you ask for. Otherwise it stays exactly as it was, and fails with the first `Refusal` that applies.

| Refusal | Why |
|-|-|
| `:not_in_round` | The round doesn't hold the item. One that was added during a round has to wait for the next. |
| `:used_up` | The round's copies of the item have all been dealt. |
| `:cooling(draws)` | The item has that many draws left to cool, and another is ready, or closer to it. If none is closer, the request is granted, and the draw says how early it is. |
| `:spoils_plan` | The round plans ahead, and its forecast is clear but wouldn't be after this draw. In a small round, that means that there's a clean finish now and none after it. In a larger one, there may be one that the bag didn't find. |

## Planning ahead

With planning on, the bag doesn't deal itself into a corner. Without it, these sounds would play twice running in seven rounds of ten. With it, they never do.

```stet
var sounds = Bag<Text>.new(random.new(Random.bytes(8).load_le64(0)))
sounds.set("step", copies: 5, cooldown: 1)
sounds.set("scuff", copies: 3, cooldown: 1)
sounds.set("creak", copies: 2, cooldown: 1)
sounds.set_planning(true)

if sounds.forecast() == :blocked { Console.print("These numbers force a repeat.") }
```

A *clean finish* is an order for all the copies left in the round that breaks no cooldown, counting those carried over from earlier rounds.

| Forecast | What it means | What the bag deals |
|-|-|-|
| `:clear` | There's a clean finish. | Only ready copies that leave one, so it stays clear to the round's end. |
| `:blocked` | There's no clean finish. | What it would without planning. It looks again before each draw. |
| `:unknown` | The bag gave up looking. | The same as when it's blocked. |
| none | The round doesn't plan, or would be empty. | What it would without planning. |

Between rounds, the forecast is for the next round, and an edit may change it. Asking never changes what's dealt. The bag looks no further than the round's end, so a clean round can leave the next one blocked at its start. The tips in the first example do that in most rounds.

**A tight bag has fewer orders with planning,** so it's easier to predict. With copies of 3, 2 and 1 and cooldowns of 1, a first round has 10 orders in place of 16. Above, "step" is about every other draw.

**When it gives up** depends on what's left of the round. A round is *small* if it has 12 draws or fewer left, or has 24 or fewer left and at most four different items with copies left.
- In a small round, it never does, and each ready copy that leaves a clean finish is equally likely.
- In any other with up to 10,000 draws left, it tries one order, which always deals the ready item whose copies need the most room. That suits ordinary bags, but can miss a clean finish in a very tight one. While it's clear, the bag makes the usual draw, and if the forecast wouldn't then be clear, deals one of the most urgent items in its place.
- With more, it doesn't look for a finish until the round is down to 10,000.

Until a round is small, the forecast is only blocked if nothing is ready, or if one item's copies can't fit. Any other round that has no clean finish is unknown.

## Waits

A stated wait holds for any random numbers and requests, from when you ask until the next edit or put-back. An item that isn't in the next round has none.

`longest_wait` returns `draws`, which is never exceeded, and `is_exact`, which says that a wait of just that length can happen. The answer is usually exact for a handful of items that have a few copies each, and for up to about a thousand whose cooldowns are short next to a round.

**Many copies can make the search give up, even with two or three items.** So can more items than a thousand, or seven or more with cooldowns near their number. It gives up after at most about a quarter of a second and 150 MB, and `draws` may then be far above the real longest wait. These are the first item's waits, with cooldowns of 1:

| Copies | Planning | Stated wait | Real wait | An `effort` that finds it |
|-|-|-|-|-|
| 40, 30, 20 and 10 | off | 90 | 81 | 10,000,000, in under a second |
| 500, 300 and 200 | on | 800 | 2 | 50,000,000, in about 5 s |

If `is_exact` is false, `draws` is still safe to rely on. To get a closer answer:
- Pass a larger `effort` than the default of 1,000,000. Time and memory grow in proportion, so ask ahead of time, and not during play.
- Use fewer copies in the same proportions, which makes the rounds shorter. With planning, copies of 50, 30 and 20 get an exact wait of 2.

The wait allows for planning, in this round and the next. With the usual effort, it's always exact for up to four items with at most 12 draws a round and no cooldown above 12. Planning makes the search slower, so it gives up on more bags. It then searches again as if planning were off, which makes up to about half a second in all, or 0.8 s for the slowest bag that we found, a single item of a billion copies. So **planning never makes a stated wait longer.** But the second answer isn't marked as exact, since planning may rule out a wait that long.

## Costs

A draw, a request or an edit takes time in proportion to the most different items that the bag has held at once, however many copies they have. A draw takes about 6 µs with 1,000 items, and 90 µs with 10,000. Filling a bag takes about 0.1 s for 10,000 items, and 4 s for 50,000.

Planning looks through the rest of the round before each draw, and a forecast or a request costs about as much as a draw.

| A bag that plans | A draw takes about |
|-|-|
| 12 draws a round or fewer | 1 µs, and 2.5 ms in the hardest round that we found |
| 4 items, 24 draws a round | 1 µs, and 3 ms in the hardest round that we found |
| 200 items, 330 draws a round | 15 µs |
| 1,000 items, 1,650 draws | 0.1 ms |
| 3 items, 10,000 draws | 0.1 ms |
| 5,000 items, 10,000 draws | 15 ms at the start of a round, which is the slowest that we found |

A bag that never plans pays nothing for it.

A removed item counts until it's forgotten, at the first refill after its cooldown has passed. A new item can then have its slot, but the bag never shrinks. The bag also keeps the current round's draws, so that they can be put back.

## What's proved

These are proved for bags of Int, with any number of items and any random numbers, and with planning on or off. A draw may be an ordinary one or a request, except where a line says which.

**Rounds and edits**
- Every completed round holds exactly the stated copies of each item, whatever is edited or put back along the way.
- An edit changes only its own item, leaves the round that's under way alone, and takes effect at the next refill. Turning planning on or off also waits for the refill, and changes no item.

**Cooldowns**
- A cooldown is broken only when every item left in the round is cooling down, and then by as little as it can be.
- A repeat reports exactly how early it is, even across refills. It goes by the cooldown that the item has in the round of the repeat, so once you shorten a cooldown, the old one no longer counts.
- A cooldown counts the draws since its item was last dealt, leaving out any that were put back.
- An item that you remove and add again is still cooling from its last draw. But a refill forgets a removed item whose cooldown has passed. If you add it after that, it starts out ready, even with a longer cooldown.

**Peeking and putting back**
- `peek` returns what that many ordinary draws would, and doesn't change the bag.
- Putting back any number of a round's draws restores the copies left, every cooldown and the forecast, whatever was edited in between.
- Putting back a round's first draw leaves that round whole, but doesn't undo the refill. So an edit that you make next waits for the round after.

**Requests**
- A request that's granted deals one copy of the item that was named, and takes none from any other. One that's refused leaves the bag exactly as it was.
- A request is granted just when an ordinary draw could deal that item, and a refusal gives the first reason that applies.

**Odds**
- Only an ordinary draw uses up random numbers, and it takes them from the generator that you gave.
- Each copy that may be dealt is equally likely, if the generator's numbers are. In a small round that's clear, those are the ready copies that leave a clean finish.
- In a larger one that's clear, the odds needn't be equal. The bag picks evenly among the ready copies, and if the forecast wouldn't then be clear, picks again among the most urgent.

**Forecasts**
- A clear forecast has a clean finish, and a blocked one has none. In a small round it's never unknown, so it's clear just when there's a clean finish. There's a forecast just when the round in question plans and isn't empty.
- Once the forecast is clear, it stays clear to the round's end, and no cooldown is broken. That holds unless you edit the bag before the round begins, or put back a draw from before the forecast.

**Waits**
- No item waits longer than `longest_wait` said, with any effort, and that's never more than `wait_limit`. Both count from when you ask, and hold only until the next edit or put-back.
- With the same effort, `longest_wait` never states a longer wait than it would for the same bag with planning off, in this round and the next.
- If `longest_wait` says that it's exact, some run of random numbers gives a wait just that long. That needn't be a run that your seed, or any seed, produces.

**Crashes**
- Every call ends, and none panics, unless the count of draws or rounds reaches 2^63. A call can still run out of memory, as a huge `peek` or `effort` would.
- That's for copies, cooldowns, counts and efforts from 0 to 2^56, which is a `Size`. Passing any other Int panics in your own code, so check a number that comes from outside.

The proofs take the claims of Stet's own libraries as given, such as those on sorting and on `Rng.below`. The laws about several calls are in proved.stet. The claims use the terms in stock.stet, history.stet, odds.stet, outlook.stet and finishes.stet, and proofs/ has the longer arguments.

## What's only tested

- That `longest_wait` finds the exact wait, and doesn't just give a safe limit. It's compared with a plain model that follows every future of a bag of up to four items, and with larger cases that were worked out by hand. Items that are gone make no difference to it.
- That the usual effort is enough for any bag of four items, 12 draws and cooldowns up to 12. The hardest that a search found needs less than a fifth of it.
- That ordinary large bags are clear and well shuffled with planning. Four of them, of up to 200 items, each deal 100 clean and different rounds.
- That a bag that never plans and is never asked for an item deals what it did before there was planning, from the same seed.
- That `wait_limit` is no higher than the copies call for.
- That draws from the real generator come out at about the right odds, with and without cooldowns and planning.
- Items of other types, such as Chars and records that hold floats. The demo's proof also covers the calls that it makes on a bag of Text.
- Which value is dealt when `set` or `request` is given one that's equal to an earlier one, but not the same.
- The wording of a refusal.
- That the slots of removed items are reused.

The times and memory above were measured by hand, in an optimized native build. test/planning.sh only checks that some large bags that plan take under ten seconds each. test/waits.sh checks that a wait takes under two seconds for each million of effort, in two hard bags and 280 drawn ones.

## What's checked at run time

Some indexes and arithmetic keep their run-time checks, so `stet add` reports about 60 unproved guards, and that the package's claims may rule them out. For bags of Int they do, apart from those two counts. The package doesn't ask your build to prove that again for your own type of item, since that can fail even when no guard could.
