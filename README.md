# shufflebag

This Stet package is a refilling bag, for rotating tips, sounds or practice questions. Independent random draws repeat some things and neglect others. A bag deals exact proportions in each round, keeps repeats apart across refills, and can tell you the longest that any item may have to wait.

## Filling a bag and drawing from it

Add the package to your program with `stet add PATH/TO/THIS/FOLDER games/shufflebag`. Then give each item its `copies`, which is how often it's dealt in a round, and its `cooldown`, which is how many other draws should pass before it returns.

```stet
import random
import games/shufflebag { Bag }

fn main() {
  var tips = Bag<Text>.new(random.new(7))
  tips.set("Save often", copies: 3, cooldown: 1)
  tips.set("Check the map", copies: 2, cooldown: 2)
  tips.set("Pet the dog", copies: 1, cooldown: 3)

  for _ in 0..8 {
    draw = tips.draw() else break
    remark = if draw.broke_cooldown() { " (again, sorry)" } else { "" }
    Console.print("Round {draw.round}: {draw.item}{remark}")
  }
}
```

It prints this:

```text
Round 1: Check the map
Round 1: Save often
Round 1: Pet the dog
Round 1: Check the map
Round 1: Save often
Round 1: Save often (again, sorry)
Round 2: Check the map
Round 2: Save often
```

A round here has six draws, and the bag refills itself when they're used up. Each draw is a random one of the copies that are left and aren't cooling down. If they're all cooling, as at the end of round 1, the bag deals the one that's closest to ready. Then `broke_cooldown()` is true, and `early_by` says by how many draws. A draw also says whether it `ends_round`.

The same seed and calls always give the same draws. For a new order on each run, use `Random.bytes(8).load_le64(0)` in place of the 7.

That's all that many programs need. These are all of a bag's calls, and demo/main.stet shows most of them.

| Call | What it does |
|-|-|
| `set(item, copies = 1, cooldown = 0)` | Adds or changes an item, from the next round on. |
| `remove(item)` | Leaves an item out, from the next round on. |
| `draw()` | Deals an item, or returns none if there's nothing to refill with. |
| `peek(count = 1)` | Shows the next draws without making them. |
| `put_back()` | Returns the latest draw to the bag. |
| `request(item)` | Deals that item as the next draw, or fails and says why it can't. |
| `set_planning(is_on)` | Has the bag look ahead to avoid breaking cooldowns, from the next round on. It's off in a new bag. |
| `forecast()` | Says whether a round that plans has a *clean finish*, which is an order for its remaining copies that breaks no cooldown. |
| `longest_wait(item)` | Says how many draws in a row can go by without the item. |
| `wait_limit(item)` | Gives a quick limit on that wait, which may be higher. |
| `rule(item)`, `copies_left(item)`, `draws_left()`, `is_planning()` | Describe this round. |
| `items()`, `next_rule(item)`, `will_plan()` | Describe the next round. |

## What's proved

These are proved for bags of Int, with any number of items and any random numbers, and with planning on or off. A granted request counts as a draw, except where a line speaks of ordinary draws.

- **Rounds.** Every completed round holds exactly the stated copies of each item, whatever is edited or put back along the way.
- **Edits.** An edit changes only its own item, leaves the round that's under way alone, and takes effect at the next refill. Turning planning on or off waits for the refill too.
- **Cooldowns.** A cooldown is broken only when every item left in the round is cooling down, and then by as little as it can be. The draw says exactly how early it is, even across refills, by the cooldown that the item has in that round. An item that you remove and add again is still cooling from its last draw, unless the bag has forgotten it, as described below.
- **Odds.** In an ordinary draw, each copy that may be dealt is equally likely, if the generator's numbers are. The one exception is a large round whose forecast is clear, which may take the second draw that's described below. No other call uses up random numbers.
- **Peeking.** `peek` returns what that many ordinary draws would, and doesn't change the bag.
- **Putting back.** Putting back any number of a round's draws restores the copies left, every cooldown and the forecast, whatever was edited in between.
- **Requests.** A request is granted just when an ordinary draw could deal that item, and then deals one copy of it. A refusal gives the first reason that applies, and leaves the bag exactly as it was.
- **Forecasts.** A `:clear` forecast has a clean finish, a `:blocked` one has none, and a small round's is never `:unknown`. Once it's clear, it stays clear to the round's end and no cooldown is broken, unless you edit the bag before the round begins, or put back a draw from before the forecast.
- **Waits.** From when you ask until the next edit or put-back, no item waits longer than `longest_wait` said, and that's never more than `wait_limit`. If it says that it's exact, some run of random numbers gives just that wait, though perhaps no seed does. With the same effort, planning never makes a stated wait longer.
- **Crashes.** Every call ends, and none panics, unless the count of draws or rounds reaches 2^63. A call can still run out of memory, as a huge `peek` or `effort` would.

The proofs take the claims of Stet's own libraries as given, such as those on sorting and on `Rng.below`. `stet add` reports about 60 unproved guards, because the package doesn't make your build prove them again for your own type of item. They stay as run-time checks.

## What's only tested

- Items of other types than Int are tested, such as Chars and records that hold floats. So is which value is dealt when two items are equal but not the same.
- That `longest_wait` finds the exact wait, and not just a safe limit, is tested against a plain model of up to four items, and on larger cases that were worked out by hand. Tests also check that the usual effort is enough for the small bags that are described below, and that `wait_limit` is no higher than the copies call for.
- That ordinary large bags are clear and well shuffled with planning is tested on four bags of up to 200 items, for 100 rounds each.
- The odds from the real generator, the draws from a fixed seed, the wording of refusals, the reuse of removed items' memory and the first example are tested too.
- The times below were measured by hand. The scripts in test/ only check that some large planning bags take under ten seconds each, and that a wait takes under two seconds for each million of effort.

## Finer points

### Limits

- A bag can't be saved. A program that restarts loses its round and cooldowns, unless it keeps the seed and replays its calls.
- An item can be any value that can be copied and compared, but its `==` must be a true equality, and not "close enough". `set` fails for an item that isn't equal to itself, like a NaN.
- Copies, cooldowns, counts and efforts are each a `Size`, from 0 to 2^56. Any other Int panics in your own code, so check a number that comes from outside. `set` fails if a round would hold more than 2^56 copies.

### Edits and putting back

A round begins at its first draw, so an edit made after one round's last draw is in time for the next. If you `set` an item that's equal to one in the bag, such as a question with the same id, the new value is dealt from the next round on, and its cooldown goes on counting.

A removed item is forgotten at the first refill after its cooldown has passed. If you add it after that, it starts out ready, even with a longer cooldown.

Draws are put back latest first, as far as the start of the latest round. That doesn't rewind the random numbers, so the next draw is a fresh one. Nor does it undo the refill, so an edit that you make next still waits for the round after.

A peek comes true unless you first edit the bag, put a draw back or have a request granted.

### Dealing an item by name

When the moment calls for one item, ask the bag for it, so that it counts toward the round and starts its cooldown. You get the bag's own value of the item. Between rounds, a request is for the next round's first draw, as the edits stand.

```stet
fn on_map_opened(edit tips: Bag<Text>) {
  draw = tips.request("Check the map") catch refusal {
    if refusal is not :used_up { Log.line("No tip: {refusal}") }
    return
  }

  Console.print(draw.item)
}
```

| Refusal | Why it's given |
|-|-|
| `:not_in_round` | The round doesn't hold the item. |
| `:used_up` | The round's copies of the item have all been dealt. |
| `:cooling(draws)` | The item has that many draws left to cool, and another is ready, or closer to it. |
| `:spoils_plan` | The forecast is clear, and wouldn't be after this draw. |

### Planning ahead

Turn planning on if your bag breaks cooldowns too often, as it will where one item has many of the copies, or cooldowns are long. Three sounds with 5, 3 and 2 copies and cooldowns of 1 play twice running in seven rounds of ten without planning, and never with it. The price is fewer possible orders, so a tight bag is easier to predict.

The bag looks again before each draw. While the forecast is `:clear`, it deals only ready copies that leave a clean finish. If it's `:blocked`, or `:unknown` because the bag gave up looking, it deals as it would without planning. It looks no further than the round's end, so a clean round can leave the next one blocked at its start.

Between rounds, the forecast is for the next round, as the edits stand. It's none if the round doesn't plan, or would be empty. How hard the bag looks depends on what's left:

- A round is *small* if it has 12 draws or fewer left, or has 24 or fewer left and at most four different items with copies left. There the bag tries every order.
- In a *large* round, which is any other, it tries one order, which always deals the most urgent item: the ready one whose copies need the most room. That can miss a clean finish in a very tight bag, and so refuse a harmless request. While the round is clear, the bag makes the usual draw, and if the forecast wouldn't then be clear, draws again among the most urgent.
- With more than 10,000 draws left, it doesn't look for a finish at all.

A large round is only called blocked if nothing is ready, or if one item's copies can't fit.

### Waits

`longest_wait` returns `draws` and `is_exact`, or none for an item that isn't in the next round. It allows for planning, and for any requests. With the usual effort, it's always exact for up to four items with at most 12 draws a round and no cooldown above 12. It's usually exact for a handful of items with a few copies each, and for up to about a thousand whose cooldowns are short next to a round.

The search can give up on more items than that, on seven or more with cooldowns near their number, or on many copies of even two or three items. Planning makes it give up sooner, and it then searches again as if planning were off. Either way the answer isn't marked as exact. It's still safe to rely on, but may be far too high.

To get a closer answer, use fewer copies in the same proportions, or pass a larger `effort` than the default of 1,000,000. With copies of 40, 30, 20 and 10 and cooldowns of 1, the first item's stated wait is 90, and ten times the effort finds that it's really 81.

### Costs

These times are for optimized native builds. In JavaScript, `longest_wait` took five to eight times as long.

A draw, a request or an edit takes time in proportion to the most different items that the bag has held at once, however many copies they have. A removed item counts until it's forgotten, and a bag doesn't get faster again when it shrinks. It also keeps the round's draws in memory, so that they can be put back.

| Work | It takes about |
|-|-|
| Filling a bag | 0.1 s for 10,000 items, and 4 s for 50,000 |
| A draw without planning | 6 µs with 1,000 items, and 90 µs with 10,000 |
| A draw, a request or a forecast in a small round that plans | 1 µs, and 3 ms in the hardest round that we found |
| The same in a large round | 15 µs for 200 items in 330 draws, 0.1 ms for 1,000 items in 1,650, and 15 ms at worst, for 5,000 items in 10,000 |
| `longest_wait` without planning | A quarter of a second and 150 MB at most |
| `longest_wait` with planning | Half a second at most, or 0.8 s for the slowest bag that we found |

The time and memory of `longest_wait` grow in proportion to its `effort`, so ask for a hard wait ahead of time, and not during play.
