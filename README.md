# abc: where the money sits

A Stet package that splits millions of stock items into value classes, such as the few that make up 80% of the spending, without sorting them. It partitions the list in place, and follows only the pieces that hold a class boundary.

Add it to your project with `stet add PATH/TO/THIS/FOLDER stock/abc`, and then:

```stet
import stock/abc { Item }

fn main() {
  items: List<Item> = [
    Item { number: 1, value: 30 },
    Item { number: 2, value: 500 },
    Item { number: 3, value: 10 },
    Item { number: 4, value: 90 },
    Item { number: 5, value: 320 },
    Item { number: 6, value: 50 },
  ]

  split = abc.classify(items, [80, 95])
  for class in split.classes() {
    cutoff = class.cutoff else continue  // An empty class has none.
    Console.print("{class.items.size} items worth {class.total}, down to {cutoff}")
  }
}
```
```text
2 items worth 820, down to 320
2 items worth 140, down to 50
2 items worth 40, down to 10
```

demo/main.stet is a longer example, with warehouses. Build it with `stet build demo/main.stet -o tmp/demo`.

## The calls

| Call | What it does |
|-|-|
| `classify(items, shares)` | Classifies all the items together, and returns a `Split`. |
| `split.classes()` | Returns the classes, most valuable first. Each has `items` (a slice, in no particular order), `total` and `cutoff` (its lowest value). |
| `classify_by_warehouse(items, shares)` | Classifies each warehouse against its own total, and returns a `WarehouseSplit`. |
| `split.warehouses()` | Returns each warehouse's `number`, `total` and `classes`, lowest number first. |
| `split.total`, `split.into_items()` | On either kind of split, the whole value, and the rearranged list. |

- An `Item` has a `number`, a whole-number `value` and a `warehouse`, which is 0 if you leave it out. Totals are `i128`s, so no list overflows them.
- Shares are cumulative percentages from 0 to 100, with up to four decimal places. Read one from text with `abc.read_share(text)`. There's a class for each share, and a last one for the rest.
- Items rank by value, and ties go to the lower item number. A class ends with the first item that brings the running total to its share. So a class is empty if the one before has already reached that share, and items that tie with a cutoff may be in a later class.
- Both calls fail with a `Refusal`: `:negative_value(item)`, or `:shares_out_of_order` if a share is less than the one before it.
- The split takes over your list. If you go on using your own variable, even to handle a refusal, the list is copied first.

## Speed

The work for each boundary is linear, and the list is never copied.

- **A list of 100,000 items or more uses four cores.** One pass adds up the items in narrow bands of value, for each warehouse, which shows the bands that hold a boundary. One partition then moves every item to its warehouse and class, and only those bands are followed further. The speed of memory sets the pace. The tables usually take a few megabytes, but can take tens if hundreds of warehouses are too small to be in a sample, and over a hundred if there are dozens of shares too.
- **One core does the rest:** a shorter list or band, most lists with over 256 warehouses, and a band that still has three quarters of what was partitioned, as when its items are identical, or have values above 10^15 that differ only in their last digits. Its pivots come from a small sample, and after two poor ones in a row the median of medians takes over.

The result is the same on any number of cores. `STET_CORES=1` keeps a program to one, where a large list takes about three times as long. Stet also uses one core for a call inside a server's request or `tasks.isolated`.

Warehouse numbers that are far apart are looked up by a hash, and a few spacings collide. With 256 warehouses, numbers 100,000,000 apart take about four times as long as consecutive ones, and the worst spacing about 14 times.

These times are for 10 million items and the shares `[80, 95]`, on four cores of an AMD EPYC:

| Stock | Classifying | Sorting with `sort_by`, on one core |
|-|-:|-:|
| A fifth of the items have 80% of the value | 18 ms | 700 ms |
| The same, in 50 warehouses | 18 ms | 840 ms |
| The same, in 500,000 warehouses | 510 ms | 650 ms |
| Only four different values | 27 ms | 700 ms |
| Already in rank order | 10 ms | 15 ms |
| Copies of one item | 100 ms | 16 ms |

To repeat them, build test/millions.stet and run it with the argument `10000000`. bench/review.stet times a distributor's review of lists of 20 million items in 60 warehouses. Each takes about 34 ms, and the program's peak is 2% more than the list.

## What's proved, and what's tested

These are proved for any list and any shares, on one core and on four, with or without warehouses. None of them rests on a check of the answer at run time.
- **Boundaries.** There's a class for each share and one for the rest. The classes up to each share are the shortest leading set of the ranked items that reaches it, with ties going by item number and then by warehouse.
- **Totals and cutoffs.** A class's total is the sum of its own items, and its cutoff is their lowest value, or none if it's empty. No later class has an item worth more than that cutoff. The class totals add exactly to the whole.
- **Items.** The classes together hold exactly the items that were given, with none lost, repeated or altered. The order of the list never changes which items a class has.
- **Warehouses.** Each warehouse that has items is listed once, lowest number first, with exactly its own items and their total. It gets the classes that `classify` would give those items alone.
- **Refusals.** Input is refused exactly when a value is negative or the shares fall. Shares that fall are reported first, and otherwise the refusal names the first negative item.
- **Reading a share.** `read_share` reads back every share as it's printed, and any share that it returns is the number in the text.
- **No panic or hang.** `classify`, `classify_by_warehouse`, `classes`, `warehouses` and `read_share` always end, and no index, sum or other guard in them fails.

The claims are in abc.stet and laws.stet. They stop short of these:
- Running out of memory or stack isn't ruled out. The recursions are proved to end. That they're shallow is only argued, in their comments.
- The proofs take the claims of Stet's own libraries as given, and that its parallel loops give the results of plain ones.
- `stet add` still lists about 100 unproved guards and 4 loops that may not end. It counts what a quick check leaves in the compiled code, without the claims that rule those out. `stet prove deps` proves the claims in your project.

Your project's first `stet prove` or `stet release` proves again what the package's functions require of each other. That takes two or three minutes on four cores, and is then cached. `stet run` and `stet build` don't wait for it.

Only tested:
- **That the work is linear.** On one core, tests count comparisons, with an adversary that spoils every pivot. On four, they count the passes over the items, the comparisons and the steps of planning, for every shape of made-up stock and for a sample that misleads. Others limit all the steps of the public calls, for up to 50,000 warehouses and 99 shares.
- **That an ordinary large list uses four cores.** Through the public calls, it has to take at most three passes, and a quarter of a comparison for each item.
- That `read_share` accepts other spellings, such as "80" for "80.0000", and the wording of a refusal.

Tests also compare the classes with those of a plain version that sorts: on generated lists, on every shape at 100,000 items, and on two million items in an optimized build. Times and memory are only measured by hand.
