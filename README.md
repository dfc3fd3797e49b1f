# abc: where the money sits

A Stet package that splits millions of stock items into value classes, such as the few that make up 80% of the spending, without sorting them. It partitions them, and follows only the pieces that hold a class boundary.

Add it to your project with `stet add PATH/TO/THIS/FOLDER stock/abc`, and then:

```stet
import stock/abc { Item }

fn main() {
  items: List<Item> = [
    Item { number: 1, value: 30 },
    Item { number: 2, value: 500 },
    Item { number: 3, value: 10 },
    Item { number: 4, value: 90 },
    Item { number: 5, value: 320 },
    Item { number: 6, value: 50 },
  ]

  split = abc.classify(items, [80, 95])
  for class in split.classes() {
    cutoff = class.cutoff else continue  // An empty class has none.
    Console.print("{class.items.size} items worth {class.total}, down to {cutoff}")
  }
}
```
```text
2 items worth 820, down to 320
2 items worth 140, down to 50
2 items worth 40, down to 10
```

demo/main.stet is a longer example, with warehouses. Build it with `stet build demo/main.stet -o tmp/demo`.

## Which way to use

An `Item` is one row of the stock list, so a part that five warehouses stock has five.

| To find | Use | It ranks |
|-|-|-|
| The costliest rows, or the costliest parts if each has just one row | `classify` | Each row alone, against the whole |
| What matters most in each warehouse, however small that warehouse is | `classify_by_warehouse` | Each row alone, against its warehouse's total |
| The parts that the company spends most on, however thinly they're spread | `classify_by_part` | The sum of the rows with one item number, against the whole |

The first two work in place and are much faster. They're described next, and the third under [By part](#by-part).

## The calls

| Call | What it does |
|-|-|
| `classify(items, shares)` | Classifies all the items together, and returns a `Split`. |
| `split.classes()` | Returns the classes, most valuable first. Each has `items` (a slice, in no particular order), `total` and `cutoff` (its lowest value). |
| `classify_by_warehouse(items, shares)` | Classifies each warehouse against its own total, and returns a `WarehouseSplit`. |
| `split.warehouses()` | Returns each warehouse's `number`, `total` and `classes`, lowest number first. With many warehouses and shares, that [takes a lot of memory](#memory-for-many-warehouses). |
| `split.total`, `split.into_items()` | On either kind of split, the whole value, and the rearranged list. |

- An `Item` has a `number`, a whole-number `value` and a `warehouse`, which is 0 if you leave it out. Totals are `i128`s, so no list overflows them.
- Shares are cumulative percentages from 0 to 100, with up to four decimal places. Read one from text with `abc.read_share(text)`. There's a class for each share, and a last one for the rest.
- Items rank by value, and ties go to the lower item number. A class ends with the first item that brings the running total to its share. So a class is empty if the one before has already reached that share, and items that tie with a cutoff may be in a later class.
- Both calls fail with a `Refusal`: `:negative_value(item)`, or `:shares_out_of_order` if a share is less than the one before it. A `match` on one also needs an arm for `:negative_limit`, which only `classify_by_part` gives.
- The split takes over your list. If you go on using your own variable, even to handle a refusal, the list is copied first.

## By part

A part is all the rows with one item number. Here part 2 has the costliest row, but part 1 is worth more:

```stet
import stock/abc { Item }

fn main() {
  rows: List<Item> = [
    Item { number: 1, value: 200, warehouse: 1 },
    Item { number: 2, value: 250, warehouse: 1 },
    Item { number: 4, value: 30, warehouse: 1 },
    Item { number: 1, value: 200, warehouse: 2 },
    Item { number: 3, value: 100, warehouse: 2 },
    Item { number: 1, value: 200, warehouse: 3 },
    Item { number: 4, value: 20, warehouse: 3 },
  ]

  split = abc.classify_by_part(rows, [60, 95])
  for class in split.classes() {
    numbers = class.parts.map(part => part.number).sorted()
    Console.print("parts {numbers}, worth {class.total} in {class.rows.size} rows")
  }

  if split.look_up(3) is some(found) { Console.print("part 3 is in class {found.class}") }
  for site in split.warehouses() {
    Console.print("warehouse {site.number} has {site.classes.map(tally => tally.row_count)} rows")
  }
}
```
```text
parts [1], worth 600 in 3 rows
parts [2, 3], worth 350 in 2 rows
parts [4], worth 50 in 2 rows
part 3 is in class 1
warehouse 1 has [1, 1, 1] rows
warehouse 2 has [1, 1, 0] rows
warehouse 3 has [1, 0, 1] rows
```

| Call | What it does |
|-|-|
| `classify_by_part(rows, shares)` | Classifies the parts, and returns a `PartSplit`. It takes and refuses the same rows and shares as `classify`. |
| `classify_by_part(rows, shares, max_top_rows: limit)` | Does the same, with [a limit on the top class's rows](#a-limit-on-the-top-class). It also refuses a negative limit. |
| `split.classes()` | Returns the classes, most valuable first. Each has `parts` and `rows` (slices, in no particular order), `total` and `cutoff` (the value of its cheapest part, or none). A `Part` has a `number`, a `value` and a `row_count`. |
| `split.look_up(number)` | Returns that part's `class` (a position in `classes()`), `value` and `row_count`, or none if no row has the number. It's a binary search. |
| `split.warehouses()` | Returns each warehouse's `number`, `total` and `classes`, lowest number first. `classes` has a `row_count` and a `value` for every company-wide class, zeros included. Each call takes a pass over the rows, so keep its result. It too [can be large](#memory-for-many-warehouses). |
| `split.total`, `split.into_items()` | The whole value, and the list in the order of its classes. |

Parts rank by value, and ties go to the lower item number. A part's value is an `i128`, so it may be more than a row can hold. A part that's worth nothing is in the last class, and a row that's worth nothing goes with its part.

### A limit on the top class

If there's only time to count so many rows, give `max_top_rows`:

```stet
split = abc.classify_by_part(rows, [90, 99], max_top_rows: 4)
```

The top class keeps its parts in rank order, up to the first whose rows don't all fit. That part and those after it move to the second class, so the top class falls short of its share. **A part is never split, and a lesser one never takes its place,** so the top class may have fewer rows than the limit, or none. With the rows above and these shares:

| `max_top_rows` | Top class | Second class |
|-|-|-|
| Left out, `none`, or 5 or more | Parts 1, 2 and 3, in five rows | Part 4 |
| 4 | Parts 1 and 2, in four rows | Parts 3 and 4 |
| 2 | Empty, since part 1 has three rows | Parts 1 to 4 |

- Every row counts, even one that's repeated or worth nothing.
- Later boundaries stay where they were. With no shares there's only one class, and a limit from 0 up does nothing.
- Totals, cutoffs, lookups, the warehouses' figures and `into_items()` all describe the classes after the move.
- A limit may be any Int (`RowLimit` is another name for one), so pass your number as it is. A negative one is refused with `:negative_limit(limit)`, even with no shares or no rows. Shares that fall are reported first, then the first negative row, and only then the limit.

## Speed

### Overall and by warehouse

The work for each boundary is linear, and the list is never copied.

- **A list of 100,000 items or more uses four cores.** One pass adds up the items in narrow bands of value, for each warehouse, which shows the bands that hold a boundary. One partition then moves every item to its warehouse and class, and only those bands are followed further. The speed of memory sets the pace. The tables usually take a few megabytes, but can take tens if hundreds of warehouses are too small to be in a sample, and over a hundred if there are dozens of shares too. The answer is extra, and [can take gigabytes](#memory-for-many-warehouses).
- **One core does the rest:** a shorter list or band, most lists with over 256 warehouses, and a band that still has three quarters of what was partitioned, as when its items are identical, or have values above 10^15 that differ only in their last digits. Its pivots come from a small sample, and after two poor ones in a row the median of medians takes over.

The result is the same on any number of cores. `STET_CORES=1` keeps a program to one, where a large list takes about three times as long. Stet also uses one core for a call inside a server's request or `tasks.isolated`.

Warehouse numbers that don't all lie within a range of 256 are looked up by a hash, and some sets of them collide. They needn't be evenly spaced, or large. With 256 warehouses, numbers 100,000,000 apart take about four times as long as consecutive ones. The slowest sets that we know take **about 10 to 35 times as long,** depending on the machine and the order of the list, which is 1 to 2 s for 10 million items on a shared Intel Xeon. Numbers 1,346,269 apart are one such set, and some unevenly spaced numbers below 524,000 are another. To repeat these times, build bench/warehouses.stet and run it.

These times are for 10 million items and the shares `[80, 95]`, on four cores of an AMD EPYC:

| Stock | Classifying | Sorting with `sort_by`, on one core |
|-|-:|-:|
| A fifth of the items have 80% of the value | 18 ms | 700 ms |
| The same, in 50 warehouses | 18 ms | 840 ms |
| The same, in 500,000 warehouses | 510 ms | 650 ms |
| Only four different values | 27 ms | 700 ms |
| Already in rank order | 10 ms | 15 ms |
| Copies of one item | 100 ms | 16 ms |

To repeat them, build test/millions.stet and run it with the argument `10000000`. bench/review.stet times a distributor's review of lists of 20 million items in 60 warehouses. Each takes about 34 ms, and the program's peak is 2% more than the list.

### By part

A radix sort by item number brings each part's rows together, and the one-core selection finds the boundaries among the parts. Then one pass copies each part and its rows to their class. So the work for each boundary is linear here too.

These are for 20 million rows in 40 warehouses and the shares `[80, 95]`, on one core of a shared Intel Xeon, where `classify` takes about 70 ms on four. Times are the middle of three runs, which often differed by half. The peak includes the list's own 480 MB.

| Parts | Classifying | `warehouses()` | A random lookup | Peak memory |
|-|-:|-:|-:|-:|
| One | 0.25 s | 0.2 s | 0.1 µs | 960 MB |
| Two million, with their rows in no order | 1.4 s | 0.3 s | 1.4 µs | 1,110 MB |
| The same, numbered 4,294,967,296 apart | 1.3 s | 0.3 s | 1.3 µs | 1,110 MB |
| The same, nearly all worth more than a row can hold | 1.4 s | 0.3 s | 1.2 µs | 1,110 MB |
| All different, in order of number | 1.6 s | 0.2 s | 2.6 µs | 2,250 MB |
| All different, scattered over every Int | 3.8 s | 0.2 s | 1.6 µs | 2,250 MB |

A limit takes one more selection, among the top class's parts, so the work is linear whatever the limit. With these shares its cost is lost in the noise. With 20 million parts in the top class it adds about half a second, and leaves the peak as it was.

With 500,000 warehouses, `warehouses()` takes about 3 s. To repeat the times, build slow/many_parts.stet and run it.

### Memory for many warehouses

**Memory grows with warehouses times classes, so the answer itself can take gigabytes.** Every warehouse gets every class, even an empty one, both by warehouse and in the warehouses' figures by part. These are the program's peaks for two million items (48 MB) in about 490,000 warehouses, with one call of `warehouses()`:

| Shares | `classify_by_warehouse` | `classify_by_part` |
|-:|-:|-:|
| 2 | 260 MB | 320 MB |
| 9 | 740 MB | 500 MB |
| 99 | 9.3 GB | 2.8 GB |

To size a job, multiply its warehouses by its classes, which are one more than its shares. By warehouse, allow 140 to 210 bytes for each, on top of the list. By part, allow 50 to 60 bytes, on top of what classifying takes, which was about 240 MB here.

To repeat a figure, build bench/warehouses.stet and run it under `time -v`, with arguments such as `by_warehouse 99` or `by_part 9`.

## What's proved, and what's tested

Overall and by warehouse, these are proved for any list and any shares, on one core and on four. None of them rests on a check of the answer at run time.
- **Boundaries.** There's a class for each share and one for the rest. The classes up to each share are the shortest leading set of the ranked items that reaches it, with ties going to the lower item number, and then the lower warehouse.
- **Totals and cutoffs.** A class's total is the sum of its own items, and its cutoff is their lowest value, or none if it's empty. No later class has an item worth more than that cutoff. The class totals add exactly to the whole.
- **Items.** The classes together hold exactly the items that were given, with none lost, repeated or altered. The order of the list never changes which items a class has.
- **Warehouses.** Each warehouse that has items is listed once, lowest number first, with exactly its own items and their total. It gets the classes that `classify` would give those items alone.
- **Refusals.** Input is refused exactly when a value is negative or the shares fall. Shares that fall are reported first, and otherwise the refusal names the first negative item. It's never `:negative_limit`.
- **Reading a share.** `read_share` reads back every share as it's printed, and any share that it returns is the number in the text.
- **No panic or hang.** `classify`, `classify_by_warehouse`, `classes`, `warehouses` and `read_share` always end, and no index, sum or other guard in them fails.

By part, these are proved for any list and any shares, with no limit or any Int as the limit. Again, none rests on a check of the answer at run time.
- **Parts.** Each item number is listed once, in one class, with the exact sum and the count of its rows. All those rows are in that class.
- **Boundaries.** There's a class for each share and one for the rest. Every part outranks those of later classes, by value and then by lower number. The classes up to each share have just enough parts to reach it, except that a limit may leave the top class short.
- **The limit.** With at least one share, the top class never has more rows than the limit. It keeps its parts in rank order, up to the first that doesn't fit whole, so it may have fewer rows than the limit, or none. Its other parts move to the second class, and no later class changes. If there are no shares, or the top class is already within the limit, no class changes.
- **Rows, totals and cutoffs.** No row is lost, repeated or altered, and `into_items` gives them in the order of their classes. A class's total is the sum of its parts, of its rows and of the warehouses' figures for it, and the class totals add exactly to the whole. A cutoff is the value of the class's cheapest part, or none if it's empty.
- **Lookups.** A lookup gives the class that lists the part, with its value and count of rows. It gives none exactly when no row has the number.
- **Warehouses.** Just the warehouses that have rows are listed, once each, lowest number first. Each has the total of its rows, and their count and value in every class.
- **Refusals.** Input is refused exactly when the shares fall, a row is negative or the limit is negative, and they're reported in that order. The refusal carries the first negative row, or the limit.
- **No panic or hang.** Every call ends, and none panics.

The claims are in abc.stet, by_part.stet and laws.stet. They stop short of these:
- Running out of memory or stack isn't ruled out. The recursions are proved to end. That they're shallow is only argued, in their comments.
- The proofs take the claims of Stet's own libraries as given, and that its parallel loops give the results of plain ones.

`stet add` warns of about 115 unproved guards and 5 loops that may not end. That's from a quick check, which doesn't use the claims that rule them out. To prove those claims yourself, run `stet prove deps` in your project.

Your project's first `stet prove` or `stet release` proves again what the package's functions require of each other. That takes two or three minutes on four cores, and is then cached. `stet run` and `stet build` don't wait for it.

Only tested:
- **That the work is linear, overall and by warehouse.** On one core, tests count comparisons, with an adversary that spoils every pivot. On four, they count the passes over the items, the comparisons and the steps of planning, for every shape of made-up stock and for a sample that misleads. Others limit all the steps of the public calls, for up to 50,000 warehouses and 99 shares.
- **That the work by part is linear, and a lookup is short.** Tests limit the steps of classifying and of `warehouses()`, for five orders of the rows and five spacings of the numbers, with and without a limit, and the steps of a lookup among 100,000 parts. They rely on Stet's own radix sort and hash map.
- **That an ordinary large list takes the four-core path,** overall and by warehouse. It has to take at most three passes, and a quarter of a comparison for each item.
- That `read_share` accepts other spellings, such as "80" for "80.0000", and the wording of a refusal.

Tests also compare the classes with those of a plain version that sorts: on generated lists, on every shape at 100,000 items, and on two million items in an optimized build. By part, they compare every answer with a plain version on generated lists, and check the boundaries, the totals and a sample of lookups on two million rows, both with and without a limit, and on 20 million with one. slow/many_parts.stet, which is run by hand, has every case at 20 million. Times and memory are only measured by hand.
