# abc: where the money sits

Purchasing staff watch most closely the few items that make up most of their spending. This Stet package finds them. You give it a stock list and some shares, such as 80% and 95%, and it splits the list into value classes. It never fully sorts the items by value, so it suits lists of many millions.

## A first program

Add the package to your project with `stet add PATH/TO/THIS/FOLDER stock/abc`. Then save this as src/main.stet, and run it with `stet run`.

```stet
import stock/abc { Item }

fn main() {
  items: List<Item> = [
    Item { number: 1, value: 30 },
    Item { number: 2, value: 500 },
    Item { number: 3, value: 10 },
    Item { number: 4, value: 90 },
    Item { number: 5, value: 320 },
    Item { number: 6, value: 50 },
  ]

  split = abc.classify(items, [80, 95])
  for class in split.classes() {
    cutoff = class.cutoff else continue  // An empty class has none.
    Console.print("{class.items.size} items worth {class.total}, down to {cutoff}")
  }
}
```
```text
2 items worth 820, down to 320
2 items worth 140, down to 50
2 items worth 40, down to 10
```

For a longer example with warehouses, run `stet run demo/main.stet` in this folder.

**Your project's first `stet prove` or `stet release` takes two to four minutes** on four cores, because it proves again what the package's functions require of each other. That's then cached, and `stet run` and `stet build` don't wait for it. `stet add` also warns of unproved guards and loops, because its quick check doesn't use the claims that rule them out. To prove those claims yourself, run `stet prove deps`.

## Which way to use

An `Item` is one row of the stock list. It has a `number`, a whole-number `value` and a `warehouse`, which is 0 if you leave it out. A *part* is all the rows with one item number, so a part that five warehouses stock has five rows.

| To find | Call | It ranks |
|-|-|-|
| The costliest rows overall | `classify(items, shares)` | Each row alone, against the whole |
| What matters most in each warehouse, however small | `classify_by_warehouse(items, shares)` | Each row alone, against its warehouse's total |
| The costliest parts, however thinly they're spread | `classify_by_part(items, shares)` | The sum of each part's rows, against the whole |

The first two are much faster, so use `classify` if each part has just one row.

### What's true of all three

- Shares are cumulative percentages, with up to four decimal places. There's a class for each share and a last one for the rest, and the most valuable comes first.
- Rows or parts rank by value. Ties go to the lower item number, and between rows with the same number, to the lower warehouse.
- A class ends with the first row or part that brings the running total to its share, so it's empty if the class before has already reached that share.
- A class has a `total` and a `cutoff`, which is the value of its cheapest row or part, or none if it's empty. Others of that value may be in a later class. Its contents are slices, in no particular order.
- Each call returns a *split*, which takes over your list. If you go on using your own variable, even to handle a refusal, the list is copied first. `split.into_items()` gives the rearranged list back, and `split.total` is its whole value.
- Totals and parts' values are `i128`s, so no list overflows them.

### Reading a split

| Split | Call | What it returns |
|-|-|-|
| `Split` | `classes()` | The classes, each with its `items`. |
| `WarehouseSplit` | `warehouses()` | Each warehouse's `number`, `total` and own `classes`. |
| `PartSplit` | `classes()` | The classes, each with its `parts` and `rows`. A `Part` has a `number`, a `value` and a `row_count`. |
| `PartSplit` | `look_up(number)` | That part's `class` (a position in `classes()`), `value` and `row_count`, or none if no row has the number. |
| `PartSplit` | `warehouses()` | Each warehouse's `number`, `total` and `classes`, which has its `row_count` and `value` in every company-wide class. Each call takes a pass over the rows, so keep the result. |

Only warehouses that have rows are listed, lowest number first.

### A limit on the top class

If there's only time to count so many rows, give `classify_by_part` a limit, as in `abc.classify_by_part(items, [90, 99], max_top_rows: 4)`. It's a plain Int, for which `RowLimit` is another name, and `none` means no limit.

The top class keeps its parts in rank order, up to the first whose rows don't all fit. That part and those after it move to the second class, and later boundaries stay where they were. **A part is never split, and a lesser one never takes its place,** so the top class may have fewer rows than the limit, or none. If its parts have three rows, one and one, a limit of 4 keeps the first two parts, and a limit of 2 keeps none.

Every row counts, even one that's repeated or worth nothing. All of the split's answers describe the classes after the move. With no shares there's only one class, and nothing moves.

### Refusals

A call fails with the first `Refusal` that applies:

1. It's `:shares_out_of_order` if a share is less than the one before it.
2. It's `:negative_value(item)` if a row is negative, and it names the first such row in the list.
3. It's `:negative_limit(limit)` if the limit is negative, even with no shares or no rows. Only `classify_by_part` gives this, but every `match` has to cover it.

**A share outside 0 to 100 isn't a refusal, because the `Share` type stops it first.** One that's written in your code doesn't compile, and one that's worked out at run time panics. So read a share from text with `abc.read_share(text)`, or check a `Percent` with `abc.Share.of(percent)`. Both give none for a bad one.

## Time and memory

The work for each boundary is linear. These figures were measured by hand, in programs built by `stet build`, and the times are for the shares 80 and 95 on a shared server.

- **Overall and by warehouse,** the list is rearranged in place, and one of 100,000 rows or more usually gets four cores. Ten million rows then typically take 35 to 60 ms, or about three times as long on one core, as inside a server's request. In 500,000 warehouses they take about 1.2 s. The list takes 24 bytes a row. The working tables usually add a few megabytes, but can pass a hundred with hundreds of tiny warehouses and dozens of shares.
- **By part,** 20 million rows take up to about 4 s, on one core. With the list's own 480 MB, the peak is 960 MB for one part, 1,110 MB for two million and 2,250 MB for 20 million. A limit doesn't raise it.

**Memory grows with warehouses times classes, so the answer itself can take gigabytes.** Every warehouse gets every class, even an empty one. These are the peaks for two million rows (48 MB) in about 490,000 warehouses, with one call of `warehouses()`:

| Shares | `classify_by_warehouse` | `classify_by_part` |
|-:|-:|-:|
| 2 | 260 MB | 320 MB |
| 9 | 740 MB | 500 MB |
| 99 | 9.3 GB | 2.8 GB |

To size a job, multiply its warehouses by its classes. By warehouse, allow 140 to 210 bytes for each, on top of the list. By part, allow 50 to 60 bytes, on top of what classifying takes, which was about 240 MB here.

**Some warehouse numbers make `classify_by_warehouse` slow.** Numbers that don't all lie within a range of 256 are looked up by a hash, and some sets of them collide. With 256 warehouses, the slowest sets that we know take about 10 to 35 times as long as consecutive numbers, which is 1 to 2 s for 10 million rows. Numbers 1,346,269 apart are one such set, and some unevenly spaced numbers below 524,000 are another.

## What's proved

These are proved for any list, shares and limit, on one core and on four. None rests on a check of the answer at run time. The claims are in abc.stet, by_part.stet and laws.stet.

These hold in all three ways. By warehouse, they hold for the classes of each warehouse.
- There's a class for each share and one for the rest, and nothing in a class outranks anything in an earlier one. The classes up to each share hold just enough to reach it, except that a limit may leave the top class short.
- No row is lost, repeated or altered. Each class has the total and the cutoff of what's in it, and the totals add exactly to the whole.
- Input is refused exactly when and as [Refusals](#refusals) lists.
- Classifying, `classes`, `warehouses`, `look_up` and `read_share` always end, and never panic.
- Each warehouse that has rows is listed once, lowest number first, with the total of its rows.

These are proved as well:
- Overall, the order of the list never changes which rows a class has.
- By warehouse, each warehouse gets the classes that `classify` would give its rows alone.
- By part, each part is listed once, with the exact sum and count of its rows, which are all in its class. A lookup gives that class and those figures, or none exactly when no row has the number. Each warehouse has the right count and value in every class, and those values add up to the class's total.
- With a limit and at least one share, the top class never has more rows than the limit, and keeps its parts in rank order up to the first that doesn't fit. The rest move to the second class, and no later class changes. With no shares, or a top class that's already within the limit, no class changes.
- `read_share` reads back every share as it's printed, and any share that it returns is the number in the text.

The proofs don't rule out running out of memory or stack. They take the claims of Stet's own libraries as given, and that its parallel loops give the results of plain ones.

## What's only tested

- Linear work is only tested, and so is the quickness of a lookup. The tests count steps and comparisons for many shapes and orders of stock, including some that are made to spoil the pivots.
- Tests check that an ordinary large list uses the four-core code.
- The wording of a refusal is only tested, and so is `read_share` on other spellings, such as "80" for "80.0000".

Tests also compare all three ways with plain versions that sort, and scripts check the answers for millions of rows. To work on the package, start with AGENTS.md, which says where the code, tests and benchmarks are.
