# abc: where the money sits

A Stet package that splits millions of stock items into value classes, such as the few that make up 80% of the spending, without sorting them. It partitions the list in place, and follows only the pieces that hold a class boundary.

Add it to your project with `stet add PATH/TO/THIS/FOLDER stock/abc`, and then:

```stet
import stock/abc { Item }

fn main() {
  items: List<Item> = [
    Item { number: 1, value: 30 },
    Item { number: 2, value: 500 },
    Item { number: 3, value: 10 },
    Item { number: 4, value: 90 },
    Item { number: 5, value: 320 },
    Item { number: 6, value: 50 },
  ]

  split = abc.classify(items, [80, 95])
  for class in split.classes() {
    cutoff = class.cutoff else continue  // An empty class has none.
    Console.print("{class.items.size} items worth {class.total}, down to {cutoff}")
  }
}
```
```text
2 items worth 820, down to 320
2 items worth 140, down to 50
2 items worth 40, down to 10
```

demo/main.stet is a longer example, with warehouses. Build it with `stet build demo/main.stet -o tmp/demo`.

## The calls

| Call | What it does |
|-|-|
| `classify(items, shares)` | Classifies all the items together, and returns a `Split`. |
| `split.classes()` | Returns the classes, most valuable first. Each has `items` (a slice, in no particular order), `total` and `cutoff` (its lowest value). |
| `classify_by_warehouse(items, shares)` | Classifies each warehouse against its own total, and returns a `WarehouseSplit`. |
| `split.warehouses()` | Returns each warehouse's `number`, `total` and `classes`, lowest number first. |
| `split.total`, `split.into_items()` | On either kind of split, the whole value, and the rearranged list. |

- An `Item` has a `number`, a whole-number `value` and a `warehouse`, which is 0 if you leave it out. Totals are `i128`s, so no list overflows them.
- Shares are cumulative percentages from 0 to 100, with up to four decimal places. Read one from text with `abc.read_share(text)`. There's a class for each share, and a last one for the rest.
- Items rank by value, and ties go to the lower item number. A class ends with the first item that brings the running total to its share. So a class is empty if the one before has already reached that share, and items that tie with a cutoff may be in a later class.
- Both calls fail with a `Refusal`: `:negative_value(item)`, or `:shares_out_of_order` if a share is less than the one before it.
- The split takes over your list. If you go on using your own variable, even to handle a refusal, the list is copied first.

## Speed

The work for each boundary is linear, and the list is never copied.

- **A list of 100,000 items or more uses four cores.** One pass adds up the items in narrow bands of value, for each warehouse, which shows the bands that hold a boundary. One partition then moves every item to its warehouse and class, and only those bands are followed further. The speed of memory sets the pace, and the tables take a few megabytes.
- **One core does the rest:** a shorter list or band, and most lists with over 256 warehouses. Its pivots come from a small sample, and after two poor ones in a row the median of medians takes over.

The result is the same on any number of cores. `STET_CORES=1` keeps a program to one, where a large list takes about three times as long.

These times are for 10 million items and the shares `[80, 95]`, on four cores of an AMD EPYC:

| Stock | Classifying | Sorting with `sort_by`, on one core |
|-|-:|-:|
| A fifth of the items have 80% of the value | 18 ms | 700 ms |
| The same, in 50 warehouses | 18 ms | 840 ms |
| The same, in 500,000 warehouses | 510 ms | 650 ms |
| Only four different values | 27 ms | 700 ms |
| Already in rank order | 10 ms | 15 ms |
| Copies of one item | 100 ms | 16 ms |

To repeat them, build test/millions.stet and run it with the argument `10000000`. bench/review.stet times a distributor's review of lists of 20 million items in 60 warehouses. Each takes about 34 ms, and the program's peak is 2% more than the list.

## What's proved, and what's tested

Proved for every call that returns or is refused, with or without warehouses:
- Input is refused exactly when a value is negative or the shares fall.
- The classes together hold exactly the items that were given, with none lost, repeated or altered.
- The class totals add exactly to the sum of the values. By warehouse, they add to the warehouse's total, and those add to the whole.

On four cores, one step of the last two is checked on every call, which would panic if it failed: that the warehouses' sizes and totals, as read from the bands, add up to the whole list's.

Also proved, of two of the parts: the comparison of items is a total order by value, item number and warehouse, and a share is turned into the least whole amount that reaches it.

Only tested, against a plain version that sorts, on generated lists and on two million items (the four-core code meets generated lists through a comparison with the one-core code):
- Each item is in the right class and the right warehouse's group, so that each boundary ends the shortest leading set that reaches its share.
- Each class's own total and cutoff are those of its items.

That the one-core work is linear is tested by counting comparisons, with an adversary that spoils every pivot. The four-core code hands over to it when a round fails to drop a quarter of the items, but no test counts that code's work. Some indexes and sums are checked at run time, and not proved safe. No test makes one of them fail through the public calls.
