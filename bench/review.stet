// Times a large distributor's stock review: 160 lists, each of 20 million items in 60 warehouses.
// Every other list is classified by warehouse, and a quarter have six shares in place of two. Only
// the classifying and the reading of the classes are timed.
//
// The arguments, all optional, are the number of lists, the items in each, and the kind of tail.
import abc { Class, Item, Share }
import random

const warehouse_count = 60
const usual_shares: List<Share> = [80, 95]
const detailed_shares: List<Share> = [50, 70, 80, 90, 95, 99]

// In each, about a fifth of the items hold 80% of the spending.
type Tail =
  | lognormal
  | pareto
  | coarse  // A Pareto tail in whole dollars, where four items in ten tie at the lowest price.

fn draw_value(edit rng: random.Rng, tail: Tail) -> Int {
  if rng.below(10) == 0 { return 0 }

  cents = match tail {
    :lognormal => (6.2 + 1.61 * rng.normal()).exp().ceil()
    :pareto => 100.0 * (1.0 - rng.float()).pow(-0.86)
    :coarse => 100.0 * (1.0 - rng.float()).pow(-0.86).floor()
  }

  cents.to_int() else panic("a value fits in an Int")
}

fn fresh_stock(size: Size, tail: Tail, seed: Int) -> List<Item> {
  // Warehouse n has 1/n as many items as the first.
  var lots = List<Int>()
  for number in 1..=warehouse_count { lots.grow_by(1200 / number, number) }

  var items = List.filled(size, Item { number: 0, value: 0 })
  items.parallel_chunks(100_000, (start, edit chunk) => {
    var rng = random.new(seed * size + start)
    for at, edit item in chunk {
      value = draw_value(edit rng, tail)
      item = Item { number: start + at, value, warehouse: lots[rng.below(lots.size)] }
    }
  })

  items
}

// Reads every class's size, total and cutoff into a number that two builds can be compared by.
fn digest(start: Int, classes: [Class]) -> Int {
  var hash = start
  for class in classes {
    for figure in [class.items.size, Int.wrap(class.total), class.cutoff else -1] {
      hash = hash *% 1_000_003 +% figure
    }
  }

  hash
}

// Returns the digest of the classes, and how long they took.
fn review(take items: List<Item>, shares: [Share], is_by_warehouse: Bool) -> (Int, Duration) {
  start = Clock.monotonic()
  if is_by_warehouse {
    split = abc.classify_by_warehouse(items, shares)
    var hash = 0
    for warehouse in split.warehouses() { hash = digest(hash, warehouse.classes) }
    (hash, Clock.monotonic() - start)
  } else {
    split = abc.classify(items, shares)
    (digest(0, split.classes()), Clock.monotonic() - start)
  }
}

fn main() {
  args = Env.args()
  lists = (args.get(0) else "160").to_int() else panic("the first argument is a number of lists")
  size = (args.get(1) else "20000000").to_int() else panic("the second is a number of items")
  tail = Tail.from_name(args.get(2) else "lognormal") else panic("the third is a kind of tail")

  kinds = ["whole, 2 shares", "by warehouse, 2 shares", "whole, 6 shares", "by warehouse, 6 shares"]
  var times = List.filled(kinds.size, List<Duration>()), hash = 0, total = 0s
  for list in 0..lists {
    is_by_warehouse = list % 2 == 1
    is_detailed = list % 8 >= 6
    shares = if is_detailed { detailed_shares } else { usual_shares }
    (own, time) = review(fresh_stock(size, tail, list), shares, is_by_warehouse)
    times[2 * Int(is_detailed) + Int(is_by_warehouse)].push(time)
    hash = hash *% 31 +% own
    total += time
  }

  for at, kind in kinds {
    median = times[at].sorted().get(times[at].size / 2) else continue
    Log.line("{kind}: {median}")
  }

  Log.line("{lists} lists in {total}, or {total / lists} each")
  Console.print("digest {hash}")
}
