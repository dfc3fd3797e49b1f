// Classifies millions of items, checks the classes against a full sort, and prints both times.
// An argument sets the number of items.
import abc { Class, Item, Share }
import random

const shares: List<Share> = [80, 95]

type Shape = long_tail | uniform | few_values | rising | falling | identical

fn stock(shape: Shape, size: Size, warehouses: Int) -> List<Item> {
  var rng = random.new(1)
  List.filled_by(size, number => {
    value = match shape {
      // With this spread, about a fifth of the items have 80% of the value.
      :long_tail => (9.0 + 1.7 * rng.normal()).exp().to_int() else panic("a value fits in an Int")
      :uniform => rng.below(1_000_000)
      :few_values => rng.below(4)
      :rising => number
      :falling => size - number
      :identical => 5
    }

    Item {
      number: if shape is :identical { 0 } else { number },
      value,
      warehouse: rng.below(warehouses),
    }
  })
}

fn rank(item: Item) -> (Int, Int, Int) { (item.warehouse, -item.value, item.number) }

// Panics unless these are the classes of `ranked`, which is one warehouse's items in rank order.
fn verify(classes: [Class], ranked: [Item]) {
  whole = ranked.sum(item => i128(item.value))
  var taken = 0, spent: i128 = 0
  for at, class in classes {
    start = taken
    spent_before = spent
    while taken < ranked.size
        and (at == shares.size or spent * 1_000_000 < whole * shares[at].units) {
      spent += ranked[taken].value
      taken += 1
    }

    members = ranked[start..taken]
    if class.items.sorted_by(rank) != members { panic("class {at} has the wrong items") }
    if class.total != spent - spent_before { panic("class {at} has the wrong total") }
    if class.cutoff != members.last()?.value { panic("class {at} has the wrong cutoff") }
  }

  if taken != ranked.size { panic("some items have no class") }
}

fn run(shape: Shape, size: Size, warehouses: Int) {
  var ranked = stock(shape, size, warehouses)
  items = copy ranked
  sort_start = Clock.monotonic()
  ranked.sort_by(rank)
  start = Clock.monotonic()
  var time = 0s
  if warehouses == 1 {
    split = abc.classify(items, shares)
    time = Clock.monotonic() - start
    verify(split.classes(), ranked)
  } else {
    split = abc.classify_by_warehouse(items, shares)
    time = Clock.monotonic() - start
    expected = ranked.chunks_by(item => item.warehouse)
    actual = split.warehouses()
    if actual.size != expected.size { panic("the number of warehouses is wrong") }
    for at, warehouse in actual { verify(warehouse.classes, expected[at]) }
  }

  label = "{shape.name}, {warehouses.with_noun("warehouse", "warehouses")}"
  Console.print("{label.pad_end(32)} {time.ms()} ms, and {(start - sort_start).ms()} ms to sort")
}

fn main() {
  size = match Env.args() {
    [] => 2_000_000
    [count] => count.to_int() else panic("the argument is a number of items")
    else => panic("there's one argument at most")
  }

  Console.print("{size.with_commas()} items")
  for shape in Shape.all { run(shape, size, 1) }
  for warehouses in [50, 5000, 500_000] { run(:long_tail, size, warehouses) }
}
