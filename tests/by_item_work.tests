// Counts the steps of classifying overall and by warehouse, and checks that a large list takes
// the four-core path.

import abc { Item, Percent, Share, classify, classify_by_warehouse }
import random
import tasks
import ../inner/census { sampled_places }
import ../inner/classes { divide }
import ../inner/grid { Grid, window_size }
import ../inner/item { Scope, ranks_before }
import ../inner/stock { Order, Shape, stock, worth }
import ../inner/warehouses { group_by_warehouse }
import ../inner/wide { min_wide_size }

// The one-core code compares each item at least once, so few comparisons show that the four cores
// did the work. A round locates each item twice, to count it and to move it, and a window that's
// cut short counts as a whole one.
fn classify_on_four_cores(take items: List<Item>, scope: Scope) {
  tested claim divide never called and group_by_warehouse never called
  tested claim ranks_before.calls.size <= old items.size / 4
  tested claim Grid.locate.calls.size * window_size <= 3 * old items.size

  match scope {
    :whole => _ = classify(items, [80, 95])
    :by_warehouse => _ = classify_by_warehouse(items, [80, 95])
  }
}

test "an ordinary large list leaves little to the one-core code" {
  set_time_limit(120s)
  shape =
    each(Shape.uniform, :long_tail, :one_giant, :same_value, :rising, :falling, :peak, :sawtooth)
  classify_on_four_cores(stock(shape, min_wide_size, 1), each(Scope.all))
}

test "four cores take a list whose warehouses are far apart, or too small to be in a sample" {
  set_time_limit(120s)
  step = each(1, 1 << 40)
  var items = stock(:long_tail, min_wide_size, 1)
  for edit item in items { item.warehouse *= step }
  sampled = sampled_places(items.size)
  unsampled = List.filled_by(100, at => at).filter(at => not sampled.has(at))
  for number in 1..=50 { items[unsampled[number]].warehouse = -number * step }
  classify_on_four_cores(items, :by_warehouse)
}

test "four cores take a list that goes through five warehouses in turn, of which one has closed" {
  set_time_limit(120s)
  var items = stock(:uniform, 102_400, 1)
  for at, edit item in items {
    item.warehouse = at % 5
    if item.warehouse == 0 { item.value = 0 }
  }

  classify_on_four_cores(items, each(Scope.all))
}

test "four cores take a list that repeats with any period, even one that divides its size" {
  set_time_limit(120s)
  period = each(2..=12)
  odd_one = each(0, period / 2, period - 1)
  var items = stock(:uniform, min_wide_size.round_up(1024 * period), 1)
  for at in odd_one..items.size by period { items[at].value = 0 }
  classify_on_four_cores(items, :whole)
}

// Returns evenly spaced shares that make this many classes.
fn even_shares(count: Size) -> List<Share> {
  List.filled_by(count - 1, at => Share(Percent.units((at + 1) * 1_000_000 / count)))
}

// A test's CPU time is a count of calls and passes of loops, so this limits every kind of work, and
// is the same on any machine. Ordinary stock takes about a quarter of what's allowed.
fn expect_linear_work(items: [Item], scope: Scope, shares: [Share]) {
  groups = if scope is :whole { 1 } else { Set.of(items.map(each => each.warehouse)).size }

  // Each item and each boundary gets the same. Grouping on one core also sets up at most one table
  // of buckets for each warehouse.
  allowed = 1us * (items.size + groups * shares.size) / 2 + 20us * groups
  total = tasks.isolated(limits: tasks.Limits { cpu: :total(allowed) }, () => match scope {
    :whole => classify(items, shares).total
    :by_warehouse => classify_by_warehouse(items, shares).total
  })

  expect total == worth(items)
}

test "a depot's dead stock, listed ahead of many small shops, takes linear work" {
  set_time_limit(120s)
  var items = stock(:uniform, 400_000, 1)
  for at, edit item in items {
    item.warehouse = at % 251
    if at < 380_000 { item = Item { ..item, value: 0, warehouse: 900 } }
  }

  expect_linear_work(items, :by_warehouse, even_shares(100))
}

// Drawn numbers lean toward the small, so these name the sizes that take different paths.
table Length | items: Size {
  short      | min_wide_size - 1
  long       | 4 * min_wide_size
}

table Chain | shops: Size {
  local     | 4
  regional  | 250
  national  | 5000
  stalls    | 50_000
}

// If a firm has a depot, its dead stock is the first 95% of the list as it's made.
data Firm {
  shape: Shape,
  length: Length,
  chain: Chain,
  number_bits: Int where 8 <= it <= 64,
  has_depot: Bool,
  order: Order,
  seed: Int,
}

fn Firm.items(self) -> List<Item> {
  var rng = random.new(@seed), items = stock(@shape, @length.items, @seed)
  numbers = List.filled_by(@chain.shops, _ => Int.wrap(rng.next()) >> (64 - @number_bits))
  for edit item in items { item.warehouse = numbers[rng.below(numbers.size)] }
  if @has_depot {
    (warehouse, end) = (numbers.max() else never, items.size * 19 / 20)
    for edit item in items[..end] { item = Item { ..item, value: 0, warehouse } }
  }

  @order.apply(edit items)
  items
}

test "any firm's stock takes linear work, in any order" (firm: Firm) {
  set_time_limit(120s)
  items = firm.items()
  for scope in Scope.all {
    for class_count in [2, 100] { expect_linear_work(items, scope, even_shares(class_count)) }
  }
}

test "thousands of tiny warehouses whose numbers are scattered take linear work" {
  set_time_limit(120s)
  firm = Firm {
    shape: :huge,
    length: :long,
    chain: :stalls,
    number_bits: 29,
    has_depot: false,
    order: :cheapest_first,
    seed: 1000,
  }

  expect_linear_work(firm.items(), :by_warehouse, [50])
}

test "warehouses that need every level of the grouping to be told apart take linear work" {
  set_time_limit(120s)
  var items = stock(:uniform, each(6000, 24_000), 1)
  for at, edit item in items {
    level = at % 24
    item.warehouse = ((at / 24) << 53) + if level < 6 { 1 << (level * 9 + 1) } else { 0 }
  }

  expect_linear_work(items, :by_warehouse, [50])
}
