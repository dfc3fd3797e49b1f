import random
import tasks
import ./inner/census { sampled_places }
import ./inner/grid { Grid, window_size }
import ./inner/stock { Order, Shape, StockSize, listed, ranked, stock, worth }
import ./inner/warehouses { group_by_warehouse }

// Numbers the items from 1.
fn valued(values: [Int]) -> List<Item> {
  List.filled_by(values.size, at => Item { number: at + 1, value: values[at] })
}

fn numbers_in(split: Split) -> List<List<Int>> {
  split.classes().map(class => class.items.map(each => each.number).sorted())
}

// Returns each class's item numbers, total and cutoff.
fn outline(ordered: [Class]) -> List<(List<Int>, i128, Int?)> {
  ordered.map(class => (class.items.map(each => each.number).sorted(), class.total, class.cutoff))
}

test "the usual three classes" {
  split = classify(valued([30, 500, 10, 90, 320, 50]), [80, 95])
  expect numbers_in(split) == [[2, 5], [4, 6], [1, 3]]
  expect split.classes().map(class => class.total) == [820, 140, 40]
  expect split.classes().map(class => class.cutoff) == [320, 50, 10]
  expect split.total == 1000
}

test "a class ends as soon as it reaches its share, and not a cent before" {
  expect numbers_in(classify(valued([800, 200]), [80])) == [[1], [2]]
  expect numbers_in(classify(valued([800, 201]), [80])) == [[1, 2], []]
}

test "ties go to the lower item number" {
  split = classify(valued([5, 5, 5, 5]).reversed(), [50])
  expect numbers_in(split) == [[1, 2], [3, 4]]
  expect split.classes().map(class => class.cutoff) == [5, 5]
}

test "a tie between rows with one item number goes to the lower warehouse" {
  split = classify(listed([(7, 10, 3), (7, 10, -2), (7, 10, 1), (6, 10, 9)]), [50])
  expect outline(split.classes()) == [([6, 7], 20, 10), ([7, 7], 20, 10)]
  expect split.classes().map(class => ranked(class.items))
    == [listed([(6, 10, 9), (7, 10, -2)]), listed([(7, 10, 1), (7, 10, 3)])]
}

test "identical rows each count alone" {
  row = Item { number: 7, value: 5, warehouse: 1 }
  split = classify([row, row, row], [50])
  expect outline(split.classes()) == [([7, 7], 10, 5), ([7], 5, 5)]
}

test "an item that passes two shares leaves a class empty" {
  split = classify(valued([1, 98, 1]), [80, 95])
  expect numbers_in(split) == [[2], [], [1, 3]]
  expect split.classes()[1].total == 0 and split.classes()[1].cutoff is none
}

test "items that are worth nothing are always in the last class" {
  expect numbers_in(classify(valued([0, 3, 0]), [0, 100])) == [[], [2], [1, 3]]
  expect numbers_in(classify(valued([0, 0]), [80, 100])) == [[], [], [1, 2]]
}

test "no items give empty classes, and no shares give one class" {
  expect numbers_in(classify([], [80, 95])) == [[], [], []]
  expect numbers_in(classify(valued([1, 2]), [])) == [[1, 2]]
}

test "totals are exact beyond the largest Int" {
  most = Int.max_value()
  split = classify(valued([most, most, most, 1]), [66.6666])
  expect split.classes().map(class => class.total) == [i128(most) * 2, i128(most) + 1]
}

test "the first negative value is refused, by name" {
  refusal = Refusal.negative_value(Item { number: 2, value: -1 })
  expect classify(valued([9, -1, Int.min_value()]), [80]) fails :negative_value(Item {
    number: 2,
    ..,
  })

  expect "{refusal}" == "item 2 in warehouse 0 has the negative value -1"
}

test "shares that aren't cumulative are refused" {
  expect classify(valued([1]), [80, 15, 5]) fails :shares_out_of_order
  expect "{Refusal.shares_out_of_order}".contains("cumulative")
}

test "shares that fall are reported ahead of a negative value" {
  expect classify(valued([-1]), [95, 80]) fails :shares_out_of_order
  expect classify_by_warehouse(valued([-1]), [95, 80]) fails :shares_out_of_order
}

test "a share is read from text exactly, or not at all" {
  expect ["0", "99.5", "100"].map(text => read_share(text)?.units) == [0, 995_000, 1_000_000]
  expect ["80.00000", "1e-4"].map(text => read_share(text)?.units) == [800_000, 1]
  expect read_share(each("100.0001", "-1", "80.00001", "80%", "")) is none
}

test "the list comes back in the order of its classes" {
  items = classify(valued([1, 90, 9]), [90, 99]).into_items()
  expect items.map(each => each.number) == [2, 3, 1]
}

// The plain version: sort everything, and take items until each share is reached.
fn plain_classes(items: [Item], shares: [Share]) -> List<List<Item>> {
  in_order = ranked(items)
  whole = worth(items)
  var plain = List<List<Item>>(), taken = 0, spent: i128 = 0
  for wanted in shares {
    start = taken
    while spent * 100 * 10_000 < whole * wanted.units {
      spent += in_order[taken].value
      taken += 1
    }

    plain.push(copy in_order[start..taken])
  }

  plain.push(copy in_order[taken..])
  plain
}

fn expect_plain_classes(actual: [Class], items: [Item], shares: [Share]) {
  plain = plain_classes(items, shares)
  expect actual.map(class => ranked(class.items)) == plain
  expect actual.map(class => class.total) == plain.map(members => worth(members))
  expect actual.map(class => class.cutoff) == plain.map(members => members.last()?.value)
}

test "any items get the plain version's classes, or are refused" (
  items: List<Item>,
  shares: List<Share>,
) {
  if items.any(each => each.value < 0) { expect classify(items, []) fails :negative_value(_) }

  valid = items.filter(each => each.value >= 0)
  expect_plain_classes(classify(valid, shares.sorted()).classes(), valid, shares.sorted())
}

test "made-up stock gets the plain version's classes" (
  shape: Shape,
  size: StockSize,
  seed: Int,
  shares: List<Share>,
) {
  items = stock(shape, size, seed)
  expect_plain_classes(classify(items, shares.sorted()).classes(), items, shares.sorted())
}

test "a few thousand items of every shape get the plain version's classes" {
  items = stock(each(Shape.all), 3000, 1)
  shares: List<Share> = [0.0001, 50, 80, 80, 95, 99.9999, 100]
  expect_plain_classes(classify(items, shares).classes(), items, shares)
}

test "an item that's minor overall can be in its own warehouse's top class" {
  items = [
    Item { number: 1, value: 900, warehouse: 7 },
    Item { number: 1, value: 9, warehouse: -2 },
    Item { number: 2, value: 100, warehouse: 7 },
    Item { number: 2, value: 1, warehouse: -2 },
  ]

  split = classify_by_warehouse(items, [80])
  expect split.total == 1010
  expect split.warehouses().map(each => (each.number, each.total)) == [(-2, 10), (7, 1000)]
  expect split.warehouses().map(each => each.classes[0].cutoff) == [9, 900]
  expect split.into_items() == [items[1], items[3], items[0], items[2]]
}

test "a warehouse that's worth nothing is listed, with its items in the last class" {
  (least, most) = (Int.min_value(), Int.max_value())
  items = listed([(1, 0, most), (2, 8, least), (3, 0, most), (4, 2, least)])
  split = classify_by_warehouse(items, [80, 100])
  found = split.warehouses()
  expect found.map(each => (each.number, each.total)) == [(least, 10), (most, 0)]
  expect outline(found[0].classes) == [([2], 8, 8), ([4], 2, 2), ([], 0, none)]
  expect outline(found[1].classes) == [([], 0, none), ([], 0, none), ([1, 3], 0, 0)]
}

test "a warehouse may be worth more than a row can hold" {
  most = Int.max_value()
  split = classify_by_warehouse(listed([(1, most, 1), (2, most, 1), (3, 1, 1), (1, most, 2)]), [50])
  expect split.total == 27_670_116_110_564_327_422
  expect split.warehouses().map(each => (each.number, outline(each.classes))) == [
    (1, [([1, 2], 18_446_744_073_709_551_614, most), ([3], 1, 1)]),
    (2, [([1], most, most), ([], 0, none)]),
  ]
}

test "classifying by warehouse refuses a negative value, and shares that fall" {
  expect classify_by_warehouse(valued([9, -1]), [80]) fails :negative_value(Item { number: 2, .. })
  expect classify_by_warehouse([], [95, 80]) fails :shares_out_of_order
}

test "by warehouse, the refusal names the list's first negative row, whatever its warehouse" {
  items = listed([(1, 5, 1), (2, -1, 9), (3, -50, 1)])
  expect classify_by_warehouse(items, [80]) fails :negative_value(Item {
    number: 2,
    value: -1,
    warehouse: 9,
  })
}

fn expect_plain_warehouses(items: [Item], shares: [Share]) {
  split = classify_by_warehouse(copy items, shares)
  numbers = Set.of(items.map(each => each.warehouse)).keys().sorted()
  expect split.warehouses().map(each => each.number) == numbers
  for warehouse in split.warehouses() {
    own = items.filter(each => each.warehouse == warehouse.number)
    expect warehouse.total == worth(own)
    expect_plain_classes(warehouse.classes, own, shares)
  }
}

test "any warehouse gets the plain version's classes" (items: List<Item>, shares: List<Share>) {
  expect_plain_warehouses(items.filter(each => each.value >= 0), shares.sorted())
}

test "each warehouse of made-up stock gets the plain version's classes" (
  shape: Shape,
  size: StockSize,
  seed: Int,
  shares: List<Share>,
) {
  expect_plain_warehouses(stock(shape, size, seed), shares.sorted())
}

// The last of these is worth as much as all the others. test/millions.stet has more large lists.
fn enough_for_several_cores() -> List<Item> {
  List.filled_by(min_wide_size + 1, number => {
    Item { number, value: if number == min_wide_size { number } else { 1 }, warehouse: number % 2 }
  })
}

test "a list that's large enough for several cores is cut at its shares" {
  split = classify(enough_for_several_cores(), [50, 75])
  expect split.total == 200_000
  expect split.classes().map(class => class.items.size) == [1, 50_000, 50_000]
  expect split.classes().map(class => class.cutoff) == [100_000, 1, 1]
  expect split.classes()[1].items.all(each => each.number < 50_000)

  by_warehouse = classify_by_warehouse(split.into_items(), [50])
  expect by_warehouse.total == 200_000
  expect by_warehouse.warehouses().map(each => each.classes[0].items.size) == [1, 25_000]
}

test "falling shares and a negative value are refused in a list that's large enough for four cores" {
  var items = enough_for_several_cores()
  expect classify(items, [95, 80]) fails :shares_out_of_order
  items[40_000].value = -1
  items[90_000].value = -2
  expect classify(items, [80]) fails :negative_value(Item { number: 40_000, .. })
  expect classify_by_warehouse(items, [80]) fails :negative_value(Item { number: 40_000, .. })
}

test "256 warehouses, which fit the four-core tables, get the same classes as 257" {
  set_time_limit(120s)
  count = each(256, 257)
  items =
    List.filled_by(400 * count, number => Item { number, value: 1, warehouse: number % count })
  split = classify_by_warehouse(items, [25])
  expect split.warehouses().map(each => each.number) == List.filled_by(count, at => at)
  for warehouse in split.warehouses() {
    own = List.filled_by(400, at => at * count + warehouse.number)
    expect outline(warehouse.classes) == [(copy own[..100], 100, 1), (copy own[100..], 300, 1)]
  }
}

test "every shape gets the plain version's classes, at the size where four cores take over" {
  set_time_limit(120s)
  items = stock(each(Shape.all), min_wide_size, 1)
  shares: List<Share> = [0, 0.0001, 50, 80, 80, 95, 99.9999, 100]
  expect_plain_classes(classify(items, shares).classes(), items, shares)
  expect_plain_warehouses(items, shares)
}

// The one-core code compares each item at least once, so few comparisons show that the four cores
// did the work. A round locates each item twice, to count it and to move it, and a window that's
// cut short counts as a whole one.
fn classify_on_four_cores(take items: List<Item>, scope: Scope) {
  tested claim divide never called and group_by_warehouse never called
  tested claim ranks_before.calls.size <= old items.size / 4
  tested claim Grid.locate.calls.size * window_size <= 3 * old items.size

  match scope {
    :whole => _ = classify(items, [80, 95])
    :by_warehouse => _ = classify_by_warehouse(items, [80, 95])
  }
}

test "an ordinary large list leaves little to the one-core code" {
  set_time_limit(120s)
  shape =
    each(Shape.uniform, :long_tail, :one_giant, :same_value, :rising, :falling, :peak, :sawtooth)
  classify_on_four_cores(stock(shape, min_wide_size, 1), each(Scope.all))
}

test "four cores take a list whose warehouses are far apart, or too small to be in a sample" {
  set_time_limit(120s)
  step = each(1, 1 << 40)
  var items = stock(:long_tail, min_wide_size, 1)
  for edit item in items { item.warehouse *= step }
  sampled = sampled_places(items.size)
  unsampled = List.filled_by(100, at => at).filter(at => not sampled.has(at))
  for number in 1..=50 { items[unsampled[number]].warehouse = -number * step }
  classify_on_four_cores(items, :by_warehouse)
}

test "four cores take a list that goes through five warehouses in turn, of which one has closed" {
  set_time_limit(120s)
  var items = stock(:uniform, 102_400, 1)
  for at, edit item in items {
    item.warehouse = at % 5
    if item.warehouse == 0 { item.value = 0 }
  }

  classify_on_four_cores(items, each(Scope.all))
}

test "four cores take a list that repeats with any period, even one that divides its size" {
  set_time_limit(120s)
  period = each(2..=12)
  odd_one = each(0, period / 2, period - 1)
  var items = stock(:uniform, min_wide_size.round_up(1024 * period), 1)
  for at in odd_one..items.size by period { items[at].value = 0 }
  classify_on_four_cores(items, :whole)
}

// Returns evenly spaced shares that make this many classes.
fn even_shares(count: Size) -> List<Share> {
  List.filled_by(count - 1, at => Share(Percent.units((at + 1) * 1_000_000 / count)))
}

// A test's CPU time is a count of calls and passes of loops, so this limits every kind of work, and
// is the same on any machine. Ordinary stock takes about a quarter of what's allowed.
fn expect_linear_work(items: [Item], scope: Scope, shares: [Share]) {
  groups = if scope is :whole { 1 } else { Set.of(items.map(each => each.warehouse)).size }

  // Each item and each boundary gets the same. Grouping on one core also sets up at most one table
  // of buckets for each warehouse.
  allowed = 1us * (items.size + groups * shares.size) / 2 + 20us * groups
  total = tasks.isolated(limits: tasks.Limits { cpu: :total(allowed) }, () => match scope {
    :whole => classify(items, shares).total
    :by_warehouse => classify_by_warehouse(items, shares).total
  })

  expect total == worth(items)
}

test "a depot's dead stock, listed ahead of many small shops, takes linear work" {
  set_time_limit(120s)
  var items = stock(:uniform, 400_000, 1)
  for at, edit item in items {
    item.warehouse = at % 251
    if at < 380_000 { item = Item { ..item, value: 0, warehouse: 900 } }
  }

  expect_linear_work(items, :by_warehouse, even_shares(100))
}

// Drawn numbers lean toward the small, so these name the sizes that take different paths.
table Length | items: Size {
  short      | min_wide_size - 1
  long       | 4 * min_wide_size
}

table Chain | shops: Size {
  local     | 4
  regional  | 250
  national  | 5000
  stalls    | 50_000
}

// If a firm has a depot, its dead stock is the first 95% of the list as it's made.
data Firm {
  shape: Shape,
  length: Length,
  chain: Chain,
  number_bits: Int where 8 <= it <= 64,
  has_depot: Bool,
  order: Order,
  seed: Int,
}

fn Firm.items(self) -> List<Item> {
  var rng = random.new(@seed), items = stock(@shape, @length.items, @seed)
  numbers = List.filled_by(@chain.shops, _ => Int.wrap(rng.next()) >> (64 - @number_bits))
  for edit item in items { item.warehouse = numbers[rng.below(numbers.size)] }
  if @has_depot {
    (warehouse, end) = (numbers.max() else never, items.size * 19 / 20)
    for edit item in items[..end] { item = Item { ..item, value: 0, warehouse } }
  }

  @order.apply(edit items)
  items
}

test "any firm's stock takes linear work, in any order" (firm: Firm) {
  set_time_limit(120s)
  items = firm.items()
  for scope in Scope.all {
    for class_count in [2, 100] { expect_linear_work(items, scope, even_shares(class_count)) }
  }
}

test "thousands of tiny warehouses whose numbers are scattered take linear work" {
  set_time_limit(120s)
  firm = Firm {
    shape: :huge,
    length: :long,
    chain: :stalls,
    number_bits: 29,
    has_depot: false,
    order: :cheapest_first,
    seed: 1000,
  }

  expect_linear_work(firm.items(), :by_warehouse, [50])
}

test "warehouses that need every level of the grouping to be told apart take linear work" {
  set_time_limit(120s)
  var items = stock(:uniform, each(6000, 24_000), 1)
  for at, edit item in items {
    level = at % 24
    item.warehouse = ((at / 24) << 53) + if level < 6 { 1 << (level * 9 + 1) } else { 0 }
  }

  expect_linear_work(items, :by_warehouse, [50])
}
