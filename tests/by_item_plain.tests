// Compares the classes overall and by warehouse with those of a plain version, which shares no code
// with the package.

import abc { Class, Item, Share, classify, classify_by_warehouse }
import ../inner/stock { Shape, StockSize, ranked, stock, worth }
import ../inner/wide { min_wide_size }

// The plain version: sort everything, and take items until each share is reached.
fn plain_classes(items: [Item], shares: [Share]) -> List<List<Item>> {
  in_order = ranked(items)
  whole = worth(items)
  var plain = List<List<Item>>(), taken = 0, spent: i128 = 0
  for wanted in shares {
    start = taken
    while spent * 100 * 10_000 < whole * wanted.units {
      spent += in_order[taken].value
      taken += 1
    }

    plain.push(copy in_order[start..taken])
  }

  plain.push(copy in_order[taken..])
  plain
}

fn expect_plain_classes(actual: [Class], items: [Item], shares: [Share]) {
  plain = plain_classes(items, shares)
  expect actual.map(class => ranked(class.items)) == plain
  expect actual.map(class => class.total) == plain.map(members => worth(members))
  expect actual.map(class => class.cutoff) == plain.map(members => members.last()?.value)
}

test "any items get the plain version's classes, or are refused" (
  items: List<Item>,
  shares: List<Share>,
) {
  if items.any(each => each.value < 0) { expect classify(items, []) fails :negative_value(_) }

  valid = items.filter(each => each.value >= 0)
  expect_plain_classes(classify(valid, shares.sorted()).classes(), valid, shares.sorted())
}

test "made-up stock gets the plain version's classes" (
  shape: Shape,
  size: StockSize,
  seed: Int,
  shares: List<Share>,
) {
  items = stock(shape, size, seed)
  expect_plain_classes(classify(items, shares.sorted()).classes(), items, shares.sorted())
}

test "a few thousand items of every shape get the plain version's classes" {
  items = stock(each(Shape.all), 3000, 1)
  shares: List<Share> = [0.0001, 50, 80, 80, 95, 99.9999, 100]
  expect_plain_classes(classify(items, shares).classes(), items, shares)
}

fn expect_plain_warehouses(items: [Item], shares: [Share]) {
  split = classify_by_warehouse(copy items, shares)
  numbers = Set.of(items.map(each => each.warehouse)).keys().sorted()
  expect split.warehouses().map(each => each.number) == numbers
  for warehouse in split.warehouses() {
    own = items.filter(each => each.warehouse == warehouse.number)
    expect warehouse.total == worth(own)
    expect_plain_classes(warehouse.classes, own, shares)
  }
}

test "any warehouse gets the plain version's classes" (items: List<Item>, shares: List<Share>) {
  expect_plain_warehouses(items.filter(each => each.value >= 0), shares.sorted())
}

test "each warehouse of made-up stock gets the plain version's classes" (
  shape: Shape,
  size: StockSize,
  seed: Int,
  shares: List<Share>,
) {
  expect_plain_warehouses(stock(shape, size, seed), shares.sorted())
}

test "every shape gets the plain version's classes, at the size where four cores take over" {
  set_time_limit(120s)
  items = stock(each(Shape.all), min_wide_size, 1)
  shares: List<Share> = [0, 0.0001, 50, 80, 80, 95, 99.9999, 100]
  expect_plain_classes(classify(items, shares).classes(), items, shares)
  expect_plain_warehouses(items, shares)
}
