import ./census { sampled_places }
import ./classes { divide, survey }
import ./grid { Grid, window_size }
import ./routes { Run }
import ./stock { Shape, StockSize, ranked, stock }

// Compares with the one-core version, which tests/by_item_plain.tests compares with a sort. The
// small limit makes pieces take further rounds, as they would in a list of millions.
fn expect_same_classes(given: [Item], scope: Scope, shares: [Share]) {
  var items = copy given
  groups = divide_widely(edit items, scope, shares, 8) else panic("the input is good")
  members = given.group_by(item => if scope is :whole { 0 } else { item.warehouse })
  expect groups.map(group => group.warehouse) == members.keys().sorted()

  var start = 0
  for group in groups {
    var plain = copy members[group.warehouse], end = 0
    expect group.division == divide(edit plain, survey(plain), shares)
    for extent in group.division.extents {
      expect ranked(items[start..start + extent.size]) == ranked(plain[end..end + extent.size])
      start += extent.size
      end += extent.size
    }
  }
}

test "any items get the same classes as on one core" (
  items: List<Item>,
  scope: Scope,
  shares: List<Share>,
) {
  expect_same_classes(items.filter(item => item.value >= 0), scope, shares.sorted())
}

test "made-up stock gets the same classes as on one core" (
  shape: Shape,
  size: StockSize,
  seed: Int,
  scope: Scope,
  shares: List<Share>,
) {
  expect_same_classes(stock(shape, size, seed), scope, shares.sorted())
}

test "every shape gets the same classes, with shares at both ends and repeated" {
  shares: List<Share> = [0, 0.0001, 50, 80, 80, 95, 99.9999, 100]
  expect_same_classes(stock(each(Shape.all), 3000, 1), each(Scope.all), shares)
}

test "warehouses of very unequal size get the same classes, however they're numbered and mixed" {
  step = each(1, -7, 1 << 50)
  var items = stock(:long_tail, 2000, 1)
  for at, edit item in items { item.warehouse = step * (60 / (1 + at * 7919 % 600)) }
  if each(false, true) { items.sort_by(item => -item.warehouse) }
  expect_same_classes(items, :by_warehouse, [80, 95])
}

test "a list with a negative value is left as it was" {
  given = stock(:uniform, 100, 1) + [Item { number: 0, value: -1 }]
  var items = copy given
  expect divide_widely(edit items, each(Scope.all), [80], 8) is none
  expect items == given
}

test "a sample that misleads doesn't change the classes" {
  var items = stock(each(Shape.long_tail, :few_values), 1600, 1)
  decoy = each(0, 1, 1 << 40)
  for at in sampled_places(items.size) {
    items[at] = Item { number: at, value: decoy, warehouse: 500 }
  }

  expect_same_classes(items, each(Scope.all), [50, 80, 99.9999, 100])
}

// Counts all the kinds of work that finding one boundary takes. A round locates each item twice,
// and the rounds shrink by a quarter, so together they take at most eight passes.
fn divide_linearly(edit items: [Item], scope: Scope, share: Share) {
  spec size = old items.size
  tested claim before take_census(piece) { piece.size == size or piece.size * 4 < size * 3 }
  tested claim Grid.locate.calls.size * window_size <= 8 * size
  tested claim ranks_before.calls.size <= 15 * size
  tested claim Run.goes.calls.size <= size / 2

  _ = divide_widely(edit items, scope, [share], 1000) else panic("the input is good")
}

test "the work grows no faster than the list, for any shape of stock" {
  set_time_limit(120s)
  var items = stock(each(Shape.all), each(5000, 50_000), 1)
  divide_linearly(edit items, each(Scope.all), each(80, 100))
}

// Each sample sees only decoys, and so puts all the other items in one cell.
test "a sample that misleads can't make the work grow faster than the list" {
  set_time_limit(120s)
  size = each(4096, 65_536)
  var items = stock(each(Shape.uniform, :few_values, :identical), size, 1)
  for at in sampled_places(size) { items[at] = Item { number: at, value: 1 << 21 } }
  divide_linearly(edit items, :whole, 100)
}
