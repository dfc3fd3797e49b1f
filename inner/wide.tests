import ./classes { divide, survey }
import ./stock { Shape, ranked, stock }

// Compares with the one-core version, which abc.tests compares with a sort. The small limit makes
// pieces take further rounds, as they would in a list of millions.
fn expect_same_classes(given: [Item], shares: [Share]) {
  var plain = copy given, items = copy given
  extents = divide(edit plain, survey(given), shares)
  division = divide_widely(edit items, shares, 8) else panic("no value is negative")
  expect division == Division { total: survey(given).total, extents }

  var start = 0
  for extent in extents {
    end = start + extent.size
    expect ranked(items[start..end]) == ranked(plain[start..end])
    start = end
  }
}

test "any items get the same classes as on one core" (items: List<Item>, shares: List<Share>) {
  expect_same_classes(items.filter(item => item.value >= 0), shares.sorted())
}

type StockSize = Int where 0 <= it <= 1500

test "made-up stock gets the same classes as on one core" (
  shape: Shape,
  size: StockSize,
  seed: Int,
  shares: List<Share>,
) {
  expect_same_classes(stock(shape, size, seed), shares.sorted())
}

test "every shape gets the same classes, with shares at both ends and repeated" {
  expect_same_classes(stock(each(Shape.all), 3000, 1), [0, 0.0001, 50, 80, 80, 95, 99.9999, 100])
}

test "a list with a negative value is left as it was" {
  given = stock(:uniform, 100, 1) + [Item { number: 0, value: -1 }]
  var items = copy given
  expect divide_widely(edit items, [80], 8) is none
  expect items == given
}
