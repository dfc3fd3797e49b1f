import ./item { ranks_before }
import ./stock { Shape, ranked, stock, worth }

type RegionSize = Int where 5 <= it <= 1000

test "an even split has at most 70% and a few more on each side" (
  shape: Shape,
  size: RegionSize,
  seed: Int,
) {
  var items = stock(shape, size, seed)
  sides = split_evenly(edit items, ranks_before)

  pivot = items[sides.higher.size]
  higher = items[..sides.higher.size]
  pivots = items[sides.higher.size..sides.lower_start()]
  lower = items[sides.lower_start()..]
  expect higher.all(item => ranks_before(item, pivot)) and sides.higher.total == worth(higher)
  expect pivots.all(item => item == pivot) and sides.pivots.total == worth(pivots)
  expect lower.all(item => ranks_before(pivot, item))
  expect max(higher.size, lower.size) <= size * 7 / 10 + 2
}

test "select finds the item of every rank" {
  given = stock(each(Shape.all), 100, 1)
  for rank, expected in ranked(given) {
    var items = copy given
    select(edit items, rank, ranks_before)
    expect items[rank] == expected
  }
}
