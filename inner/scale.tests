import ./stock { Shape, ranked, stock }

fn expect_cells_follow_ranks(scale: Scale, items: [Item]) {
  expect ranked(items.filter(item => item.value >= 0)).is_sorted_by(item => scale.cell_of(item))
}

test "cells follow the ranking, whatever the sample was" (
  sample: List<Item>,
  cell_count: CellCount,
  items: List<Item>,
) {
  expect_cells_follow_ranks(Scale.fit(sample, cell_count), sample + items)
}

test "cells follow the ranking of every shape of stock" {
  items = stock(each(Shape.all), 300, 1)
  expect_cells_follow_ranks(Scale.fit(items[..20], each(4, 512)), items)
}

test "no cell has much of a long tail, or of values that are close together" {
  offset = each(0, 1_000_000_000_000)
  items = List.filled_by(2000, number => Item { number, value: offset + 1 + number * number })
  scale = Scale.fit(items, 512)
  expect items.group_by(item => scale.cell_of(item)).all((_, members) => members.size <= 60)
}

test "cells follow the ranking if most of the sample ties" (tie: Int, items: List<Item>) {
  tied = items.map(item => Item { ..item, value: tie })
  expect_cells_follow_ranks(Scale.fit(tied, 16), tied + items)
}

test "items that tie are spread over the cells by their numbers" {
  items = stock(:same_value, 2000, 1)
  scale = Scale.fit(items, 512)
  expect items.group_by(item => scale.cell_of(item)).all((_, members) => members.size <= 60)
}
