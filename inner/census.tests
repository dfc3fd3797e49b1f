import ./stock { Shape, stock, worth }

fn expect_counts(items: [Item]) {
  census = take_census(items, 8) else panic("no value is negative")
  expect census.cells() == List.filled_by(8, cell => {
    members = items.filter(item => census.scale.cell_of(item) == cell)
    Prefix { size: members.size, total: worth(members) }
  })
}

test "any items are counted in their cells" (items: List<Item>) {
  expect_counts(items.filter(item => item.value >= 0))
}

test "every shape of stock is counted, at sizes around the edges of rows and windows" {
  size = each(row_size - 1, row_size, window_size, window_size + row_size + 1)
  expect_counts(stock(each(Shape.all), lane_count * size + 1, 1))
}

test "a negative value is noticed wherever it is" {
  var items = stock(:uniform, lane_count * (row_size + 2), 1)
  items[each(0..items.size)].value = each(-1, Int.min_value())
  expect take_census(items, 8) is none
}
