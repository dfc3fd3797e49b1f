import ./stock { Shape, stock, worth }

// Returns the places that a census of this many items samples, so that a test can mislead it.
pub fn sampled_places(size: Size) -> List<Int> {
  sample_of(List.filled_by(size, number => Item { number, value: 0 })).map(item => item.number)
}

fn expect_counts(items: [Item], scope: Scope) {
  census = take_census(items, scope) else panic("no value is negative")
  for warehouse in census.warehouses() {
    own = items.filter(item => scope is :whole or item.warehouse == warehouse)
    expect census.cells(warehouse) == List.filled_by(census.scale.cell_count, cell => {
      members = own.filter(item => census.scale.cell_of(item) == cell)
      Prefix { size: members.size, total: worth(members) }
    })
  }

  expect scope is :whole or items.all(item => census.warehouses().has(item.warehouse))
}

test "any items are counted in their cells" (items: List<Item>, scope: Scope) {
  expect_counts(items.filter(item => item.value >= 0), scope)
}

test "every shape of stock is counted, at sizes around the edges of vectors and windows" {
  size = each(63, 64, window_size, window_size + 65)
  expect_counts(stock(each(Shape.all), lane_count * size + 1, 1), each(Scope.all))
}

test "a negative value is noticed wherever it is" {
  var items = stock(:uniform, lane_count * (window_size + 2), 1)
  items[each(0..items.size)].value = each(-1, Int.min_value())
  expect take_census(items, each(Scope.all)) is none
}

test "a warehouse that the sample missed is counted, if there's room for it" {
  var items = stock(:huge, 600, 1)
  at = each(1, 301, 599)
  expect not sampled_places(items.size).has(at)
  items[at].warehouse = each(-1, 3, Int.min_value())
  expect_counts(items, :by_warehouse)
}

test "a lane with too many warehouses gives up" {
  var items = List.filled_by(2000, at => Item { number: at, value: 1, warehouse: at })
  for at in sampled_places(items.size) { items[at].warehouse = 0 }
  expect take_census(items, :by_warehouse) is none
}

test "the unused numbers between two warehouses don't take the room of a third" {
  var items = List.filled(96, Item { number: 0, value: 1 })
  sampled = sampled_places(items.size)[0]
  items[sampled].warehouse = 255
  items[sampled ^ 1].warehouse = 256  // Its neighbor is in the same lane, and isn't sampled.
  expect_counts(items, :by_warehouse)
}

test "no warehouse has much more than its share of the sample, if any number of them take turns" {
  period = each(2..=max_warehouses)
  items = List.filled_by(sample_size * 16.round_up(period), at => Item {
    number: at,
    value: 1,
    warehouse: at % period,
  })

  seen = sample_of(items).group_by(item => item.warehouse)
  expect seen.all((_, own) => own.size <= sample_size / period + sample_size / 16)
}
