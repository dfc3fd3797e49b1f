fn stocked_in(warehouses: [Int]) -> List<Item> {
  warehouses.map(warehouse => Item { number: 0, value: 0, warehouse })
}

fn expect_indexes(sampled: [Int], others: [Int]) {
  var directory = Directory.of(stocked_in(sampled)) else panic("there's room")
  for warehouse in sampled + others {
    expect directory.index_of(warehouse) == directory.numbers.find(warehouse)
    if not directory.add_all(stocked_in([warehouse])) {
      expect directory.numbers.size == directory.span + max_warehouses
      return
    }

    expect directory.numbers[directory.index_of(warehouse) else -1] == warehouse
  }

  expect Set.of(directory.numbers).size == directory.numbers.size
}

test "any warehouses get their own indexes" (sampled: List<Int>, others: List<Int>) {
  expect_indexes(sampled.first_items(max_warehouses), others)
}

test "a range at either end of the Ints doesn't take in the other end" {
  (least, most) = (Int.min_value(), Int.max_value())
  expect_indexes([least, least + 5], [most, least + 6, least + 3])
  expect_indexes([most - 5, most], [least, most - 6, most - 3])
}

test "there's room for exactly the most warehouses, whether they're close or far apart" {
  step = each(1, 1000, 1 << 53, 7_777_777_777)
  numbers = List.filled_by(max_warehouses + 1, at => at * step)
  expect_indexes(numbers[..each(1, max_warehouses)], numbers[..max_warehouses])
  expect Directory.of(stocked_in(numbers)) is none
}
