fn stocked_in(warehouses: [Int]) -> List<Item> {
  warehouses.map(warehouse => Item { number: 0, value: 0, warehouse })
}

// Each item's cell should be placed among those of its own warehouse, and of no other.
fn expect_places(sampled: [Int], others: [Int]) {
  var directory = Directory.of(stocked_in(sampled)) else panic("there's room")
  for window in stocked_in(sampled + others).chunks(window_size) {
    var cells = [u32(3); window_size]
    is_known = window.all(item => directory.numbers.has(item.warehouse))
    expect directory.place_cells(window, 10, edit cells) == is_known
    if not directory.add_all(window) {
      expect directory.numbers.size == max_warehouses
      return
    }

    cells.fill(3)
    expect directory.place_cells(window, 10, edit cells)
    for at, item in window {
      expect cells[at] % 10 == 3 and directory.numbers[cells[at] / 10] == item.warehouse
    }
  }

  expect Set.of(directory.numbers).size == directory.numbers.size
}

test "any warehouses get their own cells" (sampled: List<Int>, others: List<Int>) {
  expect_places(sampled.first_items(max_warehouses), others)
}

test "a range at either end of the Ints doesn't take in the other end" {
  (least, most) = (Int.min_value(), Int.max_value())
  expect_places([least, least + 5], [most, least + 6, least + 3])
  expect_places([most - 5, most], [least, most - 6, most - 3])
}

test "there's room for exactly the most warehouses, whether they're close or far apart" {
  step = each(1, 1000, 1 << 53, 7_777_777_777)
  numbers = List.filled_by(max_warehouses + 1, at => at * step)
  expect_places(numbers[..each(1, max_warehouses)], numbers[..max_warehouses])
  expect Directory.of(stocked_in(numbers)) is none
}
