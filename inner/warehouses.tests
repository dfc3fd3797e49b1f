import random

type Bits = Int where 0 <= it <= 63

fn expect_groups(warehouses: [Int]) {
  given =
    List.filled_by(warehouses.size, at => Item { number: at, value: 0, warehouse: warehouses[at] })
  var items = copy given
  group_by_warehouse(edit items)
  expect items.map(item => item.warehouse) == warehouses.sorted()
  expect items.sorted_by(item => item.number) == given
}

test "warehouse numbers of any spread are grouped" (seed: Int, shift: Bits) {
  var rng = random.new(seed)
  numbers = List.filled_by(1 + rng.below(300), _ => Int.wrap(rng.next()) >> shift)
  expect_groups(List.filled_by(rng.below(1000), _ => numbers[rng.below(numbers.size)]))
}

test "numbers that differ in every bit are grouped, through all the levels" {
  numbers = List.filled_by(63, bit => 1 << bit) + [0, -1, Int.min_value(), Int.max_value()]
  expect_groups(numbers.repeat(20))
}

test "numbers are grouped on both sides of the most that one level takes" {
  count = each(255, 256, 257, 258)
  expect_groups(List.filled_by(1000, at => 1000 - at % count))
}
