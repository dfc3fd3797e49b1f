// Examples of classifying overall and by warehouse. The other tests of the public calls are in
// tests/.

import ./inner/stock { listed, ranked }

// Numbers the items from 1.
fn valued(values: [Int]) -> List<Item> {
  List.filled_by(values.size, at => Item { number: at + 1, value: values[at] })
}

fn numbers_in(split: Split) -> List<List<Int>> {
  split.classes().map(class => class.items.map(each => each.number).sorted())
}

// Returns each class's item numbers, total and cutoff.
fn outline(ordered: [Class]) -> List<(List<Int>, i128, Int?)> {
  ordered.map(class => (class.items.map(each => each.number).sorted(), class.total, class.cutoff))
}

test "the usual three classes" {
  split = classify(valued([30, 500, 10, 90, 320, 50]), [80, 95])
  expect numbers_in(split) == [[2, 5], [4, 6], [1, 3]]
  expect split.classes().map(class => class.total) == [820, 140, 40]
  expect split.classes().map(class => class.cutoff) == [320, 50, 10]
  expect split.total == 1000
}

test "a class ends as soon as it reaches its share, and not a cent before" {
  expect numbers_in(classify(valued([800, 200]), [80])) == [[1], [2]]
  expect numbers_in(classify(valued([800, 201]), [80])) == [[1, 2], []]
}

test "ties go to the lower item number" {
  split = classify(valued([5, 5, 5, 5]).reversed(), [50])
  expect numbers_in(split) == [[1, 2], [3, 4]]
  expect split.classes().map(class => class.cutoff) == [5, 5]
}

test "a tie between rows with one item number goes to the lower warehouse" {
  split = classify(listed([(7, 10, 3), (7, 10, -2), (7, 10, 1), (6, 10, 9)]), [50])
  expect outline(split.classes()) == [([6, 7], 20, 10), ([7, 7], 20, 10)]
  expect split.classes().map(class => ranked(class.items))
    == [listed([(6, 10, 9), (7, 10, -2)]), listed([(7, 10, 1), (7, 10, 3)])]
}

test "identical rows each count alone" {
  row = Item { number: 7, value: 5, warehouse: 1 }
  split = classify([row, row, row], [50])
  expect outline(split.classes()) == [([7, 7], 10, 5), ([7], 5, 5)]
}

test "an item that passes two shares leaves a class empty" {
  split = classify(valued([1, 98, 1]), [80, 95])
  expect numbers_in(split) == [[2], [], [1, 3]]
  expect split.classes()[1].total == 0 and split.classes()[1].cutoff is none
}

test "items that are worth nothing are always in the last class" {
  expect numbers_in(classify(valued([0, 3, 0]), [0, 100])) == [[], [2], [1, 3]]
  expect numbers_in(classify(valued([0, 0]), [80, 100])) == [[], [], [1, 2]]
}

test "no items give empty classes, and no shares give one class" {
  expect numbers_in(classify([], [80, 95])) == [[], [], []]
  expect numbers_in(classify(valued([1, 2]), [])) == [[1, 2]]
}

test "totals are exact beyond the largest Int" {
  most = Int.max_value()
  split = classify(valued([most, most, most, 1]), [66.6666])
  expect split.classes().map(class => class.total) == [i128(most) * 2, i128(most) + 1]
}

test "the list comes back in the order of its classes" {
  items = classify(valued([1, 90, 9]), [90, 99]).into_items()
  expect items.map(each => each.number) == [2, 3, 1]
}

test "an item that's minor overall can be in its own warehouse's top class" {
  items = [
    Item { number: 1, value: 900, warehouse: 7 },
    Item { number: 1, value: 9, warehouse: -2 },
    Item { number: 2, value: 100, warehouse: 7 },
    Item { number: 2, value: 1, warehouse: -2 },
  ]

  split = classify_by_warehouse(items, [80])
  expect split.total == 1010
  expect split.warehouses().map(each => (each.number, each.total)) == [(-2, 10), (7, 1000)]
  expect split.warehouses().map(each => each.classes[0].cutoff) == [9, 900]
  expect split.into_items() == [items[1], items[3], items[0], items[2]]
}

test "a warehouse that's worth nothing is listed, with its items in the last class" {
  (least, most) = (Int.min_value(), Int.max_value())
  items = listed([(1, 0, most), (2, 8, least), (3, 0, most), (4, 2, least)])
  split = classify_by_warehouse(items, [80, 100])
  found = split.warehouses()
  expect found.map(each => (each.number, each.total)) == [(least, 10), (most, 0)]
  expect outline(found[0].classes) == [([2], 8, 8), ([4], 2, 2), ([], 0, none)]
  expect outline(found[1].classes) == [([], 0, none), ([], 0, none), ([1, 3], 0, 0)]
}

test "a warehouse may be worth more than a row can hold" {
  most = Int.max_value()
  split = classify_by_warehouse(listed([(1, most, 1), (2, most, 1), (3, 1, 1), (1, most, 2)]), [50])
  expect split.total == 27_670_116_110_564_327_422
  expect split.warehouses().map(each => (each.number, outline(each.classes))) == [
    (1, [([1, 2], 18_446_744_073_709_551_614, most), ([3], 1, 1)]),
    (2, [([1], most, most), ([], 0, none)]),
  ]
}

test "the first negative value is refused, by name" {
  refusal = Refusal.negative_value(Item { number: 2, value: -1 })
  expect classify(valued([9, -1, Int.min_value()]), [80]) fails :negative_value(Item {
    number: 2,
    ..,
  })

  expect "{refusal}" == "item 2 in warehouse 0 has the negative value -1"
}

test "shares that aren't cumulative are refused" {
  expect classify(valued([1]), [80, 15, 5]) fails :shares_out_of_order
  expect "{Refusal.shares_out_of_order}".contains("cumulative")
}

test "shares that fall are reported ahead of a negative value" {
  expect classify(valued([-1]), [95, 80]) fails :shares_out_of_order
  expect classify_by_warehouse(valued([-1]), [95, 80]) fails :shares_out_of_order
}

test "classifying by warehouse refuses a negative value, and shares that fall" {
  expect classify_by_warehouse(valued([9, -1]), [80]) fails :negative_value(Item { number: 2, .. })
  expect classify_by_warehouse([], [95, 80]) fails :shares_out_of_order
}

test "by warehouse, the refusal names the list's first negative row, whatever its warehouse" {
  items = listed([(1, 5, 1), (2, -1, 9), (3, -50, 1)])
  expect classify_by_warehouse(items, [80]) fails :negative_value(Item {
    number: 2,
    value: -1,
    warehouse: 9,
  })
}

// The last of these is worth as much as all the others. test/millions.stet has more large lists.
fn enough_for_several_cores() -> List<Item> {
  List.filled_by(min_wide_size + 1, number => {
    Item { number, value: if number == min_wide_size { number } else { 1 }, warehouse: number % 2 }
  })
}

test "a list that's large enough for several cores is cut at its shares" {
  split = classify(enough_for_several_cores(), [50, 75])
  expect split.total == 200_000
  expect split.classes().map(class => class.items.size) == [1, 50_000, 50_000]
  expect split.classes().map(class => class.cutoff) == [100_000, 1, 1]
  expect split.classes()[1].items.all(each => each.number < 50_000)

  by_warehouse = classify_by_warehouse(split.into_items(), [50])
  expect by_warehouse.total == 200_000
  expect by_warehouse.warehouses().map(each => each.classes[0].items.size) == [1, 25_000]
}

test "falling shares and a negative value are refused in a list that four cores would take" {
  var items = enough_for_several_cores()
  expect classify(items, [95, 80]) fails :shares_out_of_order
  items[40_000].value = -1
  items[90_000].value = -2
  expect classify(items, [80]) fails :negative_value(Item { number: 40_000, .. })
  expect classify_by_warehouse(items, [80]) fails :negative_value(Item { number: 40_000, .. })
}

test "256 warehouses, which fit the four-core tables, get the same classes as 257" {
  set_time_limit(120s)
  count = each(256, 257)
  items =
    List.filled_by(400 * count, number => Item { number, value: 1, warehouse: number % count })
  split = classify_by_warehouse(items, [25])
  expect split.warehouses().map(each => each.number) == List.filled_by(count, at => at)
  for warehouse in split.warehouses() {
    own = List.filled_by(400, at => at * count + warehouse.number)
    expect outline(warehouse.classes) == [(copy own[..100], 100, 1), (copy own[100..], 300, 1)]
  }
}

test "a share is read from text exactly, or not at all" {
  expect ["0", "99.5", "100"].map(text => read_share(text)?.units) == [0, 995_000, 1_000_000]
  expect ["80.00000", "1e-4"].map(text => read_share(text)?.units) == [800_000, 1]
  expect read_share(each("100.0001", "-1", "80.00001", "80%", "")) is none
}
