// Examples of classifying by part, with no limit.

import abc { Item, Part, Placing, classify_by_part }
import ../inner/stock { listed, ranked }
import ./fixtures { figures, many_far_apart, most, outline, thinly_spread }

test "a part that's spread thinly counts as a whole" {
  split = classify_by_part(thinly_spread(), [60, 95])
  expect split.total == 1000
  expect outline(split) == [([1], 3, 600, 600), ([2, 3], 2, 350, 100), ([4, 5], 3, 50, 10)]

  overall = abc.classify(thinly_spread(), [60, 95])
  expect ranked(overall.classes()[0].items) == listed([(2, 250, 1), (1, 200, 1), (1, 200, 2)])
}

test "a lookup gives a part's class, value and count of rows" {
  split = classify_by_part(thinly_spread(), [60, 95])
  expect split.look_up(1) == Placing { class: 0, value: 600, row_count: 3 }
  expect split.look_up(3) == Placing { class: 1, value: 100, row_count: 1 }
  expect split.look_up(4) == Placing { class: 2, value: 40, row_count: 2 }
  expect split.look_up(each(0, 6)) is none
}

test "each warehouse has figures for every class, zeros included" {
  expect figures(classify_by_part(thinly_spread(), [60, 95])) == [
    (1, 475, [(1, 200), (1, 250), (1, 25)]),
    (2, 300, [(1, 200), (1, 100), (0, 0)]),
    (3, 225, [(1, 200), (0, 0), (2, 25)]),
  ]
}

test "ties go by number and repeated rows each count, in every order of the rows" {
  var rows = listed([(9, 50, 1), (8, 25, 1), (7, 20, 2), (8, 25, 1), (7, 30, 5)])
  for at in 1..rows.size { rows.swap(at, each(0..=at)) }
  split = classify_by_part(rows, [33.3333, 33.3334])
  expect outline(split) == [([7], 2, 50, 50), ([8], 2, 50, 50), ([9], 1, 50, 50)]
  expect figures(split)[0] == (1, 100, [(0, 0), (2, 50), (1, 50)])
}

test "a part may be worth more than a row can hold" {
  split = classify_by_part(listed([(1, most, 1), (2, most, 1), (2, most, 2), (2, 2, 3)]), [50])
  value: i128 = 18_446_744_073_709_551_616
  expect split.total == 27_670_116_110_564_327_423
  expect outline(split) == [([2], 3, value, value), ([1], 1, most, most)]
  expect split.classes()[0].parts == [Part { number: 2, value, row_count: 3 }]
  expect split.warehouses()[0].total == 18_446_744_073_709_551_614
}

test "a worthless part is in the last class, but a worthless row goes with its part" {
  split = classify_by_part(listed([(1, 0, 1), (2, 0, 1), (1, 10, 2), (2, 0, 2)]), [0, 100])
  expect outline(split) == [([], 0, 0, none), ([1], 2, 10, 10), ([2], 2, 0, 0)]
  expect figures(split)[0] == (1, 0, [(0, 0), (1, 0), (1, 0)])
}

test "an empty list gives empty classes" {
  split = classify_by_part([], [0, 100])
  expect outline(split) == [([], 0, 0, none), ([], 0, 0, none), ([], 0, 0, none)]
  expect split.look_up(each(Int.min_value(), 0, 1, most)) is none
  expect split.warehouses() == []
}

test "the first negative row is refused though its part isn't negative, unless the shares fall" {
  rows = listed([(5, 100, 1), (5, -5, 2), (2, -3, 4)])
  expect classify_by_part(rows, [80, 95]) fails :negative_value(Item {
    number: 5,
    value: -5,
    warehouse: 2,
  })

  expect classify_by_part(rows, [95, 80]) fails :shares_out_of_order
}

test "many parts whose numbers are far apart" {
  set_time_limit(120s)
  split = classify_by_part(many_far_apart(), [80, 95])
  numbers = List.filled_by(200_000, at => (at + 1) << 32)
  expect outline(split) == [
    (copy numbers[..160_000], 800_000, 800_000, 5),
    (copy numbers[160_000..190_000], 150_000, 150_000, 5),
    (copy numbers[190_000..], 50_000, 50_000, 5),
  ]

  for k in 1..=200_000 {
    class = Int(k > 160_000) + Int(k > 190_000)
    expect split.look_up(k << 32) == Placing { class, value: 5, row_count: 5 }
  }

  tallies: List<(Int, i128)> = [(160_000, 160_000), (30_000, 30_000), (10_000, 10_000)]
  expect figures(split) == List.filled_by(5, at => (at + 1, i128(200_000), copy tallies))
}
