// What a limit on the top class's rows moves, and when it's refused.

import abc { Item, Placing, RowLimit, Share, classify_by_part }
import ../inner/stock { listed }
import ./fixtures { figures, many_far_apart, most, outline, thinly_spread }

test "a top class that's within its limit is left alone" {
  limits: List<RowLimit?> = [none, 5, most]
  split = classify_by_part(thinly_spread(), [90, 99], max_top_rows: each(limits))
  expect outline(split) == [([1, 2, 3], 5, 950, 100), ([4], 2, 40, 40), ([5], 1, 10, 10)]
}

test "with one row too many, the top class's last part moves down" {
  split = classify_by_part(thinly_spread(), [90, 99], max_top_rows: 4)
  expect outline(split) == [([1, 2], 4, 850, 250), ([3, 4], 3, 140, 40), ([5], 1, 10, 10)]
  expect split.look_up(3) == Placing { class: 1, value: 100, row_count: 1 }
  expect figures(split)[1] == (2, 300, [(1, 200), (1, 100), (0, 0)])
}

test "a limit that just fits the best part moves all the others down" {
  split = classify_by_part(thinly_spread(), [90, 99], max_top_rows: 3)
  expect outline(split) == [([1], 3, 600, 600), ([2, 3, 4], 4, 390, 40), ([5], 1, 10, 10)]
}

test "a limit of 0 empties the top class" {
  split = classify_by_part(thinly_spread(), [90, 99], max_top_rows: 0)
  expect outline(split) == [([], 0, 0, none), ([1, 2, 3, 4], 7, 990, 40), ([5], 1, 10, 10)]
}

test "a part that doesn't fit moves down whole, and no lesser part takes its place" {
  split = classify_by_part(thinly_spread(), [90, 99], max_top_rows: each(1, 2))
  expect outline(split) == [([], 0, 0, none), ([1, 2, 3, 4], 7, 990, 40), ([5], 1, 10, 10)]
  expect split.look_up(1) == Placing { class: 1, value: 600, row_count: 3 }
}

test "a smaller part doesn't take the room that's left beside those that stay" {
  rows = listed([(1, 30, 1), (2, 10, 1), (2, 10, 2), (2, 5, 3), (3, 20, 2), (4, 5, 3)])
  split = classify_by_part(rows, [90], max_top_rows: 3)
  expect outline(split) == [([1], 1, 30, 30), ([2, 3, 4], 5, 50, 5)]
}

test "if no part is worth anything, all are in the last class despite a limit" {
  split = classify_by_part(listed([(1, 0, 1), (1, 0, 2), (2, 0, 2)]), [80, 95], max_top_rows: 1)
  expect outline(split) == [([], 0, 0, none), ([], 0, 0, none), ([1, 2], 3, 0, 0)]
  expect split.look_up(1) == Placing { class: 2, value: 0, row_count: 2 }
}

test "a repeated share's class takes what a limit moves down" {
  split = classify_by_part(thinly_spread(), [90, 90], max_top_rows: 3)
  expect outline(split) == [([1], 3, 600, 600), ([2, 3], 2, 350, 100), ([4, 5], 3, 50, 10)]
}

test "an empty last class stays empty at every limit" {
  limits: List<RowLimit?> = [none, 0, 2, 3, most]
  limit = each(limits)
  found = outline(classify_by_part(thinly_spread(), [90, 100], max_top_rows: limit))
  expect found[2..] == [([], 0, 0, none)]
  match limit {
    some(0) | some(2) => expect found[..2] == [([], 0, 0, none), ([1, 2, 3, 4, 5], 8, 1000, 10)]
    some(3) => expect found[..2] == [([1], 3, 600, 600), ([2, 3, 4, 5], 5, 400, 10)]
    else => expect found[..2] == [([1, 2, 3], 5, 950, 100), ([4, 5], 3, 50, 10)]
  }
}

test "with no shares, a limit does nothing" {
  split = classify_by_part(thinly_spread(), [], max_top_rows: 0)
  expect outline(split) == [([1, 2, 3, 4, 5], 8, 1000, 10)]
}

test "repeated and worthless rows count toward a limit, and ties go by number, in every order" {
  var rows = listed([(9, 50, 1), (8, 25, 1), (7, 50, 2), (8, 25, 1), (7, 0, 5), (6, 0, 1)])
  for at in 1..rows.size { rows.swap(at, each(0..=at)) }
  for limit in [2, 3] {
    split = classify_by_part(rows, [100], max_top_rows: limit)
    expect outline(split) == [([7], 2, 50, 50), ([6, 8, 9], 4, 100, 0)]
  }

  split = classify_by_part(rows, [100], max_top_rows: 4)
  expect outline(split) == [([7, 8], 4, 100, 50), ([6, 9], 2, 50, 0)]
}

test "a limit among many parts that tie" {
  set_time_limit(120s)
  split = classify_by_part(many_far_apart(), [80, 95], max_top_rows: 50_000)
  numbers = List.filled_by(200_000, at => (at + 1) << 32)
  expect outline(split) == [
    (copy numbers[..10_000], 50_000, 50_000, 5),
    (copy numbers[10_000..190_000], 900_000, 900_000, 5),
    (copy numbers[190_000..], 50_000, 50_000, 5),
  ]

  tallies: List<(Int, i128)> = [(10_000, 10_000), (180_000, 180_000), (10_000, 10_000)]
  expect figures(split) == List.filled_by(5, at => (at + 1, i128(200_000), copy tallies))
}

// Returns the limit that's refused, and the wording of the refusal.
fn refused_limit(rows: [Item], shares: [Share], limit: RowLimit?) -> (Int, Text)? {
  _ = classify_by_part(copy rows, shares, limit) catch refusal {
    if refusal is :negative_limit(number) { return (number, "{refusal}") }
  }

  none
}

test "a limit below zero is refused" {
  limit = each(-1, -100, Int.min_value())
  expect refused_limit(thinly_spread(), [90, 99], limit)
    == (limit, "the limit on the top class's rows is {limit}, which is negative")
}

test "a limit below zero is still refused after RowLimit.of" {
  limit = each(-1, -100, Int.min_value())
  expect refused_limit(thinly_spread(), [90, 99], RowLimit.of(limit))?.0 == limit
}

test "a limit below zero is refused even with no shares or no rows" {
  expect classify_by_part(thinly_spread(), [], max_top_rows: -1) fails :negative_limit(-1)
  expect classify_by_part([], [90, 99], max_top_rows: -1) fails :negative_limit(-1)
  expect outline(classify_by_part([], [90, 99], max_top_rows: 0))
    == [([], 0, 0, none), ([], 0, 0, none), ([], 0, 0, none)]
}

test "shares that fall are reported first, then the first negative row, and only then the limit" {
  rows = thinly_spread() + listed([(5, -7, 2), (6, -1, 1)])
  limit = each(-1, 0, most)
  rising: List<List<Share>> = [[80], [90, 99]]
  expect classify_by_part(rows, [99, 90], max_top_rows: limit) fails :shares_out_of_order
  expect classify_by_part(rows, each(rising), max_top_rows: limit) fails :negative_value(Item {
    number: 5,
    value: -7,
    warehouse: 2,
  })
}

test "any number, as a limit, is refused if it's negative and is otherwise kept to" (
  rows: List<Item>,
  shares: List<Share>,
  number: Int,
) {
  valid = rows.filter(row => row.value >= 0)
  limit: RowLimit? = if each(true, false) { RowLimit.of(number) } else { number }
  if number < 0 {
    expect refused_limit(valid, shares.sorted(), limit)?.0 == number
  } else {
    top = classify_by_part(valid, shares.sorted(), limit).classes()[0].rows.size
    expect shares.is_empty() or top <= number
  }
}
