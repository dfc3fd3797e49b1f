test "each run of one number is a part, which may be worth more than an Int" {
  most = Int.max_value()
  rows = [(-3, most), (-3, most), (0, 0), (4, 1), (4, 0), (4, 1)]
  expect add_up_parts(rows.map(((number, value)) => Item { number, value })) == [
    Part { number: -3, value: i128(most) * 2, row_count: 2 },
    Part { number: 0, value: 0, row_count: 1 },
    Part { number: 4, value: 2, row_count: 3 },
  ]

  expect add_up_parts([]) == []
}

fn classes_of(parts: [Part], shares: [Share]) -> List<Int> {
  ladder = Ladder(parts, parts.sum(part => part.value), shares)
  parts.map(part => ladder.class_of(part))
}

test "parts that tie go by number, whatever their rows and however much they're worth" {
  value = each(i128(1), 1 << 64, 1 << 100)
  parts = List.filled_by(1000, number => Part { number, value, row_count: 1000 - number })
  expected = List.filled(800, 1) + List.filled(150, 3) + List.filled(50, 4)
  expect classes_of(parts, [0, 80, 80, 95]) == expected
}

test "huge parts that differ by one don't tie" {
  parts =
    List.filled_by(1000, number => Part { number, value: (1 << 100) + i128(number), row_count: 1 })
  expect classes_of(parts, [80]) == List.filled(200, 1) + List.filled(800, 0)
}

test "at every limit, the top class ends before the first part that doesn't fit" {
  // The values are 1 to 100, in no order, and the best 56 parts reach 80%.
  parts = List.filled_by(100, number => {
    Part { number, value: number * 37 % 100 + 1, row_count: number % 7 + 1 }
  })

  unlimited = Ladder(parts, 5050, [80, 95])
  for limit in 0..=parts.sum(part => part.row_count) {
    var ladder = copy unlimited
    ladder.limit_top(parts, limit)
    for part in parts {
      needed = parts.filter(other => other.value >= part.value).sum(other => other.row_count)
      expect ladder.class_of(part) == max(unlimited.class_of(part), Int(needed > limit))
    }
  }
}
