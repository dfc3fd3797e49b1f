test "each run of one number is a part, which may be worth more than an Int" {
  most = Int.max_value()
  rows = [(-3, most), (-3, most), (0, 0), (4, 1), (4, 0), (4, 1)]
  expect add_up_parts(rows.map(((number, value)) => Item { number, value })) == [
    Part { number: -3, value: i128(most) * 2, row_count: 2 },
    Part { number: 0, value: 0, row_count: 1 },
    Part { number: 4, value: 2, row_count: 3 },
  ]

  expect add_up_parts([]) == []
}
