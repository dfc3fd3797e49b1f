fn classes_of(parts: [Part], shares: [Share]) -> List<Int> {
  ladder = Ladder(parts, parts.sum(part => part.value), shares)
  parts.map(part => ladder.class_of(part))
}

test "parts that tie go by number, whatever their rows and however much they're worth" {
  value = each(i128(1), 1 << 64, 1 << 100)
  parts = List.filled_by(1000, number => Part { number, value, row_count: 1000 - number })
  expected = List.filled(800, 1) + List.filled(150, 3) + List.filled(50, 4)
  expect classes_of(parts, [0, 80, 80, 95]) == expected
}

test "huge parts that differ by one don't tie" {
  parts =
    List.filled_by(1000, number => Part { number, value: (1 << 100) + i128(number), row_count: 1 })
  expect classes_of(parts, [80]) == List.filled(200, 1) + List.filled(800, 0)
}
