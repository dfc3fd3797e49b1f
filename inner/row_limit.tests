test "at every limit, the top class ends before the first part that doesn't fit" {
  // The values are 1 to 100, in no order, and the best 56 parts reach 80%.
  parts = List.filled_by(100, number => {
    Part { number, value: number * 37 % 100 + 1, row_count: number % 7 + 1 }
  })

  unlimited = Ladder(parts, 5050, [80, 95])
  for limit in 0..=parts.sum(part => part.row_count) {
    var ladder = copy unlimited
    limit_top(edit ladder, parts, limit)
    for part in parts {
      needed = parts.filter(other => other.value >= part.value).sum(other => other.row_count)
      expect ladder.class_of(part) == max(unlimited.class_of(part), Int(needed > limit))
    }
  }
}
