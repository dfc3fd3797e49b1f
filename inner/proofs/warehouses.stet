// Lemmas for the radix sort.

part of warehouses

proof fn digits_follow_warehouses(digits: Digits, a: Item, b: Item) {
  claim if a.warehouse <= b.warehouse { digits.of(a) <= digits.of(b) }
}

proof fn one_more_is_counted(
  items: [Item],
  start: Int,
  end: Int,
  other: Int,
  test: fn(Item) -> Bool,
) {
  require 0 <= start <= end <= items.size, every at in start..end { test(items[at]) }
  require 0 <= other < items.size, other < start or other >= end, test(items[other])

  claim items.count(test) > end - start
}
