import random
import ./item { Item }

fn expect_partitions(given: [Item], least: Int) {
  var items = copy given
  front = partition(edit items, item => item.value >= least)

  leaders = given.filter(item => item.value >= least)
  others = given.filter(item => item.value < least)
  expect items[..front.size].sorted_by(item => item.number) == leaders
  expect items[front.size..].sorted_by(item => item.number) == others
  expect front.total == leaders.sum(item => i128(item.value))
}

test "any mix of items is split, whatever is left over from the blocks" (seed: Int) {
  var rng = random.new(seed)
  items = List.filled_by(rng.below(1200), number => Item { number, value: rng.below(100) })
  expect_partitions(items, rng.between(0, 100))
}

test "sizes around a block's edge are split, even if every item is on the wrong side" {
  size = each(0, 1, 255, 256, 257, 383, 384, 512, 513)
  rising = List.filled_by(size, number => Item { number, value: number })
  expect_partitions(rising, each(0, 1, size / 2, size - 1, size))
}

test "the total may be too large for an Int" {
  expect_partitions(List.filled_by(600, number => Item { number, value: Int.max_value() }), 1)
}
