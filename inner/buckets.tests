import random
import ./trades { max_trade_size }

// An item's value is its cell here, and each bucket has two cells.
fn expect_sorts(values: [Int], bucket_count: Size) {
  given = List.filled_by(values.size, number => Item { number, value: values[number] })
  lanes = List.filled_by(lane_count, lane => {
    var sizes = List<Size>.filled(bucket_count, 0)
    for value in values.chunk_up_to(min(lane, values.size), values.size.ceil_div(lane_count)) {
      sizes[value / 2] += 1
    }

    Lane { sizes, buckets: List.filled_by(2 * bucket_count, cell => u32(cell / 2)) }
  })

  var items = copy given
  sort_into_buckets(edit items, lanes, (_, window, edit cells) => {
    for at, item in window { cells[at] = u32(item.value) }
  })

  expect items.is_sorted_by(item => item.value / 2)
  expect items.all(item => given[item.number] == item)
  expect Set.of(items.map(item => item.number)).size == given.size
}

type BucketCount = Int where 1 <= it <= 40

test "any mix of items is sorted into its buckets" (bucket_count: BucketCount, seed: Int) {
  var rng = random.new(seed)
  values = List.filled_by(rng.below(3000), _ => rng.below(1 + rng.below(2 * bucket_count)))
  expect_sorts(values, bucket_count)
}

test "items in rising, falling or rotated order are sorted, at sizes around a window's edge" {
  size = each(0, 1, 3, 4 * window_size - 1, 4 * window_size, 4 * window_size + 1, 3000)
  rising = List.filled_by(size, at => at * 10 / size)
  expect_sorts(each(rising, rising.reversed(), rising[size / 4..] + rising[..size / 4]), 5)
}

test "a trade that's large enough to be shared is sorted" {
  size = 5 * max_trade_size
  expect_sorts(List.filled_by(size, at => (size - 1 - at) * 14 / size), 7)
}
