import random
import ./directory { Directory }
import ./grid { Grid, window_size }
import ./scale { Scale }
import ./trades { max_trade_size }

// `values` are the items' warehouses, and each bucket has the rows of two of those.
fn expect_sorts(values: [Int], bucket_count: Size) {
  given =
    List.filled_by(values.size, number => Item { number, value: number, warehouse: values[number] })
  ends = [0, 2 * bucket_count - 1].map(warehouse => Item { number: 0, value: 1, warehouse })
  grid = Grid { directory: Directory.of(ends), scale: Scale.fit(given.first_items(20), 4) }
  lanes = List.filled_by(lane_count, lane => {
    var sizes = List<Size>.filled(bucket_count, 0)
    for value in values[values.size * lane / lane_count..values.size * (lane + 1) / lane_count] {
      sizes[value / 2] += 1
    }

    Lane { grid, sizes, buckets: List.filled_by(grid.size(), cell => u32(cell / 8)) }
  })

  var items = copy given
  sort_into_buckets(edit items, lanes)

  expect items.is_sorted_by(item => item.warehouse / 2)
  expect items.all(item => given[item.number] == item)
  expect Set.of(items.map(item => item.number)).size == given.size
}

type BucketCount = Int where 1 <= it <= 40

test "any mix of items is sorted into its buckets" (bucket_count: BucketCount, seed: Int) {
  var rng = random.new(seed)
  values = List.filled_by(rng.below(3000), _ => rng.below(1 + rng.below(2 * bucket_count)))
  expect_sorts(values, bucket_count)
}

test "items in rising, falling or rotated order are sorted, at sizes around a window's edge" {
  size = each(0, 1, 2, 3, 5, 4 * window_size - 1, 4 * window_size, 4 * window_size + 1, 3000)
  rising = List.filled_by(size, at => at * 10 / size)
  expect_sorts(each(rising, rising.reversed(), rising[size / 4..] + rising[..size / 4]), 5)
}

test "a trade that's large enough to be shared is sorted" {
  size = 5 * max_trade_size
  expect_sorts(List.filled_by(size, at => (size - 1 - at) * 14 / size), 7)
}
