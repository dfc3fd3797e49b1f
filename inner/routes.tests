// Follows the routes one place at a time, and returns the bucket that ends up in each.
fn follow(sizes: [List<Size>]) -> List<Int> {
  routes = plan_routes(sizes)
  var places = List.filled(sizes.sum(own => own.sum()), -1), start = 0
  for lane, own in sizes {
    staged = routes.runs.filter(run => run.from == lane)
    for run in staged { places[run.at..run.at + run.size].fill(run.bucket) }
    expect staged.sum(run => run.size) == own.sum()
    expect places[start..start + own.sum()].sorted() == in_order([own])
    start += own.sum()
  }

  for each in reverse routes.swaps {
    for offset in 0..each.size { places.swap(each.front + offset, each.back + offset) }
  }

  places
}

fn in_order(sizes: [List<Size>]) -> List<Int> {
  var places = List<Int>()
  for bucket in 0..sizes[0].size { places.grow_by(sizes.sum(own => own[bucket]), bucket) }
  places
}

fn swapped(sizes: [List<Size>]) -> Int { plan_routes(sizes).swaps.sum(each => each.size) }

test "the routes sort lanes of any sizes and contents" (buckets: List<[u8; lane_count]>) {
  sizes = List.filled_by(lane_count, lane => buckets.map(bucket => Size(bucket[lane])))
  expect follow(sizes) == in_order(sizes)
}

test "whole lanes are moved to any others, in cycles of every length" {
  homes = List.filled_by(lane_count, _ => each(0..lane_count))
  sizes = homes.map(home => List.filled_by(lane_count, bucket => Size(3 * Int(bucket == home))))
  expect follow(sizes) == in_order(sizes)
}

test "a long run takes several swaps" {
  sizes: List<List<Size>> = [[0, max_swap_size + 1], [max_swap_size + 1, 0], [0, 0], [0, 0]]
  expect plan_routes(sizes).swaps.map(each => each.size) == [max_swap_size, 1]
  expect follow(sizes) == in_order(sizes)
}

test "an item only leaves its lane if its bucket has no room there" {
  expect swapped([[8, 0], [4, 4], [0, 8], [0, 8]]) == 0
  expect swapped([[4, 4], [4, 4], [4, 4], [4, 4]]) == 8
  expect swapped([[0, 4, 0], [0, 0, 4], [4, 0, 0], [0, 0, 0]]) == 8
}
