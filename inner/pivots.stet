// Splits a region around a pivot: either the caller's, or one that's sure to be near the middle.

import ./insertion { max_few, sort_few }
import ./item { Ranked, is_summable, max_total, ranks_before, slice_is_summable, total_of }
import ./partition { Prefix, partition }

// A region after a split. The items that rank ahead of the pivot come first, then one or more
// copies of the pivot, and then the rest.
pub data Sides { higher: Prefix, pivots: Prefix }

pub fn Sides.lower_start(self) -> Int { @higher.size + @pivots.size }

pub spec fn Sides.describes<T: Ranked>(self, items: [T]) -> Bool {
  (start, end) = (@higher.size, @higher.size + @pivots.size)
  start < end <= items.size
    and @higher.total == total_of(items[..start])
    and @pivots.total == total_of(items[start..end])
    and (every at in 0..start { ranks_before(items[at], items[start]) })
    and (every at in start..end { items[at] == items[start] })
    and every at in end..items.size { not ranks_before(items[at], items[start]) }
}

// Takes one pass. If the pivot has copies, they're left among the lower items.
pub fn split_around<T: Ranked>(edit items: [T], pivot_at: Size, before: fn(T, T) -> Bool) -> Sides {
  require pivot_at < items.size
  proved require is_summable(items)

  claim is_permutation(items, old items)
  claim result.higher.size < result.lower_start() <= items.size
  claim result.describes(items) and items[result.higher.size] == old items[pivot_at]

  last = items.size - 1
  items.swap(pivot_at, last)
  pivot = items[last]
  proof slice_is_summable(old items, items, 0, last)
  higher = partition(edit items[..last], item => before(item, pivot))
  items.swap(higher.size, last)
  Sides { higher, pivots: Prefix { size: 1, total: pivot.weight() } }
}

// Splits around the median of the medians of groups of five. That takes linear time, and leaves
// little more than 70% of the items on either side, whatever they are.
pub fn split_evenly<T: Ranked>(edit items: [T], before: fn(T, T) -> Bool) -> Sides {
  require items.size >= 5
  decreases (items.size, 0)
  proved require is_summable(items)

  claim is_permutation(items, old items)
  claim result.higher.size < result.lower_start() <= items.size
  claim result.describes(items)

  groups = items.size / 5
  for group in 0..groups {
    sort_few(edit items[5 * group..5 * group + 5], before)
    items.swap(group, 5 * group + 2)
  }

  proof slice_is_summable(old items, items, 0, groups)

  // allow(deep-input): each level has at most about 70% of the items of the one above.
  select(edit items[..groups], groups / 2, before)
  pivot = items[groups / 2]
  proof slice_is_summable(old items, items, 0, items.size)
  sides = split_around(edit items, groups / 2, before)

  // Without this, a region of identical items would only shrink by one.
  spec split = items
  proof slice_is_summable(old items, items, sides.lower_start(), items.size)
  copies = partition(edit items[sides.lower_start()..], item => not before(pivot, item))
  proof {
    end = sides.lower_start()
    prove items[..end] == split[..end] and is_permutation(items[end..], split[end..])
    prove sides.describes(items)
    prove copies.total == total_of(items[end..end + copies.size])
    slice_is_summable(old items, items, sides.higher.size, end)
    slice_is_summable(old items, items, end, end + copies.size)
    prove -2 * max_total <= sides.pivots.total + copies.total <= 2 * max_total
  }

  Sides { higher: sides.higher, pivots: sides.pivots.plus(copies) }
}

// Puts at `rank` the item that a sort would put there.
fn select<T: Ranked>(edit items: [T], rank: Size, before: fn(T, T) -> Bool) {
  decreases (items.size, 1)
  proved require is_summable(items)

  claim is_permutation(items, old items)

  if items.size <= max_few {
    sort_few(edit items, before)
    return
  }

  sides = split_evenly(edit items, before)
  lower_start = sides.lower_start()
  if rank < sides.higher.size {
    select(edit items[..sides.higher.size], rank, before)
  } else if rank >= lower_start {
    proof slice_is_summable(old items, items, lower_start, items.size)
    select(edit items[lower_start..], rank - lower_start, before)
  }
}
