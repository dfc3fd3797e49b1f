// Splits a piece around a pivot: either the caller's, or one that's sure to be near the middle.

import ./insertion { max_few, sort_few }
import ./item { Ranked, is_summable, ranks_before, slice_is_summable, total_of }
import ./partition { Prefix, partition }

// A piece after a split. The items that rank ahead of the pivot come first, then one or more copies
// of the pivot, and then the rest.
pub data Parts { higher: Prefix, pivots: Prefix }

pub fn Parts.lower_start(self) -> Int { @higher.size + @pivots.size }

pub spec fn Parts.describes<T: Ranked>(self, items: [T]) -> Bool {
  (start, end) = (@higher.size, @higher.size + @pivots.size)
  start < end <= items.size
    and @higher.total == total_of(items[..start])
    and @pivots.total == total_of(items[start..end])
    and (every at in 0..start { ranks_before(items[at], items[start]) })
    and (every at in start..end { items[at] == items[start] })
    and every at in end..items.size { not ranks_before(items[at], items[start]) }
}

// Takes one pass. If the pivot has copies, they're left among the lower items.
pub fn split_around<T: Ranked>(edit items: [T], pivot_at: Size, before: fn(T, T) -> Bool) -> Parts {
  require pivot_at < items.size
  proved require is_summable(items)

  claim is_permutation(items, old items)
  claim result.higher.size < result.lower_start() <= items.size
  claim result.describes(items) and items[result.higher.size] == old items[pivot_at]

  last = items.size - 1
  items.swap(pivot_at, last)
  pivot = items[last]
  proof slice_is_summable(old items, items, 0, last)
  higher = partition(edit items[..last], item => before(item, pivot))
  items.swap(higher.size, last)
  Parts { higher, pivots: Prefix { size: 1, total: pivot.worth() } }
}

// Splits around the median of the medians of groups of five. That takes linear time, and leaves
// little more than 70% of the items on either side, whatever they are.
pub fn split_evenly<T: Ranked>(edit items: [T], before: fn(T, T) -> Bool) -> Parts {
  require items.size >= 5
  decreases (items.size, 0)
  proved require is_summable(items)

  claim is_permutation(items, old items)
  claim result.higher.size < result.lower_start() <= items.size
  claim result.describes(items)

  groups = items.size / 5
  for group in 0..groups {
    sort_few(edit items[5 * group..5 * group + 5], before)
    items.swap(group, 5 * group + 2)
  }

  proof slice_is_summable(old items, items, 0, groups)

  // allow(deep-input): each level has at most about 70% of the items of the one above.
  select(edit items[..groups], groups / 2, before)
  pivot = items[groups / 2]
  proof slice_is_summable(old items, items, 0, items.size)
  parts = split_around(edit items, groups / 2, before)

  // Without this, a piece of identical items would only shrink by one.
  spec split = items
  proof slice_is_summable(old items, items, parts.lower_start(), items.size)
  copies = partition(edit items[parts.lower_start()..], item => not before(pivot, item))
  proof {
    end = parts.lower_start()
    prove items[..end] == split[..end] and is_permutation(items[end..], split[end..])
    prove parts.describes(items)
    prove copies.total == total_of(items[end..end + copies.size])
    slice_is_summable(old items, items, parts.higher.size, end)
    slice_is_summable(old items, items, end, end + copies.size)
    prove -(1 << 112) <= parts.pivots.total + copies.total <= 1 << 112
  }

  Parts { higher: parts.higher, pivots: parts.pivots.plus(copies) }
}

// Puts at `rank` the item that a sort would put there.
fn select<T: Ranked>(edit items: [T], rank: Size, before: fn(T, T) -> Bool) {
  decreases (items.size, 1)
  proved require is_summable(items)

  claim is_permutation(items, old items)

  if items.size <= max_few {
    sort_few(edit items, before)
    return
  }

  parts = split_evenly(edit items, before)
  lower_start = parts.lower_start()
  if rank < parts.higher.size {
    proof slice_is_summable(old items, items, 0, parts.higher.size)
    select(edit items[..parts.higher.size], rank, before)
  } else if rank >= lower_start {
    proof slice_is_summable(old items, items, lower_start, items.size)
    select(edit items[lower_start..], rank - lower_start, before)
  }
}
