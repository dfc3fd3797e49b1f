// Weighted selection: finds where the running total of the ranked items reaches each threshold.
//
// Each round splits a region of the list around a pivot. The sides' totals show which of them hold
// a boundary, and the others are never looked at again.
//
// A sample's pivot can be a poor one. After two poor splits in a row the median of medians takes
// over for a round, so a region loses a quarter of its items at least every third round. That keeps
// the work for each boundary linear.

part proofs/boundaries

import ./aim { aim }
import ./insertion { max_few, sort_few }
import ./item { Ranked, has_no_negative, max_items, max_total, ranks_ahead, ranks_before, total_of }
import ./partition { Prefix }
import ./pivots { Sides, split_around, split_evenly }
import ./share { never_fall }

const max_poor_splits = 2

// Returns, for each threshold, the shortest prefix of the ranked items that reaches it. The items
// are rearranged so that each of those is a prefix of `items`, and ends with its lowest-ranked
// item.
//
// The ranking is a parameter so that tests can count comparisons.
pub fn find_boundaries<T: Ranked>(
  edit items: [T],
  total: i128,
  thresholds: [i128],
  before: fn(T, T) -> Bool,
) -> List<Prefix> {
  proved require has_no_negative(items) and total == total_of(items) and never_fall(thresholds)
  proved require total <= max_total and every threshold in thresholds { 0 <= threshold <= total }

  claim never panics except ["deep recursion"]
  claim terminates
  claim is_permutation(items, old items)
  claim are_boundaries(items, Prefix {}, thresholds, result)

  var found = List<Prefix>()
  search(edit items, Region { ahead: Prefix {}, total }, thresholds, edit found, before)
  found
}

// Whether the first `size` items weigh `total`, and are the shortest leading set of the ranking
// that reaches the threshold, with its lowest-ranked item last.
pub spec fn is_boundary<T: Ranked>(items: [T], threshold: Int, size: Int, total: Int) -> Bool {
  if threshold <= 0 { return size == 0 and total == 0 }

  0 < size <= items.size
    and total == total_of(items[..size])
    and total - items[size - 1].weight() < threshold <= total
    and (every at in 0..size { not ranks_before(items[size - 1], items[at]) })
    and every at in size..items.size { not ranks_before(items[at], items[size - 1]) }
}

// Whether each threshold has its boundary in `found`. Both count what's ahead of these items.
pub spec fn are_boundaries<T: Ranked>(
  items: [T],
  ahead: Prefix,
  thresholds: [Int],
  found: [Prefix],
) -> Bool {
  found.size == thresholds.size and every at, end in found {
    is_boundary(items, thresholds[at] - ahead.total, end.size - ahead.size, end.total - ahead.total)
  }
}

// What's known about a region of the list: what ranks ahead of it, its own total, and how many poor
// splits in a row have led to it.
data Region { ahead: Prefix, total: i128, poor_splits: Int = 0 }

// Whether one list could hold both, so that their sums can't overflow.
spec fn leaves_room<T: Ranked>(ahead: Prefix, items: [T]) -> Bool {
  ahead.size + items.size <= max_items and 0 <= ahead.total <= max_total - total_of(items)
}

// A split was poor for a side that kept more than three quarters of the items.
fn Region.poor_splits_after(self, size: Size, side_size: Size) -> Int {
  if side_size * 4 > size * 3 { @poor_splits + 1 } else { 0 }
}

// Adds the boundary of each threshold to `found`. They all lie in this region.
fn search<T: Ranked>(
  edit items: [T],
  region: Region,
  thresholds: [i128],
  edit found: List<Prefix>,
  before: fn(T, T) -> Bool,
) {
  decreases items.size
  proved require has_no_negative(items)
  proved require region.total == total_of(items) and never_fall(thresholds)
  proved require every threshold in thresholds {
    0 <= threshold <= region.ahead.total + region.total
  }

  proved require leaves_room(region.ahead, items)
    and 0 <= region.poor_splits <= max_items - items.size

  claim is_permutation(items, old items)
  claim found.size == old found.size + thresholds.size and found[..old found.size] == old found
  claim are_boundaries(items, region.ahead, thresholds, found[old found.size..])
  claim terminates

  if thresholds.is_empty() { return }
  if items.size <= max_few {
    sort_few(edit items, before)
    walk(items, region.ahead, thresholds, edit found)
    return
  }

  sides = if region.poor_splits >= max_poor_splits {
    split_evenly(edit items, before)
  } else {
    end = region.ahead.total + region.total
    pivot_at = aim(edit items, end - thresholds[0], end - thresholds[thresholds.size - 1], before)
    split_around(edit items, pivot_at, before)
  }

  higher_end = sides.higher.size
  lower_start = sides.lower_start()
  proof totals_of_sides(old items, items, higher_end, lower_start)
  to_pivots = region.ahead.plus(sides.higher)
  to_lower = to_pivots.plus(sides.pivots)
  higher = Region {
    ahead: region.ahead,
    total: sides.higher.total,
    poor_splits: region.poor_splits_after(items.size, higher_end),
  }

  lower = Region {
    ahead: to_lower,
    total: region.total - sides.higher.total - sides.pivots.total,
    poor_splits: region.poor_splits_after(items.size, items.size - lower_start),
  }

  (in_higher, later) = split_after(thresholds, to_pivots.total)
  (in_pivots, in_lower) = split_after(later, to_lower.total)

  spec split = items

  // allow(deep-input): a region loses a quarter of its items at least every third level.
  search(edit items[..higher_end], higher, in_higher, edit found, before)
  prove items[lower_start..] == split[lower_start..]
  walk(items[higher_end..lower_start], to_pivots, in_pivots, edit found)
  search(edit items[lower_start..], lower, in_lower, edit found, before)

  spec own = found[old found.size..]
  proof sides_stay_apart(items, split, sides)
  proof sides_join(items, sides, region.ahead, in_higher, in_pivots, in_lower, own)
}

// Returns the thresholds that `amount` reaches, and the rest.
fn split_after(thresholds: [i128], amount: i128) -> ([i128], [i128]) {
  proved require never_fall(thresholds)

  claim result.0 + result.1 == thresholds and never_fall(result.0) and never_fall(result.1)
  claim result.0.all(each => each <= amount) and result.1.all(each => each > amount)

  reached = thresholds.partition_point(threshold => threshold <= amount)
  (thresholds[..reached], thresholds[reached..])
}

// Does the job of `search` for items that are already in rank order.
fn walk<T: Ranked>(ranked: [T], ahead: Prefix, thresholds: [i128], edit found: List<Prefix>) {
  proved require every j in 0..ranked.size {
    every i in 0..j { not ranks_before(ranked[j], ranked[i]) }
  }

  proved require never_fall(thresholds) and has_no_negative(ranked) and leaves_room(ahead, ranked)
  proved require every threshold in thresholds { threshold <= ahead.total + total_of(ranked) }

  claim found.size == old found.size + thresholds.size and found[..old found.size] == old found
  claim are_boundaries(ranked, ahead, thresholds, found[old found.size..])

  var size = 0, total = ahead.total
  for done, threshold in thresholds {
    invariant 0 <= size <= ranked.size and total == ahead.total + total_of(ranked[..size])
    invariant size == 0 or done > 0 and total - ranked[size - 1].weight() < thresholds[done - 1]

    while total < threshold {
      invariant 0 <= size <= ranked.size and total == ahead.total + total_of(ranked[..size])
      invariant size == 0 or total - ranked[size - 1].weight() < threshold

      total += ranked[size].weight()
      size += 1
    }

    found.push(Prefix { size: ahead.size + size, total })
  }
}
