// Weighted selection: finds where the running total of the ranked items reaches each threshold.
//
// Each round splits a piece around a pivot. The parts' totals show which of them hold a boundary,
// and the others are never looked at again.
//
// A sample's pivot can be a poor one. After two poor splits in a row the median of medians takes
// over for a round, so a piece loses a quarter of its items at least every third round. That keeps
// the work for each boundary linear.

import ./aim { aim }
import ./insertion { max_few, sort_few }
import ./item { Item }
import ./partition { Prefix }
import ./pivots { split_around, split_evenly }

const max_poor_splits = 2

// Returns, for each threshold, the shortest prefix of the ranked items that reaches it. The items
// are rearranged so that each of those is a prefix of `items`, and ends with its lowest-ranked
// item.
//
// `total` is the sum of the values, none of which is negative. The thresholds never fall, and are
// at most `total`. The ranking is a parameter so that tests can count comparisons.
pub fn find_boundaries(
  edit items: [Item],
  total: i128,
  thresholds: [i128],
  before: fn(Item, Item) -> Bool,
) -> List<Prefix> {
  claim is_permutation(items, old items)

  var found = List<Prefix>()
  search(edit items, Piece { ahead: Prefix {}, total }, thresholds, edit found, before)
  found
}

// What's known about a piece of the list: what ranks ahead of it, its own total, and how many poor
// splits in a row have led to it.
data Piece { ahead: Prefix, total: i128, poor_splits: Int = 0 }

// A split was poor for a part that kept more than three quarters of the items.
fn Piece.poor_splits_after(self, size: Size, part_size: Size) -> Int {
  if part_size * 4 > size * 3 { @poor_splits + 1 } else { 0 }
}

// Adds the boundary of each threshold to `found`. They all lie in this piece.
fn search(
  edit items: [Item],
  piece: Piece,
  thresholds: [i128],
  edit found: List<Prefix>,
  before: fn(Item, Item) -> Bool,
) {
  decreases items.size

  claim is_permutation(items, old items)
  claim terminates

  if thresholds.is_empty() { return }
  if items.size <= max_few {
    sort_few(edit items, before)
    walk(items, piece.ahead, thresholds, edit found)
    return
  }

  parts = if piece.poor_splits >= max_poor_splits {
    split_evenly(edit items, before)
  } else {
    end = piece.ahead.total + piece.total
    pivot_at = aim(edit items, end - thresholds[0], end - thresholds[thresholds.size - 1], before)
    split_around(edit items, pivot_at, before)
  }

  higher_end = parts.higher.size
  lower_start = parts.lower_start()
  to_pivots = piece.ahead.plus(parts.higher)
  to_lower = to_pivots.plus(parts.pivots)
  higher = Piece {
    ahead: piece.ahead,
    total: parts.higher.total,
    poor_splits: piece.poor_splits_after(items.size, higher_end),
  }

  lower = Piece {
    ahead: to_lower,
    total: piece.total - parts.higher.total - parts.pivots.total,
    poor_splits: piece.poor_splits_after(items.size, items.size - lower_start),
  }

  (in_higher, later) = split_after(thresholds, to_pivots.total)
  (in_pivots, in_lower) = split_after(later, to_lower.total)

  // allow(deep-input): a piece loses a quarter of its items at least every third level.
  search(edit items[..higher_end], higher, in_higher, edit found, before)
  walk(items[higher_end..lower_start], to_pivots, in_pivots, edit found)
  search(edit items[lower_start..], lower, in_lower, edit found, before)
}

// Returns the thresholds that `amount` reaches, and the rest.
fn split_after(thresholds: [i128], amount: i128) -> ([i128], [i128]) {
  reached = thresholds.partition_point(threshold => threshold <= amount)
  (thresholds[..reached], thresholds[reached..])
}

// Does the job of `search` for items that are already in rank order.
fn walk(ranked: [Item], ahead: Prefix, thresholds: [i128], edit found: List<Prefix>) {
  var size = 0, total = ahead.total
  for threshold in thresholds {
    while total < threshold {
      total += ranked[size].value
      size += 1
    }

    found.push(Prefix { size: ahead.size + size, total })
  }
}
