// Weighted selection: finds where the running total of the ranked items reaches each threshold.
//
// Each round splits a piece around a pivot. The parts' totals show which of them hold a boundary,
// and the others are never looked at again.

import ./insertion { sort_few }
import ./item { Item }
import ./partition { Prefix, partition }

const max_size_to_sort = 16

// Returns, for each threshold, the shortest prefix of the ranked items that reaches it. The items
// are rearranged so that each of those is a prefix of `items`, and ends with its lowest-ranked
// item.
//
// `total` is the sum of the values, none of which is negative. The thresholds never fall, and are
// at most `total`. The ranking is a parameter so that tests can count comparisons.
pub fn find_boundaries(
  edit items: [Item],
  total: i128,
  thresholds: [i128],
  before: fn(Item, Item) -> Bool,
) -> List<Prefix> {
  claim is_permutation(items, old items)

  var found = List<Prefix>()
  search(edit items, Piece { ahead: Prefix {}, total }, thresholds, edit found, before)
  found
}

// What's known about a piece of the list: what ranks ahead of it, and its own total.
data Piece { ahead: Prefix, total: i128 }

// Adds the boundary of each threshold to `found`. They all lie in this piece.
fn search(
  edit items: [Item],
  piece: Piece,
  thresholds: [i128],
  edit found: List<Prefix>,
  before: fn(Item, Item) -> Bool,
) {
  claim is_permutation(items, old items)
  claim terminates

  if thresholds.is_empty() { return }
  if items.size <= max_size_to_sort {
    sort_few(edit items, before)
    walk(items, piece.ahead, thresholds, edit found)
    return
  }

  Parts { higher, pivots } = split_around(edit items, items.size / 2, before)
  to_pivots = piece.ahead.plus(higher)
  to_lower = to_pivots.plus(pivots)
  lower_start = higher.size + pivots.size
  higher_piece = Piece { ahead: piece.ahead, total: higher.total }
  lower_piece = Piece { ahead: to_lower, total: piece.total - higher.total - pivots.total }

  (in_higher, later) = split_after(thresholds, to_pivots.total)
  (in_pivots, in_lower) = split_after(later, to_lower.total)
  search(edit items[..higher.size], higher_piece, in_higher, edit found, before)
  walk(items[higher.size..lower_start], to_pivots, in_pivots, edit found)
  search(edit items[lower_start..], lower_piece, in_lower, edit found, before)
}

// Returns the thresholds that `amount` reaches, and the rest.
fn split_after(thresholds: [i128], amount: i128) -> ([i128], [i128]) {
  reached = thresholds.partition_point(threshold => threshold <= amount)
  (thresholds[..reached], thresholds[reached..])
}

// Does the job of `search` for items that are already in rank order.
fn walk(ranked: [Item], ahead: Prefix, thresholds: [i128], edit found: List<Prefix>) {
  var size = 0, total = ahead.total
  for threshold in thresholds {
    while total < threshold {
      total += ranked[size].value
      size += 1
    }

    found.push(Prefix { size: ahead.size + size, total })
  }
}

// A piece after a split. The items that rank ahead of the pivot come first, then the pivot, and
// then the rest.
data Parts { higher: Prefix, pivots: Prefix }

fn split_around(edit items: [Item], pivot_at: Size, before: fn(Item, Item) -> Bool) -> Parts {
  claim is_permutation(items, old items)

  last = items.size - 1
  items.swap(pivot_at, last)
  pivot = items[last]
  higher = partition(edit items[..last], item => before(item, pivot))
  items.swap(higher.size, last)
  Parts { higher, pivots: Prefix { size: 1, total: pivot.value } }
}
