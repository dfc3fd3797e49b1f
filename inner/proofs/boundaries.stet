// Lemmas about boundaries, for the selection on one core and on four.

part of boundaries

// A boundary in a slice is one in the whole list, if the slices are in rank order.
pub proof fn boundaries_in_slice<T: Ranked>(
  items: [T],
  start: Int,
  end: Int,
  ahead: Prefix,
  to_start: Prefix,
  thresholds: [Int],
  found: [Prefix],
) {
  require 0 <= start <= end <= items.size, has_no_negative(items)
  require to_start.size == ahead.size + start,
    to_start.total == ahead.total + total_of(items[..start])
  require start == 0 or every threshold in thresholds { threshold > to_start.total }
  require ranks_ahead(items[..start], items[start..end]),
    ranks_ahead(items[start..end], items[end..])
  require are_boundaries(items[start..end], to_start, thresholds, found)

  claim are_boundaries(items, ahead, thresholds, found)
}

pub proof fn boundaries_never_fall<T: Ranked>(items: [T], thresholds: [Int], found: [Prefix]) {
  require has_no_negative(items), never_fall(thresholds)
  require are_boundaries(items, Prefix {}, thresholds, found)

  claim every at in 1..found.size { found[at - 1].size <= found[at].size }
}

proof fn totals_of_sides<T: Ranked>(given: [T], items: [T], start: Int, end: Int) {
  require has_no_negative(given), is_permutation(items, given), 0 <= start <= end <= items.size

  claim total_of(items[..start]) >= 0 and total_of(items[start..end]) >= 0
  claim total_of(items[..start]) + total_of(items[start..end]) <= total_of(given)

  prove has_no_negative(items) and total_of(items) == total_of(given)
}
