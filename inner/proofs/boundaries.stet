// Lemmas about boundaries, for the selection on one core and on four.

part of boundaries

// A boundary in a slice is one in the whole list, if the slices are in rank order.
pub proof fn boundaries_in_slice<T: Ranked>(
  items: [T],
  start: Int,
  end: Int,
  ahead: Prefix,
  to_start: Prefix,
  thresholds: [Int],
  found: [Prefix],
) {
  require 0 <= start <= end <= items.size, has_no_negative(items)
  require to_start.size == ahead.size + start,
    to_start.total == ahead.total + total_of(items[..start])
  require start == 0 or every threshold in thresholds { threshold > to_start.total }
  require ranks_ahead(items[..start], items[start..end]),
    ranks_ahead(items[start..end], items[end..])
  require are_boundaries(items[start..end], to_start, thresholds, found)

  claim are_boundaries(items, ahead, thresholds, found)
}

pub proof fn boundaries_never_fall<T: Ranked>(items: [T], thresholds: [Int], found: [Prefix]) {
  require has_no_negative(items), never_fall(thresholds)
  require are_boundaries(items, Prefix {}, thresholds, found)

  claim every at in 1..found.size { found[at - 1].size <= found[at].size }
}

proof fn totals_of_sides<T: Ranked>(given: [T], items: [T], start: Int, end: Int) {
  require has_no_negative(given), is_permutation(items, given), 0 <= start <= end <= items.size

  claim has_no_negative(items) and total_of(items) == total_of(given)
  claim total_of(items[..start]) >= 0 and total_of(items[start..end]) >= 0
  claim total_of(items[..start]) + total_of(items[start..end]) <= total_of(given)
  claim total_of(items[end..])
    == total_of(given) - total_of(items[..start]) - total_of(items[start..end])
}

// Rearranging the items on each side of the pivots doesn't undo a split.
proof fn sides_stay_apart<T: Ranked>(items: [T], split: [T], sides: Sides) {
  spec start = sides.higher.size
  spec end = start + sides.pivots.size

  require sides.describes(split), has_no_negative(split), items.size == split.size
  require is_permutation(items[..start], split[..start]), is_permutation(items[end..], split[end..])
  require items[start..end] == split[start..end]

  claim sides.describes(items) and has_no_negative(items)
  claim is_permutation(items, split) and total_of(items) == total_of(split)

  // Both lists are made of the same three slices, each in some order.
  prove items == items[..start] + items[start..end] + items[end..]
    and split == split[..start] + split[start..end] + split[end..]
}

// The boundaries among the higher items, the pivots and the lower items are those of the region.
proof fn sides_join<T: Ranked>(
  items: [T],
  sides: Sides,
  ahead: Prefix,
  in_higher: [Int],
  in_pivots: [Int],
  in_lower: [Int],
  found: [Prefix],
) {
  spec start = sides.higher.size
  spec end = start + sides.pivots.size
  spec first_pivot = in_higher.size
  spec first_lower = first_pivot + in_pivots.size

  require sides.describes(items), has_no_negative(items), first_lower <= found.size
  require leaves_room(ahead, items)

  spec to_pivots = ahead.plus(sides.higher)
  spec to_lower = to_pivots.plus(sides.pivots)

  require every threshold in in_pivots { threshold > to_pivots.total }
  require every threshold in in_lower { threshold > to_lower.total }
  require are_boundaries(items[..start], ahead, in_higher, found[..first_pivot])
  require are_boundaries(items[start..end], to_pivots, in_pivots, found[first_pivot..first_lower])
  require are_boundaries(items[end..], to_lower, in_lower, found[first_lower..])

  claim are_boundaries(items, ahead, in_higher + in_pivots + in_lower, found)

  among_pivots = found[first_pivot..first_lower]

  // The higher items rank ahead of all the others.
  boundaries_in_slice(items, 0, start, ahead, ahead, in_higher, found[..first_pivot])

  // The pivots rank between the two sides.
  boundaries_in_slice(items, start, end, ahead, to_pivots, in_pivots, among_pivots)

  // The lower items rank behind all the others.
  boundaries_in_slice(items, end, items.size, ahead, to_lower, in_lower, found[first_lower..])
}
