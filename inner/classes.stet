// Divides a list, or each of its warehouses, into classes, in place and on one core.

import ./boundaries { are_boundaries, boundaries_never_fall, find_boundaries, is_boundary }
import ./item { Item, Scope, has_no_negative, ranks_before, total_of }
import ./partition { Prefix }
import ./share { Share, amount_for, amounts_for, amounts_never_fall, thresholds_for }
import ./warehouses { group_by_warehouse }

// A class, without its items. It's the next `size` items after the classes before it.
pub data Extent { size: Size, total: i128, cutoff: Int? }

// A group's classes, without its items.
pub type Division {
  pub readonly size: Size,
  pub readonly total: i128,
  pub readonly extents: List<Extent>,
}
  claim @extents.sum(extent => extent.total) == @total
  claim @extents.sum(extent => extent.size) == @size

pub spec fn Division.describes(self, items: [Item], shares: [Share]) -> Bool {
  @size == items.size and @total == total_of(items) and are_classes(items, @extents, shares)
}

// Whether these are the classes that the shares make, and the items are in the order of them.
pub spec fn are_classes(items: [Item], extents: [Extent], shares: [Share]) -> Bool {
  opaque

  extents.size == shares.size + 1
    and size_of(extents) == items.size
    and (every at, share in shares {
      end = size_of(extents[..at + 1])
      end <= items.size
        and is_boundary(items, amount_for(share, total_of(items)), end, total_of(items[..end]))
    })
    and every at, extent in extents { extent.describes(items, size_of(extents[..at])) }
}

pub spec fn Extent.describes(self, items: [Item], start: Int) -> Bool {
  0 <= start
    and start + @size <= items.size
    and @total == total_of(items[start..start + @size])
    and match @cutoff {
      none => @size == 0
      some(cutoff) => is_lowest(items[start..start + @size], cutoff)
    }
}

pub spec fn size_of(extents: [Extent]) -> Int {
  claim result >= 0

  extents.sum(extent => extent.size)
}

pub spec fn is_lowest(items: [Item], value: Int) -> Bool {
  (any item in items { item.value == value }) and every item in items { value <= item.value }
}

// A warehouse, without its items. They're the next after those of the groups before it.
pub data Group { warehouse: Int, division: Division }

// Whether the items are in the order of these groups, and each has the classes of its own items.
pub spec fn are_groups(items: [Item], groups: [Group], scope: Scope, shares: [Share]) -> Bool {
  items_in(groups) == items.size
    and (every at, group in groups {
      group.describes(items, items_in(groups[..at]), scope, shares)
    })
    and every late in 0..groups.size {
      every early in 0..late { groups[early].warehouse < groups[late].warehouse }
    }
}

pub spec fn Group.describes(
  self,
  items: [Item],
  start: Int,
  scope: Scope,
  shares: [Share],
) -> Bool {
  end = start + @division.size
  0 <= start < end <= items.size
    and @division.describes(items[start..end], shares)
    and every at in start..end { scope.warehouse_of(items[at]) == @warehouse }
}

pub spec fn items_in(groups: [Group]) -> Int {
  claim result >= 0

  groups.sum(group => group.division.size)
}

// What one pass over the values shows. `lowest` is the largest Int if there are none.
pub data Survey { total: i128, lowest: Int }

pub spec fn Survey.describes(self, items: [Item]) -> Bool {
  @total == total_of(items) and (items.is_empty() or is_lowest(items, @lowest))
}

pub fn survey(items: [Item]) -> Survey {
  claim result.total == total_of(items)
  claim (result.lowest < 0) == items.any(item => item.value < 0)
  claim result.describes(items)

  var total: i128 = 0, lowest = Int.max_value()
  for at, item in items {
    invariant if at == 0 { lowest == Int.max_value() } else { is_lowest(items[..at], lowest) }

    total += item.value
    lowest = min(lowest, item.value)
  }

  Survey { total, lowest }
}

// Returns a class for each share and one for the rest, and puts the items in the order of their
// classes.
pub fn divide(edit items: [Item], whole: Survey, shares: [Share]) -> Division {
  proved require whole.describes(items) and has_no_negative(items) and shares.is_sorted()

  claim is_permutation(items, old items)
  claim total_of(items) == total_of(old items)
  claim result.total == whole.total and result.size == items.size
  claim result.describes(items, shares)

  thresholds = thresholds_for(shares, whole.total)
  found = find_boundaries(edit items, whole.total, thresholds, ranks_before)
  Division.new(items, whole, found, proof_only(shares))
}

// Brings each warehouse's items together, lowest number first, and divides each by itself.
pub fn divide_by_warehouse(edit items: [Item], shares: [Share]) -> List<Group> {
  proved require has_no_negative(items) and shares.is_sorted()

  claim is_permutation(items, old items)
  claim are_groups(items, result, :by_warehouse, shares)
  claim result.sum(group => group.division.total) == total_of(items)

  group_by_warehouse(edit items)

  spec grouped = items
  var groups = List<Group>(), start = 0
  while start < items.size {
    invariant 0 <= start <= items.size and items[start..] == grouped[start..]
    invariant are_groups(items[..start], groups, :by_warehouse, shares)
    invariant start == items.size
      or every group in groups { group.warehouse < grouped[start].warehouse }
    decreases items.size - start
    invariant groups.sum(group => group.division.total) == total_of(items[..start])

    warehouse = items[start].warehouse
    size = items[start..].partition_point(each => each.warehouse == warehouse)
    end = start + size
    spec before = items
    own = survey(items[start..end])
    division = divide(edit items[start..end], own, shares)
    prove items[..start] == before[..start]
    prove total_of(items[start..end]) == own.total
    prove items[start..end].all(each => each.warehouse == warehouse)

    // The earlier groups are untouched, and this one's warehouse comes after theirs.
    proof one_more_group(items, start, groups, Group { warehouse, division }, :by_warehouse, shares)
    groups.push(Group { warehouse, division })
    start = end
  }

  groups
}

// Returns the classes that the shares' boundaries make.
pub fn Division.new(
  items: [Item],
  whole: Survey,
  boundaries: [Prefix],
  shares: ProofOnly<List<Share>>,
) -> Division {
  proved require whole.describes(items) and has_no_negative(items) and shares.is_sorted()
  proved require are_boundaries(items, Prefix {}, amounts_for(shares, whole.total), boundaries)

  claim result.total == whole.total and result.size == items.size
  claim result.describes(items, shares)

  proof amounts_never_fall(shares, whole.total)
  proof boundaries_never_fall(items, amounts_for(shares, whole.total), boundaries)
  var extents = List<Extent>(), start = Prefix {}
  for done, end in boundaries {
    invariant extents.size == done
      and start == if done == 0 { Prefix {} } else { boundaries[done - 1] }
    invariant start.size == size_of(extents) and start.total == extents.sum(extent => extent.total)
    invariant start.size <= items.size and start.total == total_of(items[..start.size])
    invariant every at in 0..done { size_of(extents[..at + 1]) == boundaries[at].size }
    invariant every at, extent in extents { extent.describes(items, size_of(extents[..at])) }

    prove is_boundary(items, amount_for(shares[done], whole.total), end.size, end.total)
    prove start.size <= end.size <= items.size and end.total == total_of(items[..end.size])
    prove end.size == start.size
      or is_lowest(items[start.size..end.size], items[end.size - 1].value)
    cutoff = if end.size > start.size { items[end.size - 1].value } else { none }
    extents.push(Extent { size: end.size - start.size, total: end.total - start.total, cutoff })
    start = end
  }

  prove items.size == start.size or is_lowest(items[start.size..], whole.lowest) by {
    if boundaries.size > 0 {
      prove is_boundary(
        items,
        amount_for(shares[boundaries.size - 1], whole.total),
        start.size,
        start.total,
      )
    }
  }

  cutoff = if items.size > start.size { whole.lowest } else { none }
  extents.push(Extent { size: items.size - start.size, total: whole.total - start.total, cutoff })
  Division { size: items.size, total: whole.total, extents }
}

pub proof fn one_more_group(
  items: [Item],
  start: Int,
  groups: [Group],
  next: Group,
  scope: Scope,
  shares: [Share],
) {
  require next.describes(items, start, scope, shares),
    are_groups(items[..start], groups, scope, shares)
  require every group in groups { group.warehouse < next.warehouse }

  claim are_groups(items[..start + next.division.size], groups + [next], scope, shares)
}
