// Divides one group of items into classes, in place.

import ./boundaries { find_boundaries }
import ./item { Item, ranks_before, total_of }
import ./partition { Prefix }
import ./share { Share, threshold }

// A class, without its items. It's the next `size` items after the classes before it.
pub data Extent { size: Size, total: i128, cutoff: Int? }

// A group's classes, without its items.
pub type Division {
  pub readonly size: Size,
  pub readonly total: i128,
  pub readonly extents: List<Extent>,
}
  claim @extents.sum(extent => extent.total) == @total
  claim @extents.sum(extent => extent.size) == @size

// A warehouse, without its items. They're the next after those of the groups before it.
pub data Group { warehouse: Int, division: Division }

// What one pass over the values shows. `lowest` is the largest Int if there are none.
pub data Survey { total: i128, lowest: Int }

pub fn survey(items: [Item]) -> Survey {
  claim result.total == total_of(items)
  claim (result.lowest < 0) == items.any(item => item.value < 0)

  var total: i128 = 0, lowest = Int.max_value()
  for item in items {
    total += item.value
    lowest = min(lowest, item.value)
  }

  Survey { total, lowest }
}

// Returns a class for each share and one for the rest, and puts the items in the order of their
// classes. `whole` is the items' survey. No value is negative, and the shares never fall.
pub fn divide(edit items: [Item], whole: Survey, shares: [Share]) -> Division {
  claim is_permutation(items, old items)
  claim total_of(items) == total_of(old items)
  claim result.total == whole.total and result.size == items.size

  thresholds = shares.map(share => threshold(share, whole.total))
  found = find_boundaries(edit items, whole.total, thresholds, ranks_before)
  Division.new(items, whole, found)
}

// Returns the classes that these boundaries make. Each boundary ends with its lowest-ranked item.
pub fn Division.new(items: [Item], whole: Survey, boundaries: [Prefix]) -> Division {
  claim result.total == whole.total and result.size == items.size

  var extents = List<Extent>(), start = Prefix {}
  for end in boundaries {
    cutoff = if end.size > start.size { items[end.size - 1].value } else { none }
    extents.push(Extent { size: end.size - start.size, total: end.total - start.total, cutoff })
    start = end
  }

  cutoff = if items.size > start.size { whole.lowest } else { none }
  extents.push(Extent { size: items.size - start.size, total: whole.total - start.total, cutoff })
  Division { size: items.size, total: whole.total, extents }
}
