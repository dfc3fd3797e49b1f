// Brings each warehouse's items together, by a radix sort that needs no second copy of the list.

import ./insertion { max_few, sort_few }
import ./item { Item }

const digit_bits = 8
const bucket_count = 1 << digit_bits

// Sorts the items by warehouse, and leaves each warehouse's own in no particular order.
pub fn group_by_warehouse(edit items: [Item]) {
  claim is_permutation(items, old items)

  if items.size <= max_few {
    sort_few(edit items, (a, b) => a.warehouse < b.warehouse)
    return
  }

  var lowest = Int.max_value(), highest = Int.min_value()
  for item in items {
    lowest = min(lowest, item.warehouse)
    highest = max(highest, item.warehouse)
  }

  if lowest == highest { return }

  // Only the bits that differ are looked at, so up to 256 neighboring numbers take one level.
  shift = max(distance(lowest, highest).bit_width() - digit_bits, 0)
  ends = distribute(edit items, item => u8(distance(lowest, item.warehouse) >> shift))
  if shift == 0 { return }

  var start = 0
  for end in ends {
    // allow(may-not-terminate): each level settles 8 of a warehouse number's 64 bits.
    if end - start > 1 { group_by_warehouse(edit items[start..end]) }
    start = end
  }
}

// Returns `high - low`, which may not fit in an Int.
fn distance(low: Int, high: Int) -> u64 { u64.wrap(high -% low) }

// Sorts the items by bucket, and returns where each bucket ends.
fn distribute(edit items: [Item], bucket_of: fn(Item) -> u8) -> [Int; bucket_count] {
  claim is_permutation(items, old items)

  var sizes = [0; bucket_count]
  for item in items { sizes[bucket_of(item)] += 1 }

  // The places from next[bucket] up to ends[bucket] are still to be filled.
  var next = [0; bucket_count], ends = [0; bucket_count], end = 0
  for bucket, size in sizes {
    next[bucket] = end
    end += size
    ends[bucket] = end
  }

  // Each swap puts one item in its bucket for good. The one that comes back waits for the next
  // sweep, so no swap has to wait for the one before. A sweep places at least half of what's left.
  while next != ends {
    for bucket in 0..bucket_count {
      for at in next[bucket]..ends[bucket] {
        home = bucket_of(items[at])
        items.swap(at, next[home])
        next[home] += 1
      }
    }
  }

  ends
}
