// Brings each warehouse's items together, by a radix sort that needs no second copy of the list.

part proofs/warehouses

import ./insertion { max_few, sort_few }
import ./item { Item }

const digit_bits = 8
const bucket_count = 1 << digit_bits

// Sorts the items by warehouse, and leaves each warehouse's own in no particular order.
pub fn group_by_warehouse(edit items: [Item]) {
  decreases items.size

  claim is_permutation(items, old items)
  claim is_grouped(items)
  claim terminates

  if items.size <= max_few {
    sort_few(edit items, (a, b) => a.warehouse < b.warehouse)
    return
  }

  var lowest = Int.max_value(), highest = Int.min_value()
  for at, item in items {
    invariant items[..at].all(each => lowest <= each.warehouse <= highest)
    invariant if at == 0 {
      lowest == Int.max_value() and highest == Int.min_value()
    } else {
      items[..at].any(each => each.warehouse == lowest)
        and items[..at].any(each => each.warehouse == highest)
    }

    lowest = min(lowest, item.warehouse)
    highest = max(highest, item.warehouse)
  }

  if lowest == highest { return }

  // Only the bits that differ are looked at, so up to 256 neighboring numbers take one level.
  shift = max(distance(lowest, highest).bit_width() - digit_bits, 0)
  digits = Digits { lowest, shift }
  ends = distribute(edit items, digits)
  if shift == 0 { return }

  spec distributed = items
  var start = 0
  for bucket, end in ends {
    invariant start == start_of(ends, bucket) and 0 <= start <= items.size
    invariant items[start..] == distributed[start..]
    invariant items[..start].all(each => digits.of(each) < bucket)
    invariant is_grouped(items[..start])

    spec before = items

    // allow(deep-input): each level settles 8 of a warehouse number's 64 bits.
    if end - start > 1 { group_by_warehouse(edit items[start..end]) }
    prove items[..start] == before[..start]
      and is_permutation(items[start..end], before[start..end])
    prove items[start..end].all(each => digits.of(each) == bucket)
    prove every early in items[..start] {
      every late in items[start..end] { early.warehouse <= late.warehouse }
    } by {
      digits_follow_warehouses(digits, late, early)
    }

    start = end
  }
}

// Returns `high - low`, which may not fit in an Int.
fn distance(low: Int, high: Int) -> u64 { u64.wrap(high -% low) }

// The bits of a warehouse's number that one level sorts by.
data Digits { lowest: Int, shift: Int where 0 <= it <= 64 - digit_bits }

inline fn Digits.bucket_of(self, item: Item) -> u8 {
  u8(distance(@lowest, item.warehouse) >> @shift)
}

spec fn Digits.of(self, item: Item) -> Int { (item.warehouse - @lowest) >> @shift }

pub spec fn is_grouped(items: [Item]) -> Bool {
  every late in 0..items.size {
    every early in 0..late { items[early].warehouse <= items[late].warehouse }
  }
}

spec fn start_of(ends: [Int], bucket: Int) -> Int {
  if 0 < bucket <= ends.size { ends[bucket - 1] } else { 0 }
}

// Sorts the items by bucket, and returns where each bucket ends.
fn distribute(edit items: [Item], digits: Digits) -> [Int; bucket_count] {
  proved require items.all(item => 0 <= digits.of(item) < bucket_count)

  claim is_permutation(items, old items)
  claim result[bucket_count - 1] == items.size
  claim every bucket, end in result { 0 <= start_of(result, bucket) <= end <= items.size }
  claim every bucket, end in result {
    every at in start_of(result, bucket)..end { digits.of(items[at]) == bucket }
  }

  claim every late in 0..items.size {
    every early in 0..late { digits.of(items[early]) <= digits.of(items[late]) }
  }

  claim terminates

  var sizes = [0; bucket_count]
  for at, item in items {
    invariant every bucket, size in sizes {
      size == items[..at].count(each => digits.of(each) == bucket)
    }

    invariant sizes.sum() == at

    sizes[digits.bucket_of(item)] += 1
  }

  // The places from next[bucket] up to ends[bucket] are still to be filled.
  var next = [0; bucket_count], ends = [0; bucket_count], end = 0
  for bucket, size in sizes {
    invariant end == sizes[..bucket].sum() and end == start_of(ends, bucket)
    invariant every done in 0..bucket {
      next[done] == start_of(ends, done)
        and ends[done] == next[done] + sizes[done]
        and 0 <= next[done]
        and ends[done] <= end
    }

    invariant every late in 0..bucket {
      every early in 0..late { ends[early] <= next[late] }
    }

    next[bucket] = end
    end += size
    ends[bucket] = end
  }

  // Each swap puts one item in its bucket for good. The one that comes back waits for the next
  // sweep, so no swap has to wait for the one before. A sweep places at least half of what's left.
  while next != ends {
    invariant is_permutation(items, old items) and are_filling(items, digits, next, ends)
    decreases ends.sum() - next.sum()

    spec before = next
    for bucket in 0..bucket_count {
      invariant is_permutation(items, old items) and are_filling(items, digits, next, ends)
      invariant next.sum() > before.sum() or next == before and next[..bucket] == ends[..bucket]

      spec first = next
      for at in next[bucket]..ends[bucket] {
        invariant is_permutation(items, old items) and are_filling(items, digits, next, ends)
        invariant next[bucket] <= at and next.sum() == first.sum() + at - first[bucket]
        invariant at > first[bucket] or next == first

        home = digits.bucket_of(items[at])
        prove home == digits.of(items[at])
        prove items.count(each => digits.of(each) == home) == sizes[home]
        prove next[home] < ends[home] by {
          one_more_is_counted(
            items,
            start_of(ends, home),
            next[home],
            at,
            each => digits.of(each) == home,
          )
        }

        items.swap(at, next[home])
        next[home] += 1
      }
    }
  }

  prove every at, item in items {
    start_of(ends, digits.of(item)) <= at < ends[digits.of(item)]
  } by {
    prove every bucket in 0..bucket_count {
      at >= ends[bucket] or start_of(ends, digits.of(item)) <= at < ends[digits.of(item)]
    }
  }

  ends
}

// Whether each bucket's places before `next` hold its own items.
spec fn are_filling(
  items: [Item],
  digits: Digits,
  next: [Int; bucket_count],
  ends: [Int; bucket_count],
) -> Bool {
  every bucket in 0..bucket_count {
    0 <= start_of(ends, bucket) <= next[bucket] <= ends[bucket] <= items.size
      and every at in start_of(ends, bucket)..next[bucket] { digits.of(items[at]) == bucket }
  }
}
