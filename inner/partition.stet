// The inner loop: one pass that splits items in two, and adds up those in front.
//
// It works a block at a time from both ends, as BlockQuicksort does. It first notes which items of
// a block are on the wrong side, with no branch that depends on the answer, and then swaps only
// those.

import ./item { Ranked, is_summable, slice_is_summable, total_of }

const block_size = 128

// Some leading items of a list: how many there are, and their total weight.
pub data Prefix { size: Size = 0, total: i128 = 0 }

pub fn Prefix.plus(self, next: Prefix) -> Prefix {
  Prefix { size: @size + next.size, total: @total + next.total }
}

// The offsets in a block of the items that still have to leave it, which are offsets[next..end].
// There's room for any u8, so that indexing needs no guard.
type Strays { offsets: [u8; 256] = [0; 256], next: u8 = 0, end: u8 = 0 }

fn Strays.count(self) -> Int { Int(@end) - @next }

inline fn Strays.collect(edit self, is_stray: fn(Int) -> Bool) {
  claim @lists(block_size, is_stray)

  var end: u8 = 0
  for offset in 0..block_size {
    invariant Strays { offsets: @offsets, end }.lists(offset, is_stray)

    @offsets[end] = u8(offset)
    end += u8(is_stray(offset))
  }

  @next = 0
  @end = end
}

// Whether these are the strays among the first `size` offsets, in rising order.
spec fn Strays.lists(self, size: Int, is_stray: fn(Int) -> Bool) -> Bool {
  @next <= @end <= size
    and (every at in @next..@end { @offsets[at] < size and is_stray(@offsets[at]) })
    and (every at in @next..@end {
      every earlier in @next..at { @offsets[earlier] < @offsets[at] }
    })
    and every offset in 0..size {
      if is_stray(offset) {
        any at in @next..@end { @offsets[at] == offset }
      }
    }
}

// Moves the items that `leads` accepts to the front, and returns that prefix.
pub fn partition<T: Ranked>(edit items: [T], leads: fn(T) -> Bool) -> Prefix {
  proved require is_summable(items)

  claim is_permutation(items, old items)
  claim result.size <= items.size and result.total == total_of(items[..result.size])
  claim every at, item in items { leads(item) == (at < result.size) }

  // The items before `low` lead, and those from `high` on don't.
  var low = 0, high = items.size, total: i128 = 0
  var front = Strays {}, back = Strays {}
  while high - low >= 2 * block_size {
    invariant 0 <= low <= high <= items.size and total == total_of(items[..low])
    invariant every at in 0..low { leads(items[at]) }
    invariant every at in high..items.size { not leads(items[at]) }
    invariant front.count() == 0
      or (high - low >= block_size
        and front.lists(block_size, offset => not leads(items[low + offset])))
    invariant back.count() == 0
      or (high - low >= block_size
        and back.lists(block_size, offset => leads(items[high - 1 - offset])))

    if front.count() == 0 {
      block = items[low..low + block_size]
      front.collect(offset => not leads(block[offset]))
    }

    if back.count() == 0 {
      block = items[high - block_size..high]
      back.collect(offset => leads(block[block_size - 1 - offset]))
    }

    pairs = min(front.count(), back.count())
    for pair in 0..pairs {
      invariant total == total_of(items[..low])
      invariant every at in 0..low { leads(items[at]) }
      invariant every at in high..items.size { not leads(items[at]) }
      invariant Strays { ..front, next: u8(front.next + pair) }.lists(
        block_size,
        offset => not leads(items[low + offset]),
      )
      invariant Strays { ..back, next: u8(back.next + pair) }.lists(
        block_size,
        offset => leads(items[high - 1 - offset]),
      )

      items.swap(low + front.offsets[front.next + pair], high - 1 - back.offsets[back.next + pair])
    }

    front.next += u8(pairs)
    back.next += u8(pairs)
    if back.count() == 0 { high -= block_size }
    if front.count() == 0 {
      proof slice_is_summable(old items, items, low, low + block_size)
      proof slice_is_summable(old items, items, 0, low + block_size)
      total += sum_weights(items[low..low + block_size])
      low += block_size
    }
  }

  proof slice_is_summable(old items, items, low, high)
  rest = partition_few(edit items[low..high], leads)
  proof slice_is_summable(old items, items, 0, low + rest.size)
  prove total + rest.total == total_of(items[..low + rest.size])
  Prefix { size: low, total }.plus(rest)
}

// Does the same for less than two blocks. It moves every item, which spares it a branch.
fn partition_few<T: Ranked>(edit items: [T], leads: fn(T) -> Bool) -> Prefix {
  proved require is_summable(items)

  claim is_permutation(items, old items)
  claim result.size <= items.size and result.total == total_of(items[..result.size])
  claim every at, item in items { leads(item) == (at < result.size) }

  var size = 0
  for at in 0..items.size {
    invariant 0 <= size <= at and every done in 0..at { leads(items[done]) == (done < size) }

    is_leader = leads(items[at])
    items.swap(size, at)
    size += Int(is_leader)
  }

  proof slice_is_summable(old items, items, 0, size)
  Prefix { size, total: sum_weights(items[..size]) }
}

pub fn sum_weights<T: Ranked>(items: [T]) -> i128 {
  proved require is_summable(items)

  claim result == total_of(items)

  var total: i128 = 0
  for at, item in items {
    proof slice_is_summable(items, items, 0, at + 1)
    total += item.weight()
  }

  total
}
