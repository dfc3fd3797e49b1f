// The inner loop: one pass that splits items in two, and adds up the front part.
//
// It works a block at a time from both ends, as BlockQuicksort does. It first notes which items of
// a block are on the wrong side, with no branch that depends on the answer, and then swaps only
// those.

import ./item { Item, total_of }

const block_size = 128

// Some leading items of a list: how many there are, and what they're worth.
pub data Prefix { size: Size = 0, total: i128 = 0 }

pub fn Prefix.plus(self, next: Prefix) -> Prefix {
  Prefix { size: @size + next.size, total: @total + next.total }
}

// The offsets in a block of the items that still have to leave it, which are offsets[next..end].
// There's room for any u8, so that indexing needs no guard.
type Strays { offsets: [u8; 256] = [0; 256], next: u8 = 0, end: u8 = 0 }

fn Strays.count(self) -> Int { Int(@end) - @next }

inline fn Strays.collect(edit self, is_stray: fn(Int) -> Bool) {
  var end: u8 = 0
  for offset in 0..block_size {
    @offsets[end] = u8(offset)
    end += u8(is_stray(offset))
  }

  @next = 0
  @end = end
}

// Moves the items that `leads` accepts to the front, and returns that prefix.
pub fn partition(edit items: [Item], leads: fn(Item) -> Bool) -> Prefix {
  claim is_permutation(items, old items)
  claim result.size <= items.size

  // The items before `low` lead, and those from `high` on don't.
  var low = 0, high = items.size, total: i128 = 0
  var front = Strays {}, back = Strays {}
  while high - low >= 2 * block_size {
    if front.count() == 0 {
      block = items[low..low + block_size]
      front.collect(offset => not leads(block[offset]))
    }

    if back.count() == 0 {
      block = items[high - block_size..high]
      back.collect(offset => leads(block[block_size - 1 - offset]))
    }

    pairs = min(front.count(), back.count())
    for pair in 0..pairs {
      items.swap(low + front.offsets[front.next + pair], high - 1 - back.offsets[back.next + pair])
    }

    front.next += u8(pairs)
    back.next += u8(pairs)
    if back.count() == 0 { high -= block_size }
    if front.count() == 0 {
      total += sum_values(items[low..low + block_size])
      low += block_size
    }
  }

  Prefix { size: low, total }.plus(partition_few(edit items[low..high], leads))
}

// Does the same for less than two blocks. It moves every item, which spares it a branch.
fn partition_few(edit items: [Item], leads: fn(Item) -> Bool) -> Prefix {
  claim is_permutation(items, old items)
  claim result.size <= items.size

  var size = 0
  for at in 0..items.size {
    is_leader = leads(items[at])
    items.swap(size, at)
    size += Int(is_leader)
  }

  Prefix { size, total: sum_values(items[..size]) }
}

pub fn sum_values(items: [Item]) -> i128 {
  claim result == total_of(items)

  var total: i128 = 0
  for item in items { total += item.value }
  total
}
