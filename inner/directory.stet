// Numbers the warehouses from 0, so that each can have its own cells in a table.
//
// Most firms number their warehouses closely, so a range of numbers is indexed by subtraction,
// which vectors can do. Any others are looked up in a hash table.

import ./item { Item }

// There's room for this many numbers in the range, and as many outside it. With more, the tables
// would outgrow the cache.
pub const max_warehouses = 256

const slot_bits = 11

// A search goes up from the slot of a number's hash, and the spare slots save it from wrapping.
const slot_count = (1 << slot_bits) + max_warehouses

pub type Index = Int where 0 <= it <= max_warehouses

// `numbers` has the warehouse of each index, and begins with the `span` numbers from `first` on.
// A slot holds 0, or one more than the index of a warehouse outside that range.
pub type Directory {
  first: Int = 0,
  pub readonly span: Index = 0,
  pub readonly numbers: List<Int> = [],
  slots: [u16; slot_count] = [0; slot_count],
} where span <= numbers.size <= span + max_warehouses
  claim every late in 0..@numbers.size {
    every early in 0..late { @numbers[early] != @numbers[late] }
  }
  claim every index in 0..@span { @numbers[index] == @first + index }
  claim every index in @span..@numbers.size {
    any slot in @slots { slot == index + 1 }
  }
  claim @slots.count(slot => slot != 0) == @numbers.size - @span
  claim every at, slot in @slots {
    slot == 0
      or @span < slot <= @numbers.size
        and first_slot(@numbers[slot - 1]) <= at
        and every passed in first_slot(@numbers[slot - 1])..at { @slots[passed] != 0 }
  }

// Returns a directory of the sample's warehouses, or none if there are too many.
pub fn Directory.of(sample: [Item]) -> Directory? {
  seen = sample.map(item => item.warehouse)
  if seen.min() is some(first)
      and seen.max() is some(last)
      and i128(last) - first < max_warehouses {
    span = last - first + 1
    return Directory { first, span, numbers: List.filled_by(span, index => first + index) }
  }

  var directory = Directory {}
  if directory.add_all(sample) { directory } else { none }
}

// Returns false if there's no room for all of these items' warehouses.
pub fn Directory.add_all(edit self, items: [Item]) -> Bool {
  claim (old @numbers).is_prefix_of(@numbers)

  for item in items {
    if @index_of(item.warehouse) is not none { continue }
    if @numbers.size - @span == max_warehouses { return false }

    @slots[@find_slot(item.warehouse)] = u16(@numbers.size + 1)
    @numbers.push(item.warehouse)
  }

  true
}

pub inline fn Directory.index_of(self, warehouse: Int) -> Int? {
  claim result == @numbers.find(warehouse)

  index = @index_in_range(warehouse)
  if index < @span { return index }

  entry = @slots[@find_slot(warehouse)]
  if entry == 0 { none } else { entry - 1 }
}

// Returns the index of a warehouse in the range, or else the range's size. A number below the range
// wraps around to one above it.
pub inline fn Directory.index_in_range(self, warehouse: Int) -> Index {
  claim result <= @span
  claim if result < @span {
    @numbers[result] == warehouse
  } else {
    not @numbers[..@span].has(warehouse)
  }

  Int(min(u64.wrap(warehouse -% @first), u64(@span)))
}

// Returns the warehouse's slot, or the empty one where it would go.
inline fn Directory.find_slot(self, warehouse: Int) -> Int {
  claim first_slot(warehouse) <= result < slot_count
  claim every passed in first_slot(warehouse)..result {
    @slots[passed] != 0 and @numbers[@slots[passed] - 1] != warehouse
  }

  claim @slots[result] == 0 or @numbers[@slots[result] - 1] == warehouse

  var at = first_slot(warehouse)
  while @slots[at] != 0 and @numbers[@slots[at] - 1] != warehouse {
    invariant @slots[..at].count(slot => slot != 0) >= at - first_slot(warehouse)
    decreases slot_count - at

    at += 1
  }

  at
}

inline fn first_slot(warehouse: Int) -> Int {
  claim 0 <= result < 1 << slot_bits

  Int((u64.wrap(warehouse) *% 0x9e37_79b9_7f4a_7c15) >> (64 - slot_bits))
}
