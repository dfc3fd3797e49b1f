// Numbers the warehouses from 0, so that each can have its own cells in a table.
//
// Most firms number their warehouses closely, so a range of numbers is indexed by subtraction,
// which vectors can do. Any others are looked up in a hash table.

import ./buckets { window_size }
import ./item { Item }
import ./scale { CellCount }

// With more warehouses than this, the tables would outgrow the cache.
pub const max_warehouses = 256

const slot_bits = 11
const slot_count = 1 << slot_bits

type Index = Int where 0 <= it <= max_warehouses

// `numbers` has the warehouse of each index, and begins with the `span` numbers from `first` on.
// A slot holds 0, or one more than the index of a warehouse outside that range.
pub type Directory {
  first: Int = 0,
  span: Index = 0,
  pub readonly numbers: List<Int> = [],
  slots: [u16; slot_count] = [0; slot_count],
}

// Returns a directory of the sample's warehouses, or none if there are too many.
pub fn Directory.of(sample: [Item]) -> Directory? {
  seen = sample.map(item => item.warehouse)
  if seen.min() is some(first)
      and seen.max() is some(last)
      and i128(last) - first < max_warehouses {
    span = last - first + 1
    return Directory { first, span, numbers: List.filled_by(span, index => first + index) }
  }

  var directory = Directory {}
  if directory.add_all(sample) { directory } else { none }
}

// Returns false if there's no room for all of these items' warehouses.
pub fn Directory.add_all(edit self, items: [Item]) -> Bool {
  for item in items {
    if @index_of(item.warehouse) is not none { continue }
    if @numbers.size == max_warehouses { return false }

    @slots[@find_slot(item.warehouse)] = u16(@numbers.size + 1)
    @numbers.push(item.warehouse)
  }

  true
}

pub inline fn Directory.index_of(self, warehouse: Int) -> Int? {
  offset = @offset_of(warehouse)
  if offset < u64(@span) { return Int(offset) }

  entry = @slots[@find_slot(warehouse)]
  if entry == 0 { none } else { entry - 1 }
}

// A number below the range wraps around to one above it.
inline fn Directory.offset_of(self, warehouse: Int) -> u64 { u64.wrap(warehouse -% @first) }

// Returns the warehouse's slot, or the empty one where it would go.
inline fn Directory.find_slot(self, warehouse: Int) -> Int {
  var at = Int((u64.wrap(warehouse) *% 0x9e37_79b9_7f4a_7c15) >> (64 - slot_bits))

  // allow(may-not-terminate): most slots are empty.
  while @slots[at] != 0 and @numbers[@slots[at] - 1] != warehouse { at = (at + 1) % slot_count }
  at
}

// Turns each item's cell into its position in a table with `cell_count` cells for each warehouse.
// Returns false, and leaves the cells half done, if a warehouse isn't in the directory.
pub fn Directory.place_cells(
  self,
  window: [Item],
  cell_count: CellCount,
  edit cells: [u32; window_size],
) -> Bool {
  require window.size <= window_size

  if @span > 0 and @place_in_range(window, cell_count, edit cells) { return true }

  for at, item in window {
    if @offset_of(item.warehouse) < u64(@span) { continue }
    index = @index_of(item.warehouse) else return false
    cells[at] += u32(index * cell_count)
  }

  true
}

// Does that for the items in the range, and returns whether they all were.
simd fn Directory.place_in_range(
  self,
  window: [Item],
  cell_count: CellCount,
  edit cells: [u32; window_size],
) -> Bool {
  require window.size <= window_size

  span = u64(@span)
  var farthest: u64 = 0
  for at in 0..window.size {
    offset = @offset_of(window[at].warehouse)
    farthest = max(farthest, offset)
    cells[at] += u32(if offset < span { offset } else { 0 }) * u32(cell_count)
  }

  farthest < span
}
