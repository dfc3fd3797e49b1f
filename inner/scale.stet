// Cuts the ranking into cells, by pivots that are so evenly spaced that an item's cell can be
// computed, with no comparisons.
//
// An item never has a later cell than one that it ranks ahead of. That holds for any scale, so a
// misleading sample costs time, and never changes the answer.

import ./item { Item }

pub type CellCount = Int where 4 <= it <= 1 << 16

// Keys have bits to spare, so that their differences fit in an Int.
type Key = Int where 0 <= it < 1 << 62
type Shift = Int where 0 <= it <= 62

// Cells go down from the key `top`, and each is `1 << shift` keys wide. The first and the last also
// have whatever is beyond them.
pub type Scale { top: Key, shift: Shift, pub readonly cell_count: CellCount }

// Spreads the cells over the sample's values. It leaves out zeros, which never end a class, and the
// few values at each end, which would stretch the cells for all the others.
pub fn Scale.fit(sample: [Item], cell_count: CellCount) -> Scale {
  var keys = sample.filter(item => item.value > 0).map(item => value_key(item.value))
  if keys.is_empty() { keys.push(value_key(1)) }
  keys.sort()

  top = keys[keys.size - 1 - keys.size / 512]
  bottom = keys[keys.size / 128]

  // The last cell is left for what's below the bottom.
  Scale { top, shift: ((top - bottom) / (cell_count - 1)).bit_width(), cell_count }
}

pub inline fn Scale.cell_of(self, item: Item) -> u32 {
  claim result < @cell_count

  u32(((@top - value_key(item.value)) >> @shift).clamp(0, @cell_count - 1))
}

// A float's bits rise with its logarithm, so cells of one width suit a long tail.
inline fn value_key(value: Int) -> Key { Int(F64(value).bits() >> 2) }
