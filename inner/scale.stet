// Cuts the ranking into cells, by pivots that are so evenly spaced that an item's cell can be
// computed, with no comparisons.
//
// An item never has a later cell than one that it ranks ahead of. That holds for any scale, so a
// misleading sample costs time, and never changes the answer.

part proofs/scale

import ./item { Item, ranks_before }

// With no more cells than this for each warehouse, a place in a table fits in a u32.
pub const max_cell_count = 1 << 16

pub type CellCount = Int where 4 <= it <= max_cell_count

// Keys have bits to spare, so that their differences fit in an Int.
type Key = Int where 0 <= it < 1 << 62
type Shift = Int where 0 <= it <= 62

// Cells go down from the key `top`, and each is `1 << shift` keys wide. The first and the last also
// have whatever is beyond them. If there's a `tie`, the cells divide the items of that value by
// their numbers.
pub type Scale { top: Key, shift: Shift, pub readonly cell_count: CellCount, tie: Int? = none }

// Spreads the cells over the sample's values, or over its item numbers if most of it ties. It
// leaves out zeros, which never end a class.
pub fn Scale.fit(sample: [Item], cell_count: CellCount) -> Scale {
  claim result.cell_count == cell_count

  var values = sample.map(item => item.value)
  values.retain(value => value > 0)
  values.sort()
  median = values.get(values.size / 2) else return Scale.over([value_key(1)], cell_count)

  tied = sample.filter(item => item.value == median)
  if tied.size * 2 > sample.size {
    keys = tied.map(item => number_key(item.number))
    return Scale { ..Scale.over(keys, cell_count), tie: median }
  }

  Scale.over(values.map(value => value_key(value)), cell_count)
}

// The few keys at each end are left out, since they'd stretch the cells of the others.
fn Scale.over(take keys: List<Key>, cell_count: CellCount) -> Scale {
  require keys.size > 0

  claim result.cell_count == cell_count

  keys.sort()
  top = keys[keys.size - 1 - keys.size / 512]
  bottom = keys[keys.size / 128]

  // The last cell is left for what's below the bottom.
  Scale { top, shift: ((top - bottom) / (cell_count - 1)).bit_width(), cell_count }
}

pub inline fn Scale.cell_of(self, item: Item) -> u32 {
  claim result < @cell_count and result == @cell(item)

  last = @cell_count - 1
  tie = @tie else return u32(((@top - value_key(item.value)) >> @shift).clamp(0, last))
  among_ties = ((@top - number_key(item.number)) >> @shift).clamp(1, last - 1)
  u32(if item.value > tie { 0 } else if item.value < tie { last } else { among_ties })
}

// The same, for claims, which can't count on code to return.
pub spec fn Scale.cell(self, item: Item) -> Int {
  opaque

  claim 0 <= result < @cell_count

  last = @cell_count - 1
  tie = @tie else return ((@top - Int(F64(item.value).bits() >> 2)) >> @shift).clamp(0, last)
  if item.value != tie {
    return if item.value > tie { 0 } else { last }
  }

  ((@top - (1 << 61) + 1 + (item.number >> 2)) >> @shift).clamp(1, last - 1)
}

// A float's bits rise with its logarithm, so cells of one width suit a long tail.
inline fn value_key(value: Int) -> Key { Int(F64(value).bits() >> 2) }

// A lower number ranks first, so it has the higher key.
inline fn number_key(number: Int) -> Key { (1 << 61) - 1 - (number >> 2) }
