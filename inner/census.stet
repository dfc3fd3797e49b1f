// The first pass over a large list: how many items each cell has, and what they're worth. Each lane
// counts its own items, on its own core.

import hint
import parallel
import ./buckets { window_size }
import ./item { Item }
import ./partition { Prefix }
import ./routes { lane_count }
import ./scale { CellCount, Scale, row_size }

const sample_size = 1024

// Items are fetched this far ahead, so that memory stays busy while a window is added up.
const lookahead = 2 * window_size

pub data Census { scale: Scale, lanes: List<Count> }

// Returns none if a value is negative.
pub fn take_census(items: [Item], cell_count: CellCount) -> Census? {
  scale = Scale.fit(sample_of(items), cell_count)
  counts = parallel.filled_by(lane_count, lane => {
    count_lane(items[items.size * lane / lane_count..items.size * (lane + 1) / lane_count], scale)
  })

  var lanes = List<Count>()
  for count in take counts { lanes.push(try count) }
  Census { scale, lanes }
}

fn sample_of(items: [Item]) -> List<Item> {
  size = min(items.size.ceil_div(16), sample_size)
  List.filled_by(size, at => items[items.size / size * at])
}

// Returns the size and the total of each cell, over all the lanes.
pub fn Census.cells(self) -> List<Prefix> {
  var cells = List.filled(@scale.cell_count, Prefix {})
  for lane in @lanes {
    for at, edit cell in cells { cell = cell.plus(lane.cell(at)) }
  }

  cells
}

// Narrow totals are quicker to add to. One that would overflow is first moved to `spilled`, which
// is only as long as it needs to be.
pub type Count { tallies: List<Tally>, spilled: List<i128> = [] }
data Tally { size: Size = 0, total: Int = 0 }

pub fn Count.cell(self, at: Size) -> Prefix {
  Prefix { size: @tallies[at].size, total: (@spilled.get(at) else 0) + @tallies[at].total }
}

fn count_lane(items: [Item], scale: Scale) -> Count? {
  var count = Count { tallies: List.filled(scale.cell_count, Tally {}) }
  var cells = [u32(0); window_size]
  for start in 0..items.size by window_size {
    size = min(window_size, items.size - start)
    if not find_cells(scale, items[start..start + size], edit cells) { return none }
    add_up(items[start..], cells[..size], edit count.tallies, edit count.spilled)
  }

  count
}

// Adds as many items as there are cells.
fn add_up(items: [Item], cells: [u32], edit tallies: [Tally], edit spilled: List<i128>) {
  require cells.size <= items.size

  hint.no_inline()
  for at, cell in cells {
    items.prefetch(at + lookahead)
    value = items[at].value
    edit tally = tallies[cell]
    tally.size += 1
    if tally.total.checked_add(value) is some(total) {
      tally.total = total
    } else {
      hint.cold_path()
      spilled.grow_to(cell + 1, 0)
      spilled[cell] += replace(edit tally.total, value)
    }
  }
}

// Works out the cell of each item in the window. Returns false if a value is negative.
pub simd fn find_cells(scale: Scale, window: [Item], edit cells: [u32; window_size]) -> Bool {
  require window.size <= window_size

  var signs = 0, start: Size = 0
  while start + row_size <= window.size {
    row = window[start..start + row_size]
    var found = [u32(0); row_size]
    for at in 0..row_size {
      found[at] = u32(scale.cell_of(row[at]))
      signs |= row[at].value
    }

    for at in 0..row_size { cells[start + at] = found[at] }
    start += row_size
  }

  for at in start..window.size {
    cells[at] = u32(scale.cell_of(window[at]))
    signs |= window[at].value
  }

  signs >= 0
}
