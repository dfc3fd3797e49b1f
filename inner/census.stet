// The first pass over a large list: how many items each cell of each warehouse has, and what
// they're worth. Each lane counts its own items, on its own core.

import parallel
import ./buckets { window_size }
import ./directory { Directory, Index }
import ./item { Item, Scope, total_of }
import ./partition { Prefix }
import ./routes { lane_count }
import ./scale { Scale }

const sample_size = 1024
const max_cells = 4096

// Items are fetched this far ahead, so that memory stays busy while a window is added up.
const lookahead = 2 * window_size

pub data Census { scale: Scale, lanes: List<Count>, total: i128 }

// Returns none if a value is negative, or there are too many warehouses.
pub fn take_census(items: [Item], scope: Scope) -> Census? {
  claim if result is not none { items.all(item => item.value >= 0) }
  claim if result is some(census) { census.total == total_of(items) }

  sample = sample_of(items)
  directory = match scope {
    :whole => none
    :by_warehouse => try Directory.of(sample)
  }

  // More cells take longer to set up, but leave smaller pieces. The square root balances the two.
  typical_size = items.size / max(directory?.numbers.size else 1, 1)
  scale = Scale.fit(sample, (typical_size.isqrt() / 2).clamp(4, max_cells))

  // Tables are made on this core, which frees them. Otherwise the freed memory isn't well reused.
  var lanes = List.filled_by(lane_count, _ => Count.new(directory, scale))
  bounds = List.filled_by(lane_count + 1, lane => items.size * lane / lane_count)
  var is_counted = [false; lane_count]
  parallel.each_index(lane_count, lane => {
    invariant lanes[lane..].all(count => count.counted() == 0)
    invariant is_counted[..lane].has(false) or items[..bounds[lane]].all(item => item.value >= 0)
    invariant is_counted[..lane].has(false)
      or lanes[..lane].sum(count => count.counted()) == total_of(items[..bounds[lane]])

    is_counted[lane] = lanes[lane].add_all(items[bounds[lane]..bounds[lane + 1]], scale)
  })

  if is_counted.has(false) { return none }
  Census { scale, lanes, total: lanes.sum(count => count.total()) }
}

fn sample_of(items: [Item]) -> List<Item> {
  size = min(items.size.ceil_div(16), sample_size)
  List.filled_by(size, at => items[items.size / size * at])
}

// Returns the warehouses that were counted, lowest first. Some may have no items.
pub fn Census.warehouses(self) -> List<Int> {
  var numbers = @lanes.flat_map(lane => lane.directory?.numbers else [0])
  numbers.sort()
  numbers.dedup()
  numbers
}

// Returns the size and the total of each of a warehouse's cells, over all the lanes.
pub fn Census.cells(self, warehouse: Int) -> List<Prefix> {
  var cells = List.filled(@scale.cell_count, Prefix {})
  for lane in @lanes {
    start = lane.start_of(warehouse, @scale) else continue
    for at, edit cell in cells { cell = cell.plus(lane.cell(start + at)) }
  }

  cells
}

// One lane's table, with the cells of each warehouse in its directory. Narrow totals are quicker to
// add to. One that would overflow is first moved to `spilled`, which only grows if that happens.
pub type Count { directory: Directory?, tallies: List<Tally>, spilled: List<i128> = [] }
data Tally { size: Int = 0, total: Int = 0 }

fn Count.total(self) -> i128 {
  claim result == @counted()

  @tallies.sum(tally => i128(tally.total)) + @spilled.sum()
}

spec fn Count.counted(self) -> Int { table_total(@tallies, @spilled) }

spec fn table_total(tallies: [Tally], spilled: [i128]) -> Int {
  tallies.sum(tally => tally.total) + spilled.sum()
}

pub fn Count.table_size(self) -> Size { @tallies.size }

// Returns where a warehouse's cells start in the table, or none if this lane has none of its items.
pub fn Count.start_of(self, warehouse: Int, scale: Scale) -> Int? {
  directory = @directory else return 0
  (try directory.index_of(warehouse)) * scale.cell_count
}

pub fn Count.cell(self, at: Size) -> Prefix {
  Prefix { size: @tallies[at].size, total: (@spilled.get(at) else 0) + @tallies[at].total }
}

// Works out where in the table each item of the window counts. Returns false if a value is negative
// or a warehouse is new.
pub fn Count.locate(self, scale: Scale, window: [Item], edit cells: [u32; window_size]) -> Bool {
  require window.size <= window_size

  claim if result { window.all(item => item.value >= 0) }

  directory = @directory else return find_cells(scale, window, _ => 0, edit cells) is not none
  highest = find_cells(scale, window, item => directory.index_in_range(item.warehouse), edit cells)
    else return false
  if highest < directory.span { return true }

  // Those outside the directory's range were all put just past it.
  for at, item in window {
    if directory.index_in_range(item.warehouse) < directory.span { continue }
    index = directory.index_of(item.warehouse) else return false
    cells[at] += u32((index - directory.span) * scale.cell_count)
  }

  true
}

fn Count.new(take directory: Directory?, scale: Scale) -> Count {
  claim result.counted() == 0

  tallies = List.filled((directory?.numbers.size else 1) * scale.cell_count, Tally {})
  Count { directory, tallies }
}

// Returns false if a value is negative, or there are too many warehouses.
fn Count.add_all(edit self, items: [Item], scale: Scale) -> Bool {
  claim if result { items.all(item => item.value >= 0) }
  claim if result { @counted() == (old self).counted() + total_of(items) }

  var cells = [u32(0); window_size], start: Size = 0
  while start < items.size {
    invariant start <= items.size and @counted() == (old self).counted() + total_of(items[..start])

    window = items[start..min(start + window_size, items.size)]
    if not @locate(scale, window, edit cells) {
      // The sample may have missed a warehouse.
      edit directory = @directory else return false
      if not directory.add_all(window) { return false }
      @tallies.grow_to(directory.numbers.size * scale.cell_count, Tally {})
      if not @locate(scale, window, edit cells) { return false }
    }

    add_up(items[start..], cells[..window.size], edit @tallies, edit @spilled)
    start += window.size
  }

  true
}

// Adds as many items as there are cells.
fn add_up(items: [Item], cells: [u32], edit tallies: [Tally], edit spilled: List<i128>) {
  require cells.size <= items.size

  claim table_total(tallies, spilled)
    == table_total(old tallies, old spilled) + total_of(items[..cells.size])

  for at, cell in cells {
    invariant table_total(tallies, spilled)
      == table_total(old tallies, old spilled) + total_of(items[..at])

    items.prefetch(at + lookahead)
    value = items[at].value
    edit tally = tallies[cell]
    tally.size += 1
    if tally.total.checked_add(value) is some(total) {
      tally.total = total
    } else {
      spilled.grow_to(cell + 1, 0)
      spilled[cell] += replace(edit tally.total, value)
    }
  }
}

// Puts each item among the cells of the warehouse index that `index_of` gives it. Returns the
// highest of those indexes, or none if a value is negative.
simd fn find_cells(
  scale: Scale,
  window: [Item],
  index_of: fn(Item) -> Index,
  edit cells: [u32; window_size],
) -> Int? {
  require window.size <= window_size

  claim if result is not none { window.all(item => item.value >= 0) }

  var signs = 0, highest: u32 = 0
  for at in 0..window.size {
    index = u32(index_of(window[at]))
    cells[at] = index * u32(scale.cell_count) + scale.cell_of(window[at])
    signs |= window[at].value
    highest = max(highest, index)
  }

  if signs < 0 { none } else { highest }
}
