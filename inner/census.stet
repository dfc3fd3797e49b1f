// The first pass over a large list: how many items each cell of each warehouse has, and what
// they're worth. Each lane counts its own items, on its own core.

part proofs/census

import parallel
import random
import ./directory { Directory, max_warehouses }
import ./grid { Grid, rows_are_apart, rows_stay, window_size }
import ./item { Item, Scope, has_no_negative, max_items, max_total, total_of }
import ./partition { Prefix }
import ./routes { lane_count }
import ./scale { Scale }

const sample_size = 1024
const max_cells = 4096

// Items are fetched this far ahead, so that memory stays busy while a window is added up.
const lookahead = 2 * window_size

// `items` is the list as it was when it was counted.
pub type Census {
  pub readonly scope: Scope,
  pub readonly scale: Scale,
  pub readonly lanes: List<Count>,
  pub readonly items: ProofOnly<List<Item>>,
}
  claim @lanes.size == lane_count and @items.size <= max_items and has_no_negative(@items)
  claim every at, lane in @lanes {
    lane.grid.scale == @scale
      and lane.grid.scope() == @scope
      and lane.describes(lane_of(@items, at))
  }

// The cells of one warehouse from `first` up to `end`.
pub data Band { warehouse: Int, first: Int, end: Int }

// A proof's numbers have no limit, but a band's do.
pub spec fn fits_an_int(number: Int) -> Bool { Int.min_value() <= number <= Int.max_value() }

pub spec fn Band.holds(self, item: Item, scope: Scope, scale: Scale) -> Bool {
  scope.warehouse_of(item) == @warehouse and @first <= scale.cell(item) < @end
}

pub spec fn Band.size_in(self, items: [Item], scope: Scope, scale: Scale) -> Int {
  items.count(item => @holds(item, scope, scale))
}

pub spec fn Band.total_in(self, items: [Item], scope: Scope, scale: Scale) -> Int {
  claim -items.size * (1 << 63) <= result <= items.size * (1 << 63) by {
    sum_bounds(
      items,
      item => if @holds(item, scope, scale) { item.value } else { 0 },
      -(1 << 63),
      1 << 63,
    )
  }

  items.sum(item => if @holds(item, scope, scale) { item.value } else { 0 })
}

pub spec fn Census.size_of(self, band: Band) -> Int { band.size_in(@items, @scope, @scale) }

pub spec fn Census.total_of(self, band: Band) -> Int { band.total_in(@items, @scope, @scale) }

pub spec fn Census.measures(self, band: Band, prefix: Prefix) -> Bool {
  prefix.size == @size_of(band) and prefix.total == @total_of(band)
}

pub spec fn Census.are_cells(self, warehouse: Int, cells: [Prefix]) -> Bool {
  cells.size == @scale.cell_count
    and every at, cell in cells { @measures(Band { warehouse, first: at, end: at + 1 }, cell) }
}

pub spec fn lane_start(size: Int, lane: Int) -> Int {
  size * lane.clamp(0, lane_count) / lane_count
}

pub spec fn lane_of(items: [Item], lane: Int) -> [Item] {
  items[lane_start(items.size, lane)..lane_start(items.size, lane + 1)]
}

// Returns none if a value is negative, or there are too many warehouses.
pub fn take_census(items: [Item], scope: Scope) -> Census? {
  claim if result is some(census) { census.items == items and census.scope == scope }
  claim if scope is :whole and has_no_negative(items) { result is not none }
  claim never panics
  claim terminates

  sample = sample_of(items)
  directory = match scope {
    :whole => none
    :by_warehouse => try Directory.of(sample)
  }

  // More cells take longer to set up, but leave smaller pieces. The square root balances the two.
  typical_size = items.size / max(directory?.numbers.size else 1, 1)
  scale = Scale.fit(sample, (typical_size.isqrt() / 2).clamp(4, max_cells))

  // Tables are made on this core, which frees them. Otherwise the freed memory isn't well reused.
  var lanes = List.filled_by(lane_count, _ => Count.new(Grid { directory, scale }))
  var is_counted = [false; lane_count]
  parallel.each_index(lane_count, lane => {
    invariant lanes.size == lane_count
      and every count in lanes { count.grid.scale == scale and count.grid.scope() == scope }
    invariant every done in 0..lane {
      if is_counted[done] {
        lanes[done].describes(lane_of(items, done))
      } else {
        scope is :by_warehouse or not has_no_negative(items)
      }
    }

    own = items[items.size * lane / lane_count..items.size * (lane + 1) / lane_count]
    is_counted[lane] = lanes[lane].add_all(own)
  })

  if is_counted.has(false) { return none }
  Census { scope, scale, lanes, items: proof_only(items) }
}

// Draws an item from each stretch of the list. Evenly spaced ones could all be of one kind, as when
// each part is listed for every warehouse in turn.
fn sample_of(items: [Item]) -> List<Item> {
  size = min(items.size.ceil_div(16), sample_size)
  var rng = random.new(items.size)
  List.filled_by(size, at => {
    stride = items.size / size
    items[at * stride + rng.below(stride)]
  })
}

// Returns the warehouses that were counted, lowest first. Some may have no items.
pub fn Census.warehouses(self) -> List<Int> {
  claim every late in 0..result.size {
    every early in 0..late { result[early] < result[late] }
  }

  claim result.size <= lane_count * 2 * max_warehouses
  claim every item in @items { result.has(@scope.warehouse_of(item)) }

  var numbers = @lanes.flat_map(lane => lane.grid.directory?.numbers else [0])

  prove every lane in 0..lane_count {
    every item in lane_of(@items, lane) { numbers.has(@scope.warehouse_of(item)) }
  }

  proof lanes_cover(@items)
  numbers.sort()
  numbers.dedup()
  numbers
}

// Returns the size and the total of each of a warehouse's cells, over all the lanes.
pub fn Census.cells(self, warehouse: Int) -> List<Prefix> {
  claim @are_cells(warehouse, result)
  claim never panics

  var cells = List.filled(@scale.cell_count, Prefix {})
  for done, lane in @lanes {
    spec counted = @items[..lane_start(@items.size, done)]

    invariant cells.size == @scale.cell_count
    invariant every at, cell in cells { is_cell(cell, counted, @scope, @scale, warehouse, at) }

    spec own = lane_of(@items, done)
    prove @items[..lane_start(@items.size, done + 1)] == counted + own
    proof cells_are_counted(lane, own, warehouse)
    start = lane.grid.start_of(warehouse) else continue
    spec before = cells
    for at, edit cell in cells {
      invariant every later in at..cells.size { cells[later] == before[later] }
      invariant every added in 0..at {
        is_cell(cells[added], counted + own, @scope, @scale, warehouse, added)
      }

      cell = cell.plus(lane.cell(start + at))
    }
  }

  cells
}

// One lane's table. Narrow totals are quicker to add to. One that would overflow is first moved to
// `spilled`, which only grows if that happens.
pub type Count { pub readonly grid: Grid, subtotals: List<Subtotal>, spilled: List<i128> = [] }
data Subtotal { size: Int = 0, total: Int = 0 }

pub spec fn Count.describes(self, items: [Item]) -> Bool {
  @subtotals.size == @grid.place_count()
    and (every item in items { @grid.has(item) })
    and are_subtotals(@subtotals, @spilled, @grid, items)
}

spec fn are_subtotals(subtotals: [Subtotal], spilled: [i128], grid: Grid, items: [Item]) -> Bool {
  spilled.size <= subtotals.size and every place, subtotal in subtotals {
    subtotal.size == size_at(items, grid, place)
      and (spilled.get(place) else 0) + subtotal.total == total_at(items, grid, place)
  }
}

spec fn size_at(items: [Item], grid: Grid, place: Int) -> Int {
  items.count(item => grid.place_of(item) == place)
}

spec fn total_at(items: [Item], grid: Grid, place: Int) -> Int {
  claim -items.size * (1 << 63) <= result <= items.size * (1 << 63) by {
    sum_bounds(
      items,
      item => if grid.place_of(item) == place { item.value } else { 0 },
      -(1 << 63),
      1 << 63,
    )
  }

  items.sum(item => if grid.place_of(item) == place { item.value } else { 0 })
}

pub spec fn Count.size_of(self, place: Int) -> Int { @subtotals.get(place)?.size else 0 }

pub spec fn Count.total_of(self, place: Int) -> Int {
  (@spilled.get(place) else 0) + (@subtotals.get(place)?.total else 0)
}

pub fn Count.cell(self, place: Size) -> Prefix {
  proved require place < @subtotals.size
    and 0 <= @size_of(place) <= max_items
    and -max_total <= @total_of(place) <= max_total

  claim result.size == @size_of(place) and result.total == @total_of(place)

  Prefix {
    size: @subtotals[place].size,
    total: (@spilled.get(place) else 0) + @subtotals[place].total,
  }
}

// Returns how many of the lane's items are in a band, whose row starts at `start`.
pub fn Count.size_of_band(self, band: Band, start: Size, items: ProofOnly<List<Item>>) -> Size {
  proved require @describes(items)
    and items.size <= max_items
    and 0 <= band.first <= band.end <= @grid.scale.cell_count
  proved require @grid.rows().has(band.warehouse) and start == @grid.row_start(band.warehouse)

  claim result == band.size_in(items, @grid.scope(), @grid.scale)

  proof cells_are_counted(self, items, band.warehouse)
  proof rows_are_apart(@grid, band.warehouse, band.warehouse)
  var size = 0
  for cell in band.first..band.end {
    invariant size == Band { ..band, end: cell }.size_in(items, @grid.scope(), @grid.scale)

    prove @subtotals[start + cell].size
      == Band { ..band, first: cell, end: cell + 1 }.size_in(items, @grid.scope(), @grid.scale)
    prove Band { ..band, end: cell + 1 }.size_in(items, @grid.scope(), @grid.scale)
      == size
        + Band { ..band, first: cell, end: cell + 1 }.size_in(items, @grid.scope(), @grid.scale)
    size += @subtotals[start + cell].size
  }

  size
}

fn Count.new(take grid: Grid) -> Count {
  claim result.grid == grid and result.describes([])

  Count { subtotals: List.filled(grid.size(), Subtotal {}), grid }
}

// Returns false if a value is negative, or there are too many warehouses.
fn Count.add_all(edit self, items: [Item]) -> Bool {
  proved require @describes([])

  claim @grid.scale == old @grid.scale and @grid.scope() == (old self).grid.scope()
  claim if result {
    @describes(items)
  } else {
    @grid.scope() is :by_warehouse or not has_no_negative(items)
  }

  var cells = [u32(0); window_size], start: Size = 0
  while start < items.size {
    invariant start <= items.size and @describes(items[..start])
    invariant @grid.scale == old @grid.scale and @grid.scope() == (old self).grid.scope()

    window = items[start..min(start + window_size, items.size)]
    if not @grid.locate(window, edit cells) {
      // The sample may have missed a warehouse.
      spec before = self
      edit directory = @grid.directory else return false
      if not directory.add_all(window) { return false }
      @subtotals.grow_to(@grid.size(), Subtotal {})
      proof new_rows_are_empty(before, self, items[..start])
      if not @grid.locate(window, edit cells) { return false }
    }

    prove every item in window { 0 <= @grid.place_of(item) < @subtotals.size } by {
      rows_are_apart(@grid, @grid.scope().warehouse_of(item), @grid.scope().warehouse_of(item))
    }

    add_up(
      items[start..],
      cells[..window.size],
      edit @subtotals,
      edit @spilled,
      proof_only(@grid),
      proof_only(items[..start]),
    )
    start += window.size
  }

  true
}

// Adds as many items as there are cells.
fn add_up(
  items: [Item],
  cells: [u32],
  edit subtotals: [Subtotal],
  edit spilled: List<i128>,
  grid: ProofOnly<Grid>,
  counted: ProofOnly<List<Item>>,
) {
  require cells.size <= items.size
  proved require counted.size + cells.size <= max_items
  proved require are_subtotals(subtotals, spilled, grid, counted)
  proved require every at, cell in cells {
    cell == grid.place_of(items[at]) and cell < subtotals.size
  }

  claim are_subtotals(subtotals, spilled, grid, counted + items[..cells.size])

  for at, cell in cells {
    invariant are_subtotals(subtotals, spilled, grid, counted + items[..at])

    proof one_more_item(counted + items[..at], items[at], grid)
    items.prefetch(at + lookahead)
    value = items[at].value
    edit subtotal = subtotals[cell]
    subtotal.size += 1
    if subtotal.total.checked_add(value) is some(total) {
      subtotal.total = total
    } else {
      spilled.grow_to(cell + 1, 0)
      spilled[cell] += replace(edit subtotal.total, value)
    }
  }
}
