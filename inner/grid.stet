// Lays out a table with a row for each warehouse, and a place in that row for each cell.

import ./directory { Directory, Index }
import ./item { Item, Scope, has_no_negative }
import ./scale { Scale }

// Places are worked out for up to this many items at a time, so that vectors can do it.
pub const window_size = 128

// With no directory, the list is taken as a whole, and there's one row.
pub data Grid { directory: Directory?, scale: Scale }

pub spec fn Grid.scope(self) -> Scope {
  if @directory is none { :whole } else { :by_warehouse }
}

// Returns the warehouse of each row.
pub spec fn Grid.rows(self) -> [Int] {
  if @directory is some(directory) { directory.numbers } else { [0] }
}

pub spec fn Grid.has(self, item: Item) -> Bool {
  item.value >= 0 and @rows().has(@scope().warehouse_of(item))
}

pub spec fn Grid.row_start(self, warehouse: Int) -> Int {
  opaque

  (@rows().find(warehouse) else 0) * @scale.cell_count
}

pub spec fn Grid.place_of(self, item: Item) -> Int {
  @row_start(@scope().warehouse_of(item)) + @scale.cell(item)
}

pub spec fn Grid.place_count(self) -> Int { @rows().size * @scale.cell_count }

pub fn Grid.size(self) -> Size {
  claim result == @place_count()

  (@directory?.numbers.size else 1) * @scale.cell_count
}

// Returns where a warehouse's row starts, or none if it hasn't one.
pub fn Grid.start_of(self, warehouse: Int) -> Size? {
  claim (result is not none) == @rows().has(warehouse)
  claim if result is some(start) {
    start == @row_start(warehouse) and start + @scale.cell_count <= @place_count()
  }

  directory = @directory else return if warehouse == 0 { 0 } else { none }
  (try directory.index_of(warehouse)) * @scale.cell_count
}

// Works out the place of each item of the window. Returns false if a value is negative or a
// warehouse is new.
pub fn Grid.locate(self, window: [Item], edit cells: [u32; window_size]) -> Bool {
  require window.size <= window_size

  claim result == window.all(item => @has(item))
  claim if result {
    every at, item in window { cells[at] == @place_of(item) }
  }

  scale = @scale
  directory = @directory else return find_cells(scale, window, _ => 0, edit cells) is not none
  highest = find_cells(scale, window, item => directory.index_in_range(item.warehouse), edit cells)
    else return false
  prove every item in window {
    if directory.index_in_range(item.warehouse) < directory.span {
      @has(item)
        and @row_start(item.warehouse)
          == directory.index_in_range(item.warehouse) * scale.cell_count
    }
  } by {
    prove directory.index_of(item.warehouse) == directory.index_in_range(item.warehouse)
  }

  if highest < directory.span { return true }

  // Those outside the directory's range were all put just past it.
  spec guessed = cells
  for at, item in window {
    invariant every done in 0..at {
      @has(window[done]) and cells[done] == @place_of(window[done])
    }

    invariant every later in at..window.size { cells[later] == guessed[later] }

    if directory.index_in_range(item.warehouse) < directory.span { continue }
    index = directory.index_of(item.warehouse) else return false
    cells[at] += u32((index - directory.span) * scale.cell_count)
  }

  true
}

// Puts each item among the cells of the warehouse index that `index_of` gives it. Returns the
// highest of those indexes, or none if a value is negative.
simd fn find_cells(
  scale: Scale,
  window: [Item],
  index_of: fn(Item) -> Index,
  edit cells: [u32; window_size],
) -> Int? {
  require window.size <= window_size

  claim (result is not none) == has_no_negative(window)
  claim if result is some(highest) {
    every item in window { index_of(item) <= highest }
  }

  claim every at, item in window {
    cells[at] == index_of(item) * scale.cell_count + scale.cell(item)
  }

  var signs = 0, highest: u32 = 0
  for at in 0..window.size {
    index = u32(index_of(window[at]))
    cells[at] = index * u32(scale.cell_count) + scale.cell_of(window[at])
    signs |= window[at].value
    highest = max(highest, index)
  }

  if signs < 0 { none } else { highest }
}

// Rows lie inside the table, and don't overlap.
pub proof fn rows_are_apart(grid: Grid, a: Int, b: Int) {
  require grid.rows().has(a), grid.rows().has(b)

  spec width = grid.scale.cell_count
  claim 0 <= grid.row_start(a) and grid.row_start(a) + width <= grid.place_count()
  claim a == b
    or grid.row_start(a) + width <= grid.row_start(b)
    or grid.row_start(b) + width <= grid.row_start(a)
}

// A new row moves none of the others.
pub proof fn rows_stay(grid: Grid, grown: Grid, item: Item) {
  require grid.scale == grown.scale,
    grid.scope() == grown.scope(),
    grid.rows().is_prefix_of(grown.rows())
  require grid.has(item)

  claim grown.has(item) and grown.place_of(item) == grid.place_of(item)
}
