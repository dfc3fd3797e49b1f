// Lemmas that tie a lane's table to its items.

part of census

pub spec fn is_cell(
  cell: Prefix,
  items: [Item],
  scope: Scope,
  scale: Scale,
  warehouse: Int,
  at: Int,
) -> Bool {
  require 0 <= at < scale.cell_count, fits_an_int(warehouse)

  band = Band { warehouse, first: at, end: at + 1 }
  cell.size == band.size_in(items, scope, scale)
    and cell.total == band.total_in(items, scope, scale)
}

// The claim needs a term for each of the `lane_count` lanes.
pub proof fn lanes_cover(items: [Item]) {
  claim items == lane_of(items, 0) + lane_of(items, 1) + lane_of(items, 2) + lane_of(items, 3)
}

proof fn one_more_item(items: [Item], next: Item, grid: Grid) {
  claim every place: Int {
    is_here = grid.place_of(next) == place
    size_at(items + [next], grid, place)
        == size_at(items, grid, place) + (if is_here { 1 } else { 0 })
      and total_at(items + [next], grid, place)
        == total_at(items, grid, place) + if is_here { next.value } else { 0 }
  }
}

proof fn new_rows_are_empty(count: Count, grown: Count, items: [Item]) {
  require count.describes(items),
    count.grid.scale == grown.grid.scale,
    count.grid.scope() == grown.grid.scope()
  require count.grid.rows().is_prefix_of(grown.grid.rows()), grown.spilled == count.spilled
  require grown.subtotals.size == grown.grid.place_count(),
    count.subtotals.is_prefix_of(grown.subtotals)
  require every place in count.subtotals.size..grown.subtotals.size {
    grown.subtotals[place] == Subtotal {}
  }

  claim grown.describes(items)

  prove every item in items {
    grown.grid.has(item)
      and grown.grid.place_of(item) == count.grid.place_of(item)
      and count.grid.place_of(item) < count.subtotals.size
  } by {
    rows_stay(count.grid, grown.grid, item)
  }
}

// A lane's table has each of a warehouse's cells, unless the lane has none of its items.
pub proof fn cells_are_counted(count: Count, items: [Item], warehouse: Int) {
  require count.describes(items), fits_an_int(warehouse)

  spec grid = count.grid
  claim every at in 0..grid.scale.cell_count {
    band = Band { warehouse, first: at, end: at + 1 }
    (size, total) = (
      band.size_in(items, grid.scope(), grid.scale),
      band.total_in(items, grid.scope(), grid.scale),
    )
    if grid.rows().has(warehouse) {
      size == count.size_of(grid.row_start(warehouse) + at)
        and total == count.total_of(grid.row_start(warehouse) + at)
    } else {
      size == 0 and total == 0
    }
  } by {
    band = Band { warehouse, first: at, end: at + 1 }
    if grid.rows().has(warehouse) {
      place = grid.row_start(warehouse) + at
      prove every item in items {
        band.holds(item, grid.scope(), grid.scale) == (grid.place_of(item) == place)
      }
    }
  }
}
