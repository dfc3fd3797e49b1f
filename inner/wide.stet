// Finds the boundaries of a large list, by partitioning it around many pivots at once.
//
// A census gives each cell's total, and the running sums show which cells hold a boundary. One
// partition makes a piece of each of those, and of each stretch between them. Only the pieces that
// hold a boundary are followed further.
//
// A piece only gets another such round if it has lost a quarter of the items. Otherwise
// boundaries.stet takes over, with its median of medians, so the work stays linear.

import parallel
import ./boundaries { find_boundaries }
import ./buckets { Lane, sort_into_buckets }
import ./census { Census, Count, find_cells, take_census }
import ./classes { Extent, Survey, extents_of }
import ./item { Item, ranks_before }
import ./partition { Prefix }
import ./scale { CellCount }
import ./share { Share, threshold }

// A shorter list doesn't repay its tables, or the waking of other cores.
pub const min_wide_size = 100_000

pub data Division { total: i128, extents: List<Extent> }

// Does the job of `divide`. If a value is negative, it returns none and moves nothing. A piece of
// at least `min_size` items is partitioned in the same way as the list.
pub fn divide_widely(edit items: [Item], shares: [Share], min_size: Size) -> Division? {
  tested claim is_permutation(items, old items)

  census = try take_census(items, cell_count_for(items.size))
  cells = census.cells()
  total = cells.sum(cell => cell.total)
  pieces = cut_pieces(cells, shares.map(share => threshold(share, total)))
  found = follow(edit items, census, pieces, min_size)

  last_size = pieces.last()?.size else 0
  whole = Survey { total, lowest: lowest_value(items.last_items(last_size)) }
  Division { total, extents: extents_of(items, whole, found) }
}

// More cells leave smaller pieces to follow, but take longer to set up.
fn cell_count_for(size: Size) -> CellCount { (size / 2048).clamp(32, 4096) }

// The items of the cells from `first_cell` up to the next piece's. `thresholds` are those whose
// boundaries it holds, less the total of what's ahead of it.
data Piece { first_cell: Size, ahead: Prefix, size: Size, total: i128, thresholds: List<i128> }

// Gives a piece of its own to each cell that holds a boundary, and to the last that has any items,
// so that the lowest value is easy to find.
fn cut_pieces(cells: [Prefix], thresholds: [i128]) -> List<Piece> {
  last = cells.find_last_where(cell => cell.size > 0) else 0
  var pieces = List<Piece>(), ahead = Prefix {}, done = 0
  for at, cell in cells[..=last] {
    if cell.size == 0 and at < last { continue }

    after = ahead.plus(cell)
    var own = List<i128>()
    while thresholds.get(done) is some(next) and next <= after.total {
      own.push(next - ahead.total)
      done += 1
    }

    if own.is_empty()
        and at < last
        and edit pieces.last() is some(stretch)
        and stretch.thresholds.is_empty() {
      stretch.size += cell.size
      stretch.total += cell.total
    } else {
      pieces.push(Piece {
        first_cell: at,
        ahead,
        size: cell.size,
        total: cell.total,
        thresholds: own,
      })
    }

    ahead = after
  }

  pieces
}

// Partitions the items into the pieces, and returns the boundary of each of their thresholds.
fn follow(edit items: [Item], census: Census, pieces: [Piece], min_size: Size) -> List<Prefix> {
  if pieces.size > 1 {
    lanes = parallel.map(census.lanes, count => lane_of(count, census.scale.cell_count, pieces))
    sort_into_buckets(edit items, lanes, (_, window, edit cells) => {
      _ = find_cells(census.scale, window, edit cells)
    })
  }

  size = items.size
  bounds = pieces.map(piece => piece.ahead.size) + [size]
  found = parallel.map_parts(edit items, bounds, (at, edit part) => {
    piece = pieces[at]
    is_wide = min_size <= part.size and part.size * 4 < size * 3

    // allow(may-not-terminate): each level has less than 3/4 of the items of the one above.
    search(edit part, piece, is_wide, min_size).map(end => piece.ahead.plus(end))
  })

  found.flatten()
}

fn lane_of(count: Count, cell_count: Size, pieces: [Piece]) -> Lane {
  var lane = Lane { sizes: List.filled(pieces.size, 0), buckets: List.filled(cell_count, 0) }
  for bucket, piece in pieces {
    end = pieces.get(bucket + 1)?.first_cell else cell_count
    for cell in piece.first_cell..end {
      lane.sizes[bucket] += count.cell(cell).size
      lane.buckets[cell] = u32(bucket)
    }
  }

  lane
}

// Returns the boundaries in one piece, counted from its start.
fn search(edit items: [Item], piece: Piece, is_wide: Bool, min_size: Size) -> List<Prefix> {
  // A share of 0, or of nothing, needs no items.
  if piece.thresholds.all(each => each == 0) { return piece.thresholds.map(_ => Prefix {}) }
  if not is_wide {
    return find_boundaries(edit items, piece.total, piece.thresholds, ranks_before)
  }

  census = take_census(items, cell_count_for(items.size)) else panic("no value is negative")
  follow(edit items, census, cut_pieces(census.cells(), piece.thresholds), min_size)
}

// No value is negative, so it can stop at a zero.
fn lowest_value(items: [Item]) -> Int {
  var lowest = Int.max_value()
  for item in items {
    lowest = min(lowest, item.value)
    if lowest == 0 { break }
  }

  lowest
}
