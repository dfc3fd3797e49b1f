// Finds the boundaries of a large list, by partitioning it around many pivots at once.
//
// A census gives each cell's total, and the running sums show which cells hold a boundary. One
// partition makes a piece of each of those, and of each stretch between them. Only the pieces that
// hold a boundary are followed further.
//
// A piece only gets another such round if it has lost a quarter of the items. Otherwise
// boundaries.stet takes over, with its median of medians, so the work stays linear.

import parallel
import ./boundaries { find_boundaries }
import ./buckets { sort_into_buckets }
import ./census { Census, Count, take_census }
import ./classes { Division, Group, Survey, are_groups }
import ./item { Item, Scope, ranks_before, total_of }
import ./partition { Prefix }
import ./scale { Scale }
import ./staging { Lane }
import ./share { Share, threshold }

// A shorter list doesn't repay its tables, or the waking of other cores.
pub const min_wide_size = 100_000

// Brings each warehouse's items together, lowest number first, and does the job of `divide` for
// each. It returns none, and moves nothing, if a value is negative or there are too many
// warehouses. A piece of at least `min_size` items is partitioned in the same way as the list.
pub fn divide_widely(
  edit items: [Item],
  scope: Scope,
  shares: [Share],
  min_size: Size,
) -> List<Group>? {
  require shares.is_sorted()

  claim is_permutation(items, old items)
  claim if result is none { items == old items }
  claim if result is not none { (old items).all(item => item.value >= 0) }
  claim if result is some(groups) {
    groups.sum(group => group.division.total) == total_of(items)
      and groups.sum(group => group.division.size) == items.size
  }

  claim if result is some(groups) { are_groups(items, groups, scope, shares) }

  census = try take_census(items, scope)
  var cuts = census.warehouses().map(warehouse => {
    cells = census.cells(warehouse)
    total = cells.sum(cell => cell.total)
    cut_pieces(warehouse, cells, shares.map(share => threshold(share, total)))
  })

  cuts.retain(cut => cut.whole.size > 0)
  found = follow(edit items, census, cuts, min_size)

  var groups = List<Group>(), start = 0
  for at, cut in cuts {
    own = items[start..start + cut.whole.size]
    lowest = lowest_value(own[cut.pieces[cut.pieces.size - 1].ahead.size..])
    division =
      Division.new(own, Survey { total: cut.whole.total, lowest }, found[at], proof_only(shares))
    groups.push(Group { warehouse: cut.warehouse, division })
    start += own.size
  }

  groups
}

// A warehouse's items, as pieces in rank order.
data Cut { warehouse: Int, whole: Prefix, pieces: List<Piece> }

// The items of the cells from `first_cell` up to the next piece's. `thresholds` are those whose
// boundaries it holds, less the total of what's ahead of it.
data Piece { first_cell: Size, ahead: Prefix, own: Prefix, thresholds: List<i128> }

// Gives a piece of its own to each cell that holds a boundary, and to the last that has any items,
// so that the lowest value is easy to find.
fn cut_pieces(warehouse: Int, cells: [Prefix], thresholds: [i128]) -> Cut {
  last = cells.find_last_where(cell => cell.size > 0) else 0
  var pieces = List<Piece>(), ahead = Prefix {}, done = 0
  for at, cell in cells {
    if cell.size == 0 { continue }

    after = ahead.plus(cell)
    var held = List<i128>()
    while thresholds.get(done) is some(next) and next <= after.total {
      held.push(next - ahead.total)
      done += 1
    }

    if held.is_empty()
        and at < last
        and edit pieces.last() is some(stretch)
        and stretch.thresholds.is_empty() {
      stretch.own = stretch.own.plus(cell)
    } else {
      pieces.push(Piece { first_cell: at, ahead, own: cell, thresholds: held })
    }

    ahead = after
  }

  Cut { warehouse, whole: ahead, pieces }
}

// Partitions the items into the pieces, and returns each cut's boundaries.
fn follow(edit items: [Item], census: Census, cuts: [Cut], min_size: Size) -> List<List<Prefix>> {
  claim is_permutation(items, old items)

  pieces = cuts.flat_map(cut => cut.pieces)
  if pieces.size > 1 {
    // As in the census, this core makes the tables, and the lanes only fill them in.
    var lanes = census.lanes.map(count => Lane {
      grid: count.grid,
      sizes: List.filled(pieces.size, 0),
      buckets: List.filled(count.grid.size(), 0),
    })

    lanes.parallel_each((at, edit lane) => {
      assign_buckets(edit lane, census.lanes[at], census.scale, cuts)
    })

    sort_into_buckets(edit items, lanes)
  }

  var bounds: List<Int> = [0]
  for at, piece in pieces { bounds.push(bounds[at] + piece.own.size) }

  size = items.size
  in_pieces = parallel.map_parts(edit items, bounds, (at, edit part) => {
    piece = pieces[at]
    is_wide = min_size <= part.size and part.size * 4 < size * 3

    // allow(may-not-terminate): each level has less than 3/4 of the items of the one above.
    search(edit part, piece, is_wide, min_size).map(end => piece.ahead.plus(end))
  })

  var in_cuts = List<List<Prefix>>(), start = 0
  for cut in cuts {
    in_cuts.push(in_pieces[start..start + cut.pieces.size].flatten())
    start += cut.pieces.size
  }

  in_cuts
}

// Makes a bucket of each piece.
fn assign_buckets(edit lane: Lane, count: Count, scale: Scale, cuts: [Cut]) {
  var bucket = 0
  for cut in cuts {
    start = count.grid.start_of(cut.warehouse)
    for at, piece in cut.pieces {
      end_cell = cut.pieces.get(at + 1)?.first_cell else scale.cell_count
      if start is some(offset) {
        var size = 0
        for cell in offset + piece.first_cell..offset + end_cell {
          size += count.cell(cell).size
          lane.buckets[cell] = u32(bucket)
        }

        lane.sizes[bucket] = size
      }

      bucket += 1
    }
  }
}

// Returns the boundaries in one piece, counted from its start.
fn search(edit items: [Item], piece: Piece, is_wide: Bool, min_size: Size) -> List<Prefix> {
  claim is_permutation(items, old items)

  // A share of 0, or of nothing, needs no items.
  if piece.thresholds.all(each => each == 0) { return piece.thresholds.map(_ => Prefix {}) }
  if not is_wide {
    return find_boundaries(edit items, piece.own.total, piece.thresholds, ranks_before)
  }

  census = take_census(items, :whole) else panic("no value is negative")
  follow(edit items, census, [cut_pieces(0, census.cells(0), piece.thresholds)], min_size)[0]
}

// This can be much of the list, if many items tie at the lowest price.
fn lowest_value(items: [Item]) -> Int {
  lows = parallel.map(items.chunks(min_wide_size).list(), chunk => {
    var lowest = Int.max_value()
    for item in chunk {
      lowest = min(lowest, item.value)
      if lowest == 0 { break }  // No value is negative.
    }

    lowest
  })

  lows.min() else Int.max_value()
}
