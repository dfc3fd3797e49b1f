// Finds the boundaries of a large list, by partitioning it around many pivots at once.
//
// A census gives each cell's total, and the running sums show which cells hold a boundary. One
// partition makes a piece of each of those, and of each stretch between them. Only the pieces that
// hold a boundary are followed further.
//
// A piece only gets another such round if it has lost a quarter of the items. Otherwise
// boundaries.stet takes over, with its median of medians, so the work stays linear.

part proofs/wide

import parallel
import ./boundaries { are_boundaries, boundaries_in_slice, find_boundaries, is_boundary }
import ./census { Band, Census, fits_an_int, take_census }
import ./classes { Division, Group, Survey, are_groups, is_lowest, one_more_group }
import ./cuts {
  Cut, Piece, are_in_order, band_is_worth_its_items, bands_join, cut_pieces, is_held, size_in,
  thresholds_of, total_in,
}
import ./item {
  Item, Scope, has_no_negative, max_items, max_total, ranks_ahead, ranks_before, total_of,
}
import ./partition { Prefix }
import ./pieces { are_arranged, arrange, items_of, pieces_follow_each_other, share_out }
import ./scale { cells_follow_ranks, max_cell_count }
import ./share { Share, amounts_for, never_fall, thresholds_for }

// A shorter list doesn't repay its tables, or the waking of other cores.
pub const min_wide_size = 100_000

// Brings each warehouse's items together, lowest number first, and does the job of `divide` for
// each. It returns none, and moves nothing, if a value is negative or there are too many
// warehouses. A piece of at least `min_size` items is partitioned in the same way as the list.
pub fn divide_widely(
  edit items: [Item],
  scope: Scope,
  shares: [Share],
  min_size: Size,
) -> List<Group>? {
  proved require shares.is_sorted()

  claim is_permutation(items, old items)
  claim if result is none { items == old items }
  claim if result is not none { has_no_negative(old items) }
  claim if scope is :whole and has_no_negative(old items) { result is not none }
  claim if result is some(groups) {
    groups.sum(group => group.division.total) == total_of(items)
      and groups.all(group => group.division.total >= 0)
      and are_groups(items, groups, scope, shares)
  }

  census = try take_census(items, scope)
  cuts = cut_warehouses(census, shares)
  pieces = cuts.flat_map(cut => cut.pieces)
  found = follow(edit items, census, pieces, min_size)

  var groups = List<Group>(), first: Size = 0, start: Size = 0
  for done, cut in cuts {
    invariant first <= pieces.size and pieces[..first] == pieces_of(cuts[..done])
    invariant start == size_in(pieces[..first]) and start <= items.size
    invariant groups.sum(group => group.division.total) == total_of(items[..start])
    invariant groups.size == done
      and every at, group in groups { group.warehouse == cuts[at].warehouse }

    end = first + cut.pieces.size
    proof cut_in_pieces(cuts, done)
    prove pieces[first..end] == cut.pieces
    proof some_are_solved(items, pieces, found, census, first, end)
    prove is_cut_for(cut, census, shares)
    own = items[start..start + cut.whole.size]
    group = Group {
      warehouse: cut.warehouse,
      division: join_pieces(own, cut, found[first..end], proof_only(census), proof_only(shares)),
    }

    proof one_more_group(items, start, groups, group, scope, shares)
    groups.push(group)
    first = end
    start += own.size
  }

  groups
}

// Returns a cut of each warehouse that has any items, lowest number first.
fn cut_warehouses(census: Census, shares: [Share]) -> List<Cut> {
  proved require shares.is_sorted()

  claim every cut in result { is_cut_for(cut, census, shares) }
  claim every late in 0..result.size {
    every early in 0..late { result[early].warehouse < result[late].warehouse }
  }

  claim share_out(pieces_of(result), census)

  warehouses = census.warehouses()
  var cuts = List<Cut>()
  for done, warehouse in warehouses {
    invariant every cut in cuts {
      is_cut_for(cut, census, shares)
        and (done == warehouses.size or cut.warehouse < warehouses[done])
    }

    invariant every late in 0..cuts.size {
      every early in 0..late { cuts[early].warehouse < cuts[late].warehouse }
    }

    invariant pieces_of(cuts).size <= done * max_cell_count and are_in_order(pieces_of(cuts))
    invariant every piece in pieces_of(cuts) {
      piece.describes(census)
        and (done == warehouses.size or piece.band.warehouse < warehouses[done])
    }

    invariant every item in census.items {
      if warehouses[..done].has(census.scope.warehouse_of(item)) {
        is_held(item, pieces_of(cuts), census)
      }
    }

    cells = census.cells(warehouse)
    proof cells_add_up(census, warehouse, cells)
    total = cells.sum(cell => cell.total)
    cut = cut_pieces(warehouse, cells, thresholds_for(shares, total), proof_only(census))
    prove pieces_of(cuts + [cut]) == pieces_of(cuts) + cut.pieces
    if not cut.pieces.is_empty() { cuts.push(cut) }
  }

  cuts
}

// Returns a warehouse's classes, given the boundaries in each of its pieces.
fn join_pieces(
  items: [Item],
  cut: Cut,
  found: [List<Prefix>],
  census: ProofOnly<Census>,
  shares: ProofOnly<List<Share>>,
) -> Division {
  proved require shares.is_sorted()
    and is_cut_for(cut, census, shares)
    and are_solved(items, cut.pieces, found, census)

  claim result.describes(items, shares) and result.size > 0 and result.total >= 0
  claim every item in items { census.scope.warehouse_of(item) == cut.warehouse }

  proof cut_is_solved(items, cut, amounts_for(shares, cut.whole.total), found, census)
  last = cut.pieces[cut.pieces.size - 1]
  lowest = lowest_value(items[last.ahead.size..])
  Division.new(items, Survey { total: cut.whole.total, lowest }, found.flatten(), shares)
}

// Partitions the items into the pieces, and returns the boundaries in each, counted from the start
// of its warehouse.
fn follow(
  edit items: [Item],
  census: Census,
  pieces: [Piece],
  min_size: Size,
) -> List<List<Prefix>> {
  decreases (items.size, 0)
  proved require items == census.items and share_out(pieces, census)

  claim is_permutation(items, old items)
  claim are_solved(items, pieces, result, census)
  claim terminates

  arrange(edit items, census, pieces)
  bounds = bounds_of(pieces)
  wide = pieces.map(piece => piece.is_wide(items.size, min_size))
  counted: ProofOnly<Census> = proof_only(census)
  spec arranged = items
  var found = parallel.map_parts(edit items, bounds, (at, edit own) => {
    invariant is_permutation(items, arranged) and are_arranged(items, pieces, census)

    prove own == items_of(items, pieces, at)
    if wide[at] { List<Prefix>() } else { search(edit own, pieces[at], counted) }
  })

  prove every at, ends in found {
    wide[at] or is_solved(items[bounds[at]..bounds[at + 1]], pieces[at], ends)
  }

  // Each of these keeps all the cores busy by itself.
  for at, piece in pieces {
    invariant is_permutation(items, arranged)
      and are_arranged(items, pieces, census)
      and found.size == pieces.size
    invariant every each in 0..pieces.size {
      if each < at or not wide[each] {
        is_solved(items_of(items, pieces, each), pieces[each], found[each])
      }
    }

    if not wide[at] { continue }

    spec before = items

    // allow(deep-input): each level has less than 3/4 of the items of the one above.
    found[at] = search_widely(edit items[bounds[at]..bounds[at + 1]], piece, min_size, counted)
    proof other_pieces_stay(items, before, pieces, at)
  }

  found
}

// Returns where each piece starts, and where the last one ends.
fn bounds_of(pieces: [Piece]) -> List<Int> {
  proved require size_in(pieces) <= max_items

  claim result.size == pieces.size + 1
    and every at, bound in result { bound == size_in(pieces[..at]) }
  claim every at, piece in pieces {
    0 <= result[at]
      and result[at + 1] == result[at] + piece.own.size
      and result[at + 1] <= size_in(pieces)
  }

  claim every late in 0..result.size {
    every early in 0..late { result[early] <= result[late] }
  }

  var bounds: List<Int> = [0]
  for at, piece in pieces {
    invariant bounds.size == at + 1
      and every done, bound in bounds { bound == size_in(pieces[..done]) }

    bounds.push(bounds[at] + piece.own.size)
  }

  bounds
}

// Returns the boundaries in one piece, using one core.
fn search(edit items: [Item], piece: Piece, census: ProofOnly<Census>) -> List<Prefix> {
  proved require piece.describes(census) and piece.is_made_of(items, census)

  claim is_permutation(items, old items) and piece.is_made_of(items, census)
  claim is_solved(items, piece, result)

  if not piece.needs_items() { return piece.thresholds.map(_ => piece.ahead) }
  found = find_boundaries(edit items, piece.own.total, piece.thresholds, ranks_before)
  from_warehouse_start(found, piece, proof_only(items), census)
}

// Does the same on all the cores.
fn search_widely(
  edit items: [Item],
  piece: Piece,
  min_size: Size,
  outer: ProofOnly<Census>,
) -> List<Prefix> {
  decreases (items.size, 1)
  proved require piece.describes(outer) and piece.is_made_of(items, outer)

  claim is_permutation(items, old items) and piece.is_made_of(items, outer)
  claim is_solved(items, piece, result)

  census = take_census(items, :whole) else never
  cells = census.cells(0)
  proof cells_add_up(census, 0, cells)
  prove census.total_of(Band { warehouse: 0, first: 0, end: census.scale.cell_count })
    == total_of(items)
  cut = cut_pieces(0, cells, piece.thresholds, proof_only(census))
  found = follow(edit items, census, cut.pieces, min_size)
  proof cut_is_solved(items, cut, piece.thresholds, found, census)
  from_warehouse_start(found.flatten(), piece, proof_only(items), outer)
}

fn from_warehouse_start(
  found: [Prefix],
  piece: Piece,
  items: ProofOnly<List<Item>>,
  census: ProofOnly<Census>,
) -> List<Prefix> {
  proved require piece.describes(census)
    and piece.is_made_of(items, census)
    and are_boundaries(items, Prefix {}, piece.thresholds, found)

  claim is_solved(items, piece, result)

  found.map(end => piece.ahead.plus(end))
}

// This can be much of the list, if many items tie at the lowest price.
fn lowest_value(items: [Item]) -> Int {
  proved require items.size > 0 and has_no_negative(items)

  claim is_lowest(items, result)

  lows = parallel.filled_by(items.size.ceil_div(min_wide_size), chunk => {
    lowest_of_few(items[chunk * min_wide_size..min((chunk + 1) * min_wide_size, items.size)])
  })

  prove every at, item in items { lows[at / min_wide_size] <= item.value }

  lows.min() else never
}

fn lowest_of_few(items: [Item]) -> Int {
  claim if items.size > 0 and has_no_negative(items) { is_lowest(items, result) }

  var lowest = Int.max_value()
  for at, item in items {
    invariant if at == 0 { lowest == Int.max_value() } else { is_lowest(items[..at], lowest) }

    lowest = min(lowest, item.value)
    if lowest == 0 { break }  // No value is negative.
  }

  lowest
}
