// Why the boundaries in a warehouse's pieces are those of the warehouse.

part of wide

spec fn pieces_of(cuts: [Cut]) -> [Piece] { cuts.flat_map(cut => cut.pieces) }

spec fn is_cut_for(cut: Cut, census: Census, shares: [Share]) -> Bool {
  not cut.pieces.is_empty() and cut.describes(census, amounts_for(shares, cut.whole.total))
}

spec fn is_solved(items: [Item], piece: Piece, found: [Prefix]) -> Bool {
  opaque

  are_boundaries(items, piece.ahead, piece.absolute(), found)
}

spec fn are_solved(items: [Item], pieces: [Piece], found: [List<Prefix>], census: Census) -> Bool {
  are_arranged(items, pieces, census)
    and found.size == pieces.size
    and every at, piece in pieces { is_solved(items_of(items, pieces, at), piece, found[at]) }
}

proof fn cells_add_up(census: Census, warehouse: Int, cells: [Prefix]) {
  require fits_an_int(warehouse), census.are_cells(warehouse, cells)

  claim every end in 0..cells.size + 1 {
    total = cells[..end].sum(cell => cell.total)
    total == census.total_of(Band { warehouse, first: 0, end }) and 0 <= total <= max_total
  } by {
    if end > 0 { bands_join(census, warehouse, 0, end - 1, end) }
  }

  claim cells.sum(cell => cell.total)
    == census.total_of(Band { warehouse, first: 0, end: cells.size })
}

proof fn cut_in_pieces(cuts: [Cut], at: Int) {
  require 0 <= at < cuts.size

  claim pieces_of(cuts[..at + 1]) == pieces_of(cuts[..at]) + cuts[at].pieces
  claim pieces_of(cuts) == pieces_of(cuts[..at]) + cuts[at].pieces + pieces_of(cuts[at + 1..])
}

proof fn other_pieces_stay(items: [Item], before: [Item], pieces: [Piece], at: Int) {
  require 0 <= at < pieces.size, items.size == before.size, size_in(pieces) == items.size

  spec start = size_in(pieces[..at])

  require every place in 0..items.size {
    start <= place < start + pieces[at].own.size or items[place] == before[place]
  }

  claim every other in 0..pieces.size {
    other == at or items_of(items, pieces, other) == items_of(before, pieces, other)
  }
}

proof fn some_are_solved(
  items: [Item],
  pieces: [Piece],
  found: [List<Prefix>],
  census: Census,
  first: Int,
  end: Int,
) {
  require are_solved(items, pieces, found, census), 0 <= first <= end <= pieces.size

  spec start = size_in(pieces[..first])
  spec size = size_in(pieces[first..end])
  claim start + size == size_in(pieces[..end]) and start + size <= items.size
  claim are_solved(items[start..start + size], pieces[first..end], found[first..end], census)

  prove every at in 0..end - first {
    items_of(items[start..start + size], pieces[first..end], at)
      == items_of(items, pieces, first + at)
  }
}

// The items of the pieces from `first` up to `end` are in those pieces' cells, and have their
// total.
proof fn pieces_span_their_cells(
  items: [Item],
  cut: Cut,
  thresholds: [Int],
  census: Census,
  first: Int,
  end: Int,
) {
  require cut.describes(census, thresholds),
    are_arranged(items, cut.pieces, census),
    0 <= first <= end <= cut.pieces.size
  decreases end

  spec from = size_in(cut.pieces[..first])
  spec to = size_in(cut.pieces[..end])
  claim from <= to <= items.size and total_of(items[from..to]) == total_in(cut.pieces[first..end])
  claim every item in items[from..to] {
    first < end
      and item.value >= 0
      and census.scope.warehouse_of(item) == cut.warehouse
      and cut.pieces[first].band.first <= census.scale.cell(item) < cut.pieces[end - 1].band.end
  }

  if first < end {
    last = cut.pieces[end - 1]
    middle = size_in(cut.pieces[..end - 1])
    pieces_span_their_cells(items, cut, thresholds, census, first, end - 1)
    prove last.is_made_of(items[middle..to], census) and last.describes(census)
    if first < end - 1 {
      prove cut.pieces[first].is_before(last)
        and cut.pieces[end - 2].is_before(last)
        and cut.pieces[first].describes(census)
    }
  }
}

// What's before a piece ranks ahead of it, and it ranks ahead of what's after it.
proof fn piece_is_in_rank(items: [Item], cut: Cut, thresholds: [Int], census: Census, at: Int) {
  require cut.describes(census, thresholds),
    are_arranged(items, cut.pieces, census),
    0 <= at < cut.pieces.size

  spec piece = cut.pieces[at]
  spec start = piece.ahead.size
  spec end = start + piece.own.size
  claim end <= items.size
    and items_of(items, cut.pieces, at) == items[start..end]
    and total_of(items[..start]) == piece.ahead.total
  claim ranks_ahead(items[..start], items[start..end])
    and ranks_ahead(items[start..end], items[end..])

  pieces_follow_each_other(cut.pieces, at, at)
  pieces_span_their_cells(items, cut, thresholds, census, 0, at)
  pieces_span_their_cells(items, cut, thresholds, census, at + 1, cut.pieces.size)
  prove piece.is_made_of(items[start..end], census)
  if at > 0 { prove cut.pieces[at - 1].is_before(piece) }
  if at + 1 < cut.pieces.size { prove piece.is_before(cut.pieces[at + 1]) }

  prove every early in items[..start] {
    every late in items[start..end] { not ranks_before(late, early) }
  } by {
    cells_follow_ranks(census.scale, late, early)
  }

  // The other side follows in the same way.
  prove every early in items[start..end] {
    every late in items[end..] { not ranks_before(late, early) }
  }
}

proof fn first_pieces_are_solved(
  items: [Item],
  cut: Cut,
  thresholds: [Int],
  found: [List<Prefix>],
  census: Census,
  count: Int,
) {
  require cut.describes(census, thresholds),
    are_solved(items, cut.pieces, found, census),
    has_no_negative(items),
    0 <= count <= found.size
  decreases count

  claim are_boundaries(
    items,
    Prefix {},
    thresholds_of(cut.pieces[..count]),
    found[..count].flat_map(ends => ends),
  )

  if count > 0 {
    (at, piece) = (count - 1, cut.pieces[count - 1])
    first_pieces_are_solved(items, cut, thresholds, found, census, at)
    piece_is_in_rank(items, cut, thresholds, census, at)
    boundaries_in_slice(
      items,
      piece.ahead.size,
      piece.ahead.size + piece.own.size,
      Prefix {},
      piece.ahead,
      piece.absolute(),
      found[at],
    )
  }
}

proof fn cut_is_solved(
  items: [Item],
  cut: Cut,
  thresholds: [Int],
  found: [List<Prefix>],
  census: Census,
) {
  require cut.describes(census, thresholds),
    cut.pieces.size > 0,
    are_solved(items, cut.pieces, found, census)

  spec last_start = cut.pieces[cut.pieces.size - 1].ahead.size
  claim total_of(items) == cut.whole.total and has_no_negative(items)
  claim every item in items { census.scope.warehouse_of(item) == cut.warehouse }
  claim are_boundaries(items, Prefix {}, thresholds, found.flat_map(ends => ends))
  claim last_start < items.size and ranks_ahead(items[..last_start], items[last_start..])

  pieces_span_their_cells(items, cut, thresholds, census, 0, cut.pieces.size)
  first_pieces_are_solved(items, cut, thresholds, found, census, found.size)
  piece_is_in_rank(items, cut, thresholds, census, cut.pieces.size - 1)
}
