// Cuts a warehouse's cells into pieces, so that each boundary is in a small one.

part proofs/cuts

import ./census { Band, Census, fits_an_int }
import ./item { Item, has_no_negative, max_items, max_total, total_of }
import ./partition { Prefix }
import ./share { never_fall }

// A warehouse's items, as pieces in rank order.
pub data Cut { warehouse: Int, whole: Prefix, pieces: List<Piece> }

// The items of a band. `thresholds` are those whose boundaries it holds, less the total of what's
// ahead of it in its warehouse.
pub data Piece { band: Band, ahead: Prefix, own: Prefix, thresholds: List<i128> }

// Whether a piece of a list of `size` items gets another round on all the cores.
pub fn Piece.is_wide(self, size: Size, min_size: Size) -> Bool {
  @needs_items() and min_size <= @own.size and @own.size * 4 < size * 3
}

// A share of 0, or of nothing, needs no items.
pub fn Piece.needs_items(self) -> Bool { @thresholds.any(each => each > 0) }

// Gives a piece of its own to each cell that holds a boundary, and to the last that has any items,
// so that the lowest value is easy to find.
pub fn cut_pieces(
  warehouse: Int,
  cells: [Prefix],
  thresholds: [i128],
  census: ProofOnly<Census>,
) -> Cut {
  proved require census.are_cells(warehouse, cells) and never_fall(thresholds)
  proved require every threshold in thresholds { 0 <= threshold <= cells.sum(cell => cell.total) }

  claim result.warehouse == warehouse and result.describes(census, thresholds)
  claim result.whole.total == cells.sum(cell => cell.total) and result.pieces.size <= cells.size

  last = cells.find_last_where(cell => cell.size > 0) else 0
  var pieces = List<Piece>(), ahead = Prefix {}, done: Size = 0, first = 0
  proof band_is_empty(census, warehouse, 0)
  for at, cell in cells {
    invariant 0 <= first <= at and pieces.size <= first and done <= thresholds.size
    invariant ahead.total == cells[..at].sum(each => each.total)
    invariant census.measures(Band { warehouse, first: 0, end: at }, ahead)
    invariant census.measures(Band { warehouse, first, end: at }, Prefix {})
    invariant are_chained(pieces, warehouse, first, ahead, census)
    invariant thresholds_of(pieces) == thresholds[..done]
    invariant pieces.is_empty() or done == thresholds.size or thresholds[done] > ahead.total

    proof bands_join(census, warehouse, 0, at, at + 1)
    proof bands_join(census, warehouse, first, at, at + 1)
    proof band_is_worth_its_items(census, Band { warehouse, first: at, end: at + 1 })
    prove census.measures(Band { warehouse, first: at, end: at + 1 }, cell)
    if cell.size == 0 { continue }

    after = ahead.plus(cell)
    held = held_by(thresholds[done..], ahead.total, after.total)
    spec before = pieces
    if held.is_empty()
        and at < last
        and edit pieces.last() is some(stretch)
        and stretch.thresholds.is_empty() {
      proof bands_join(census, warehouse, stretch.band.first, first, at + 1)
      stretch.band.end = at + 1
      stretch.own = stretch.own.plus(cell)
      proof longer_stretch(before, stretch, warehouse, first, ahead, after, census)
    } else {
      piece = Piece {
        band: Band { warehouse, first, end: at + 1 },
        ahead,
        own: cell,
        thresholds: held,
      }

      prove piece.describes(census)
      proof one_more_piece(before, piece, ahead, after, census)
      prove piece.absolute() == thresholds[done..done + held.size]
      done += held.size
      pieces.push(piece)
    }

    ahead = after
    first = at + 1
    proof band_is_empty(census, warehouse, first)
  }

  proof band_is_worth_its_items(census, Band { warehouse, first, end: cells.size })
  prove every item in census.items {
    if census.scope.warehouse_of(item) == warehouse { is_held(item, pieces, census) }
  } by {
    cell = census.scale.cell(item)
    prove 0 <= cell < first
    if pieces.first_where(piece => piece.band.first <= cell < piece.band.end) is some(piece) {
      prove piece.holds(item, census)
    }
  }

  Cut { warehouse, whole: ahead, pieces }
}

// Returns the leading thresholds that `end` reaches, less `start`.
fn held_by(thresholds: [i128], start: i128, end: i128) -> List<i128> {
  proved require start >= 0 and every threshold in thresholds { threshold >= 0 }

  claim result.size <= thresholds.size
    and (result.size == thresholds.size or thresholds[result.size] > end)
  claim every at, each in result { each == thresholds[at] - start and thresholds[at] <= end }

  count = thresholds.find_where(threshold => threshold > end) else thresholds.size
  thresholds[..count].map(threshold => threshold - start)
}

pub spec fn Cut.describes(self, census: Census, thresholds: [Int]) -> Bool {
  census.measures(Band { warehouse: @warehouse, first: 0, end: census.scale.cell_count }, @whole)
    and are_chained(@pieces, @warehouse, @pieces.last()?.band.end else 0, @whole, census)
    and (every item in census.items {
      if census.scope.warehouse_of(item) == @warehouse { is_held(item, @pieces, census) }
    })
    and (@pieces.is_empty() or thresholds_of(@pieces) == thresholds)
}

// Whether the pieces follow each other from a warehouse's first cell up to `end`, and add up to
// `whole`.
pub spec fn are_chained(
  pieces: [Piece],
  warehouse: Int,
  end: Int,
  whole: Prefix,
  census: Census,
) -> Bool {
  end == (pieces.last()?.band.end else 0)
    and are_in_order(pieces)
    and whole.size == size_in(pieces)
    and whole.total == total_in(pieces)
    and (every at, piece in pieces {
      piece.describes(census)
        and piece.band.warehouse == warehouse
        and piece.band.end <= end
        and piece.ahead.size == size_in(pieces[..at])
        and piece.ahead.total == total_in(pieces[..at])
    })
    and every cell in 0..end {
      any piece in pieces { piece.band.first <= cell < piece.band.end }
    }
}

pub spec fn Piece.describes(self, census: Census) -> Bool {
  0 <= @band.first < @band.end <= census.scale.cell_count
    and census.measures(@band, @own)
    and @own.size > 0
    and never_fall(@thresholds)
    and 0 <= @ahead.total
    and @ahead.total + @own.total <= max_total
    and @ahead.size + @own.size <= max_items
    and every threshold in @thresholds {
      0 <= threshold <= @own.total and (threshold > 0 or @ahead.size == 0)
    }
}

pub spec fn Piece.holds(self, item: Item, census: Census) -> Bool {
  @band.holds(item, census.scope, census.scale)
}

pub spec fn is_held(item: Item, pieces: [Piece], census: Census) -> Bool {
  any piece in pieces { piece.holds(item, census) }
}

pub spec fn Piece.is_before(self, next: Piece) -> Bool {
  @band.warehouse < next.band.warehouse
    or @band.warehouse == next.band.warehouse and @band.end <= next.band.first
}

pub spec fn are_in_order(pieces: [Piece]) -> Bool {
  every late in 0..pieces.size {
    every early in 0..late { pieces[early].is_before(pieces[late]) }
  }
}

pub spec fn size_in(pieces: [Piece]) -> Int {
  claim result >= 0

  pieces.sum(piece => piece.own.size)
}

pub spec fn total_in(pieces: [Piece]) -> Int { pieces.sum(piece => piece.own.total) }

// Returns the piece's thresholds, counted from the start of its warehouse.
pub spec fn Piece.absolute(self) -> [Int] { @thresholds.map(threshold => threshold + @ahead.total) }

pub spec fn thresholds_of(pieces: [Piece]) -> [Int] { pieces.flat_map(piece => piece.absolute()) }

pub spec fn Piece.is_made_of(self, items: [Item], census: Census) -> Bool {
  items.size == @own.size
    and total_of(items) == @own.total
    and has_no_negative(items)
    and every item in items { @holds(item, census) }
}
