// Lemmas for the two ways in which a cut grows.

part of cuts

proof fn band_is_empty(census: Census, warehouse: Int, at: Size) {
  require fits_an_int(warehouse)

  claim census.measures(Band { warehouse, first: at, end: at }, Prefix {})
}

pub proof fn bands_join(census: Census, warehouse: Int, first: Size, middle: Size, end: Size) {
  require first <= middle <= end, fits_an_int(warehouse)

  spec early = Band { warehouse, first, end: middle }
  spec late = Band { warehouse, first: middle, end }
  spec both = Band { warehouse, first, end }
  claim census.size_of(both) == census.size_of(early) + census.size_of(late)
  claim census.total_of(both) == census.total_of(early) + census.total_of(late)
  claim census.size_of(both) <= census.items.size
    and 0 <= census.total_of(early)
    and census.total_of(both) <= max_total
}

pub proof fn band_is_worth_its_items(census: Census, band: Band) {
  claim 0 <= census.total_of(band) <= max_total
  claim if census.size_of(band) == 0 {
    census.total_of(band) == 0
      and every item in census.items { not band.holds(item, census.scope, census.scale) }
  }
}

proof fn one_more_piece(
  pieces: [Piece],
  next: Piece,
  ahead: Prefix,
  after: Prefix,
  census: Census,
) {
  require are_chained(pieces, next.band.warehouse, next.band.first, ahead, census),
    next.describes(census),
    next.ahead == ahead
  require after.size == ahead.size + next.own.size, after.total == ahead.total + next.own.total

  claim are_chained(pieces + [next], next.band.warehouse, next.band.end, after, census)
}

proof fn longer_stretch(
  pieces: [Piece],
  stretch: Piece,
  warehouse: Int,
  end: Int,
  ahead: Prefix,
  after: Prefix,
  census: Census,
) {
  require pieces.size > 0,
    are_chained(pieces, warehouse, end, ahead, census),
    stretch.describes(census)

  spec was = pieces[pieces.size - 1]

  require stretch.ahead == was.ahead, stretch.thresholds == was.thresholds
  require stretch.band.warehouse == warehouse,
    stretch.band.first == was.band.first,
    stretch.band.end > end
  require after.size - ahead.size == stretch.own.size - was.own.size,
    after.total - ahead.total == stretch.own.total - was.own.total

  spec longer = pieces.with_item_at(pieces.size - 1, stretch)
  claim are_chained(longer, warehouse, stretch.band.end, after, census)
  claim thresholds_of(longer) == thresholds_of(pieces)
}
