// Why each bucket has exactly the items of its piece.

part of pieces

spec fn is_blank(lane: Lane, count: Count, pieces: [Piece]) -> Bool {
  lane.grid == count.grid
    and lane.buckets.size == lane.grid.place_count()
    and lane.sizes.size == pieces.size
    and every size in lane.sizes { size == 0 }
}

// Whether a band's cells lead to the bucket, if the lane has a row for them.
spec fn is_marked(lane: Lane, band: Band, bucket: Int) -> Bool {
  start = lane.grid.row_start(band.warehouse)
  not lane.grid.rows().has(band.warehouse) or every place in start + band.first..start + band.end {
    0 <= place < lane.buckets.size and lane.buckets[place] == bucket
  }
}

spec fn is_assigned(lane: Lane, count: Count, items: [Item], pieces: [Piece]) -> Bool {
  grid = count.grid
  lane.grid == grid
    and lane.buckets.size == grid.place_count()
    and lane.sizes.size == pieces.size
    and every bucket, piece in pieces {
      is_marked(lane, piece.band, bucket)
        and lane.sizes[bucket] == piece.band.size_in(items, grid.scope(), grid.scale)
    }
}

spec fn are_assigned(lanes: [Lane], census: Census, pieces: [Piece]) -> Bool {
  lanes.size == lane_count and every at, lane in lanes {
    is_assigned(lane, census.lanes[at], lane_of(census.items, at), pieces)
  }
}

// No item is in two pieces, so their sizes add up.
proof fn pieces_add_up(items: [Item], pieces: [Piece], census: Census, count: Int) {
  require are_in_order(pieces), 0 <= count <= pieces.size
  decreases count

  claim pieces[..count].sum(piece => piece.band.size_in(items, census.scope, census.scale))
    == items.count(item => is_held(item, pieces[..count], census))

  if count > 0 { pieces_add_up(items, pieces, census, count - 1) }
}

proof fn pieces_cover(pieces: [Piece], census: Census) {
  require share_out(pieces, census)

  claim size_in(pieces) == census.items.size

  pieces_add_up(census.items, pieces, census, pieces.size)
  prove every piece in pieces {
    piece.own.size == piece.band.size_in(census.items, census.scope, census.scale)
  }
}

proof fn bucket_is_piece(lanes: [Lane], census: Census, pieces: [Piece], at: Int, item: Item) {
  require share_out(pieces, census), are_assigned(lanes, census, pieces), 0 <= at < lane_count
  require is_held(item, pieces, census), lanes[at].grid.has(item)

  claim lanes[at].takes(item)
  claim every bucket, piece in pieces {
    piece.holds(item, census) == (lanes[at].bucket_of(item) == bucket)
  }
}

proof fn lane_is_ready(lanes: [Lane], census: Census, pieces: [Piece], at: Int) {
  require share_out(pieces, census), are_assigned(lanes, census, pieces), 0 <= at < lane_count

  spec own = lane_of(census.items, at)
  claim lanes[at].describes(own) and lanes[at].sizes.sum() == own.size

  lane = lanes[at]
  prove is_assigned(lane, census.lanes[at], own, pieces) and census.lanes[at].describes(own)
  prove every item in own { is_held(item, pieces, census) }
  prove every item in own {
    lane.takes(item) and every bucket, piece in pieces {
      piece.holds(item, census) == (lane.bucket_of(item) == bucket)
    }
  } by {
    bucket_is_piece(lanes, census, pieces, at, item)
  }

  prove every bucket, size in lane.sizes {
    size == own.count(item => lane.bucket_of(item) == bucket)
  } by {
    prove every item in own {
      pieces[bucket].holds(item, census) == (lane.bucket_of(item) == bucket)
    }
  }

  pieces_add_up(own, pieces, census, pieces.size)
  prove lane.sizes == pieces.map(piece => piece.band.size_in(own, census.scope, census.scale))
}

proof fn lanes_are_ready(lanes: [Lane], census: Census, pieces: [Piece]) {
  require share_out(pieces, census), are_assigned(lanes, census, pieces)

  spec sizes = sizes_of(lanes)
  claim are_sizes(sizes) and start_of_lane(sizes, lane_count) == census.items.size
  claim every at, lane in lanes {
    lane.describes(slice_of(census.items, start_of_lane(sizes, at), start_of_lane(sizes, at + 1)))
  }

  // Each lane is ready by itself, and its sizes add up to its length.
  prove every at, lane in lanes {
    lane.describes(lane_of(census.items, at)) and lane.sizes.sum() == lane_of(census.items, at).size
  } by {
    lane_is_ready(lanes, census, pieces, at)
  }

  lanes_follow_each_other(sizes)
  prove every at in 0..lane_count + 1 {
    start_of_lane(sizes, at) == lane_start(census.items.size, at)
  }
}

proof fn buckets_start_with_pieces(lanes: [Lane], census: Census, pieces: [Piece], count: Int) {
  require share_out(pieces, census),
    are_assigned(lanes, census, pieces),
    are_sizes(sizes_of(lanes)),
    0 <= count <= pieces.size
  decreases count

  claim start_of_bucket(sizes_of(lanes), count) == size_in(pieces[..count])

  buckets_cover_lanes(sizes_of(lanes))
  if count > 0 {
    bucket = count - 1
    buckets_start_with_pieces(lanes, census, pieces, bucket)
    buckets_follow_each_other(sizes_of(lanes), bucket)
    lanes_cover(census.items)
    prove pieces[bucket].describes(census)
    prove every at in 0..lane_count {
      sizes_of(lanes)[at][bucket]
        == pieces[bucket].band.size_in(lane_of(census.items, at), census.scope, census.scale)
    }

    prove size_in(pieces[..count]) == size_in(pieces[..bucket]) + pieces[bucket].own.size
  }
}

proof fn buckets_are_pieces(items: [Item], lanes: [Lane], census: Census, pieces: [Piece]) {
  require share_out(pieces, census), are_assigned(lanes, census, pieces), are_sizes(sizes_of(lanes))
  require is_permutation(items, census.items),
    every at, item in items { belongs_at(item, at, lanes) }

  claim every at, piece in pieces {
    every item in items_of(items, pieces, at) { piece.holds(item, census) }
  }

  prove every at, piece in pieces {
    every place, item in items {
      if size_in(pieces[..at]) <= place < size_in(pieces[..at]) + piece.own.size {
        piece.holds(item, census)
      }
    }
  } by {
    unfold belongs_at(item, place, lanes)
    if lanes.find_where(
      lane => lane.takes(item) and is_in_bucket(sizes_of(lanes), place, lane.bucket_of(item))
    ) is some(lane) {
      bucket = lanes[lane].bucket_of(item)
      bucket_is_piece(lanes, census, pieces, lane, item)
      buckets_start_with_pieces(lanes, census, pieces, bucket)
      pieces_follow_each_other(pieces, at, bucket)
      pieces_follow_each_other(pieces, bucket, at)
    }
  }
}

pub proof fn pieces_follow_each_other(pieces: [Piece], early: Int, late: Int) {
  require 0 <= early < pieces.size, 0 <= late <= pieces.size

  claim size_in(pieces[..early + 1]) == size_in(pieces[..early]) + pieces[early].own.size
  claim size_in(pieces[..early + 1]) <= size_in(pieces)
  claim if early < late { size_in(pieces[..early + 1]) <= size_in(pieces[..late]) }
}

// A piece has as many items as its band, so it has all of them, and their total.
proof fn pieces_are_whole(items: [Item], pieces: [Piece], census: Census) {
  require share_out(pieces, census),
    is_permutation(items, census.items),
    size_in(pieces) == items.size
  require every at, piece in pieces {
    every item in items_of(items, pieces, at) { piece.holds(item, census) }
  }

  claim are_arranged(items, pieces, census)

  prove every at, piece in pieces { piece.is_made_of(items_of(items, pieces, at), census) } by {
    (start, band) = (size_in(pieces[..at]), piece.band)
    end = start + piece.own.size
    (scope, scale) = (census.scope, census.scale)
    piece_is_whole(items, start, end, band, scope, scale)
  }
}

proof fn piece_is_whole(
  items: [Item],
  start: Int,
  end: Int,
  band: Band,
  scope: Scope,
  scale: Scale,
) {
  require 0 <= start <= end <= items.size, band.size_in(items, scope, scale) == end - start
  require every item in items[start..end] { band.holds(item, scope, scale) }

  claim total_of(items[start..end]) == band.total_in(items, scope, scale)

  (before, own, after) = (items[..start], items[start..end], items[end..])
  prove band.size_in(before + after, scope, scale) == 0
  sum_bounds(
    before + after,
    item => if band.holds(item, scope, scale) { item.value } else { 0 },
    0,
    0,
  )
  sum_same(
    own,
    item => if band.holds(item, scope, scale) { item.value } else { 0 },
    item => item.value,
  )
}
