// Moves each item of a counted list to its piece, by making a bucket of each.

part proofs/pieces

import ./buckets { belongs_at, sizes_of, sort_into_buckets }
import ./census { Band, Census, Count, cells_are_counted, lane_of, lane_start, lanes_cover }
import ./cuts { Piece, are_in_order, is_held, size_in }
import ./grid { rows_are_apart }
import ./item { Item, Scope, has_no_negative, slice_of, total_of }
import ./routes {
  are_sizes, buckets_cover_lanes, buckets_follow_each_other, is_in_bucket, lane_count,
  lanes_follow_each_other, start_of_bucket, start_of_lane,
}
import ./scale { Scale }
import ./staging { Lane }

// Puts the items in the order of their pieces.
pub fn arrange(edit items: [Item], census: Census, pieces: [Piece]) {
  proved require items == census.items and share_out(pieces, census)

  claim is_permutation(items, old items)
  claim are_arranged(items, pieces, census)

  proof pieces_cover(pieces, census)
  if pieces.size > 1 {
    // As in the census, this core makes the tables, and the lanes only fill them in.
    var lanes = census.lanes.map(count => Lane {
      grid: count.grid,
      sizes: List.filled(pieces.size, 0),
      buckets: List.filled(count.grid.size(), 0),
    })

    lanes.parallel_each((at, edit lane) => assign_buckets(edit lane, census, at, pieces))

    proof lanes_are_ready(lanes, census, pieces)
    sort_into_buckets(edit items, lanes)
    proof buckets_are_pieces(items, lanes, census, pieces)
  }

  proof pieces_are_whole(items, pieces, census)
}

// Makes a bucket of each piece, for the lane at `at`.
fn assign_buckets(edit lane: Lane, census: Census, at: Size, pieces: [Piece]) {
  proved require at < lane_count
    and is_blank(lane, census.lanes[at], pieces)
    and share_out(pieces, census)

  claim is_assigned(lane, census.lanes[at], lane_of(census.items, at), pieces)

  count = census.lanes[at]
  items: ProofOnly<List<Item>> = proof_only(lane_of(census.items, at))
  spec grid = count.grid
  for bucket, piece in pieces {
    invariant every each, size in lane.sizes {
      size
        == if each < bucket {
          pieces[each].band.size_in(items, grid.scope(), grid.scale)
        } else {
          0
        }
    }

    band = piece.band
    start = count.grid.start_of(band.warehouse) else continue

    spec before = lane
    lane.sizes[bucket] = count.size_of_band(band, start, items)
    lane.buckets[start + band.first..start + band.end].fill(u32(bucket))
    prove every done in 0..bucket { is_marked(lane, pieces[done].band, done) } by {
      prove is_marked(before, pieces[done].band, done) and pieces[done].is_before(piece)
      if grid.rows().has(pieces[done].band.warehouse) {
        rows_are_apart(grid, band.warehouse, pieces[done].band.warehouse)
      }
    }
  }
}

// Whether the pieces are in order, and every item that was counted is in one.
pub spec fn share_out(pieces: [Piece], census: Census) -> Bool {
  pieces.size <= 1 << 32
    and are_in_order(pieces)
    and (every piece in pieces { piece.describes(census) })
    and every item in census.items { is_held(item, pieces, census) }
}

// Returns the items of the piece at `at`.
pub spec fn items_of(items: [Item], pieces: [Piece], at: Int) -> [Item] {
  if not (0 <= at < pieces.size) { return [] }
  slice_of(items, size_in(pieces[..at]), size_in(pieces[..at]) + pieces[at].own.size)
}

pub spec fn are_arranged(items: [Item], pieces: [Piece], census: Census) -> Bool {
  size_in(pieces) == items.size
    and every at, piece in pieces { piece.is_made_of(items_of(items, pieces, at), census) }
}
