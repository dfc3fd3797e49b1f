// Sorts a list into buckets of known sizes, in place and on several cores, by the plan that
// routes.stet makes. An item's bucket is looked up from its cell.

import parallel
import ./item { Item, slice_of }
import ./routes {
  are_sizes, destination, is_in_bucket, lane_count, lane_starts, lanes_follow_each_other,
  plan_routes, start_of_lane,
}
import ./staging { Lane, stage }
import ./trades { make_swaps }

// The lanes' items follow each other in the list.
pub fn sort_into_buckets(edit items: [Item], lanes: [Lane]) {
  spec planned = sizes_of(lanes)
  proved require are_sizes(planned) and start_of_lane(planned, lane_count) == items.size
  proved require every at, lane in lanes {
    lane.describes(slice_of(items, start_of_lane(planned, at), start_of_lane(planned, at + 1)))
  }

  claim is_permutation(items, old items)
  claim every at, item in items { belongs_at(item, at, lanes) }

  sizes = lanes.map(lane => lane.sizes)
  routes = plan_routes(sizes)
  bounds = lane_starts(sizes).map(start => Int(start))
  proof lanes_follow_each_other(sizes)
  parallel.parts(edit items, bounds, (at, edit own) => {
    invariant is_permutation(items, old items) and items[bounds[at]..] == (old items)[bounds[at]..]
    invariant every place in 0..bounds[at] {
      belongs_at(items[place], destination(routes.swaps, place), lanes)
    }

    prove lanes[at].sizes == sizes[at]
    prove own == slice_of(old items, start_of_lane(planned, at), start_of_lane(planned, at + 1))
    prove lanes[at].describes(own)
    stage(edit own, lanes[at], routes.runs, at, bounds[at])
    prove every place, item in own {
      belongs_at(item, destination(routes.swaps, bounds[at] + place), lanes)
    }
  })

  make_swaps(edit items, routes.swaps)
}

// Whether a place in the sorted list is one of those of the item's bucket.
pub spec fn belongs_at(item: Item, place: Int, lanes: [Lane]) -> Bool {
  opaque

  any lane in lanes {
    lane.takes(item) and is_in_bucket(sizes_of(lanes), place, lane.bucket_of(item))
  }
}

pub spec fn sizes_of(lanes: [Lane]) -> [List<Size>] { lanes.map(lane => lane.sizes) }
