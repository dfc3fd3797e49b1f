// Plans how several cores can sort one list into buckets, in place.
//
// A core may only edit its own part of the list, which is its lane, and handing single items to
// another core costs more than sorting them. So each lane first puts its items in runs of one
// bucket, at places that are planned here. Swapping whole runs between lanes then finishes the job.

// Four cores come close to all that memory can deliver, and each further lane needs its own tables.
pub const lane_count = 4

// A longer swap is cut up, so that cores can share it.
const max_swap_size = 8192

// Some neighboring places in the list, for items of one bucket.
pub data Run { bucket: Size, at: Size, size: Size }

// The `size` items from `front` on change places with those from `back` on.
pub data Swap { front: Size, back: Size, size: Size }

// `stages[lane]` is where the lane first puts its items, and covers it exactly. The trades then
// follow in order. A trade is between two lanes, and its swaps are in rising order in both.
pub data Routes { stages: List<List<Run>>, trades: List<List<Swap>> }

// `flows[from][to]` is the final places in lane `to` of the items that start in lane `from`.
type Flows = List<List<Deque<Run>>>

// `sizes[lane][bucket]` is how many of a lane's items belong in a bucket.
pub fn plan_routes(sizes: [List<Size>]) -> Routes {
  var flows = assign_places(sizes)
  var routes = Routes { stages: List.filled(lane_count, List<Run>()), trades: [] }
  for lane in 0..lane_count {
    for run in flows[lane][lane] { routes.stages[lane].push(run) }
    flows[lane][lane] = Deque()
  }

  // allow(may-not-terminate): each rotation uses up one of the flows.
  while find_cycle(flows) is some(cycle) { routes.add_rotation(edit flows, cycle) }
  routes
}

// Gives each item its final place, and leaves as many as possible in their own lanes.
fn assign_places(sizes: [List<Size>]) -> Flows {
  var lane_starts: List<Int> = [0]
  for lane, own in sizes { lane_starts.push(lane_starts[lane] + own.sum()) }

  var flows = List.filled(lane_count, List.filled(lane_count, Deque<Run>())), start = 0
  var unplaced = [0; lane_count], next = [0; lane_count], ends = [0; lane_count]
  for bucket in 0..sizes[0].size {
    end = start + sizes.sum(own => own[bucket])
    for lane in 0..lane_count {
      unplaced[lane] = sizes[lane][bucket]
      next[lane] = max(start, lane_starts[lane])
      ends[lane] = min(end, lane_starts[lane + 1])
    }

    for distance in 0..lane_count {
      for to in 0..lane_count {
        from = (to + distance) % lane_count
        size = min(unplaced[from], ends[to] - next[to])
        if size <= 0 { continue }

        flows[from][to].push_back(Run { bucket, at: next[to], size })
        unplaced[from] -= size
        next[to] += size
      }
    }

    start = end
  }

  flows
}

// Returns lanes that each have items for the next, and the last for the first. A lane gives as many
// items as it gets, so there's such a cycle while any are left. A short one takes the fewest swaps.
fn find_cycle(flows: Flows) -> List<Size>? {
  var path: List<Size> = [try flows.find_where(own => own.any(flow => not flow.is_empty()))]
  for _ in 0..lane_count {
    onward = flows[path[path.size - 1]]
    if path.find_last_where(lane => not onward[lane].is_empty()) is some(first) {
      return path.split_off(first)
    }

    path.push(onward.find_where(flow => not flow.is_empty()) else break)
  }

  panic("a lane gives as many items as it gets")
}

// Moves items around the cycle until one of its flows is used up. Each lane stages the items that
// it gives in the places of those that it gets. The first lane then trades with each other in turn.
fn Routes.add_rotation(edit self, edit flows: Flows, cycle: [Size]) {
  var trades = List.filled(cycle.size - 1, List<Swap>()), runs = List<Run>()

  // allow(may-not-terminate): each pass takes at least one item from each flow.
  loop {
    var size = max_swap_size
    for step, from in cycle {
      size = min(size, flows[from][cycle[(step + 1) % cycle.size]].first()?.size else 0)
    }

    if size == 0 { break }

    runs.clear()
    for step, from in cycle {
      runs.push(take_places(edit flows[from][cycle[(step + 1) % cycle.size]], size))
    }

    home = runs[runs.size - 1].at
    @stages[cycle[0]].push(Run { ..runs[0], at: home })
    for step, edit trade in trades {
      at = runs[step].at
      @stages[cycle[step + 1]].push(Run { ..runs[step + 1], at })
      trade.push(Swap { front: min(home, at), back: max(home, at), size })
    }
  }

  @trades.append(trades)
}

fn take_places(edit flow: Deque<Run>, size: Size) -> Run {
  first = flow[0]
  if size == first.size {
    _ = flow.pop_front()
  } else {
    flow[0] = Run { ..first, at: first.at + size, size: first.size - size }
  }

  Run { ..first, size }
}
