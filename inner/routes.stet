// Plans how several cores can sort one list into buckets, in place.
//
// A core may only edit its own slice of the list, which is its lane, and handing single items to
// another core costs more than sorting them. So each lane first puts its items in runs of one
// bucket, at places that are planned here. Swapping whole runs between lanes then finishes the job.
//
// The plan is made backward. It starts from the sorted list, and swaps runs until each is in the
// lane that its items start in.

part proofs/routes

import ./item { max_items }

// Four cores come close to all that memory can deliver, and each further lane needs its own tables.
//
// This can't be changed by itself. Four lanes are spelled out in `assign_places`, in `is_balanced`,
// `flows_add_up` and `buckets_follow_each_other` (proofs/routes.stet), in `lanes_cover`
// (proofs/census.stet), and in the examples of routes.tests and trades.tests.
pub const lane_count = 4

// A longer swap is cut up, so that cores can share it.
const max_swap_size = 8192

pub type LaneNumber = Int where 0 <= it < lane_count

// Some neighboring places in lane `to`, for items of one bucket that start in lane `from`.
pub data Run { bucket: Size, at: Size, size: Size, from: LaneNumber, to: LaneNumber }

// The `size` items from `front` on change places with those from `back` on.
pub data Swap { front: Size, back: Size, size: Size }

pub fn Swap.is_before(self, next: Swap) -> Bool {
  @front + @size <= next.front and @back + @size <= next.back
}

// `runs` is where the lanes first put their items. The swaps are then made from the last to the
// first.
pub data Routes { runs: List<Run>, swaps: List<Swap> }

// `sizes[lane][bucket]` is how many of a lane's items belong in a bucket.
pub fn plan_routes(sizes: [List<Size>]) -> Routes {
  proved require are_sizes(sizes)

  claim never panics
  claim terminates
  claim result.sorts(sizes)
  claim every run in result.runs { run.size == 0 or run.from == run.to }

  var routes = Routes { runs: assign_places(sizes), swaps: [] }
  for home in 0..lane_count { routes.settle(home, proof_only(sizes)) }

  prove every run in routes.runs { run.size == 0 or run.from == run.to } by {
    run_is_in_flow(routes.runs, run)
  }

  routes
}

// Whether each lane has a size for each bucket, and one list could hold all the items.
pub spec fn are_sizes(sizes: [List<Size>]) -> Bool {
  sizes.size == lane_count
    and (every own in sizes { own.size == sizes[0].size })
    and start_of_lane(sizes, lane_count) <= max_items
}

pub spec fn start_of_lane(sizes: [List<Size>], lane: Int) -> Int {
  sizes[..lane.clamp(0, sizes.size)].sum(own => own.sum())
}

pub spec fn start_of_bucket(sizes: [List<Size>], bucket: Int) -> Int {
  sizes.sum(own => own[..bucket.clamp(0, own.size)].sum())
}

// Whether a place in the sorted list is one of a bucket's.
pub spec fn is_in_bucket(sizes: [List<Size>], place: Int, bucket: Int) -> Bool {
  start_of_bucket(sizes, bucket) <= place < start_of_bucket(sizes, bucket + 1)
}

// Whether the runs have just enough room for each lane's items, and the swaps take each of their
// places to its bucket.
pub spec fn Routes.sorts(self, sizes: [List<Size>]) -> Bool {
  are_sizes(sizes)
    and are_apart(@runs)
    and (every run in @runs { run.is_in_lane(sizes) })
    and (every run in @runs {
      every place in run.at..run.at + run.size {
        is_in_bucket(sizes, destination(@swaps, place), run.bucket)
      }
    })
    and (every lane in 0..lane_count {
      every bucket, size in sizes[lane] { room_for(@runs, lane, bucket) == size }
    })
    and (every lane in 0..lane_count { is_balanced(@runs, lane) })
    and every each in @swaps { each.fits(start_of_lane(sizes, lane_count)) }
}

pub spec fn Swap.fits(self, list_size: Int) -> Bool {
  @front + @size <= @back and @back + @size <= list_size
}

pub spec fn Run.is_in_lane(self, sizes: [List<Size>]) -> Bool {
  sizes.size > 0
    and @bucket < sizes[0].size
    and start_of_lane(sizes, @to) <= @at
    and @at + @size <= start_of_lane(sizes, @to + 1)
}

pub spec fn are_apart(runs: [Run]) -> Bool {
  every late in 0..runs.size {
    every early in 0..late { not runs[early].overlaps(runs[late]) }
  }
}

pub spec fn Run.covers(self, place: Int) -> Bool { @at <= place < @at + @size }

pub spec fn Run.overlaps(self, other: Run) -> Bool {
  max(@at, other.at) < min(@at + @size, other.at + other.size)
}

pub spec fn room_for(runs: [Run], lane: Int, bucket: Int) -> Int {
  runs.sum(run => if run.from == lane and run.bucket == bucket { run.size } else { 0 })
}

// Returns where the swaps take the item at a place.
pub spec fn destination(swaps: [Swap], place: Int) -> Int {
  latest = swaps.last() else return place
  destination(swaps[..swaps.size - 1], latest.partner_of(place))
}

pub spec fn Swap.partner_of(self, place: Int) -> Int {
  if @front <= place < @front + @size { return place - @front + @back }
  if @back <= place < @back + @size { place - @back + @front } else { place }
}

// Gives each item its final place, and leaves as many as possible in their own lanes.
fn assign_places(sizes: [List<Size>]) -> List<Run> {
  proved require are_sizes(sizes)

  claim Routes { runs: result, swaps: [] }.sorts(sizes)

  proof lanes_follow_each_other(sizes)
  starts = lane_starts(sizes)
  var runs = List<Run>(), start = 0
  for bucket in 0..sizes[0].size {
    invariant start == start_of_bucket(sizes, bucket)
    invariant are_apart(runs) and every run in runs {
      run.is_final(sizes) and run.bucket < bucket and run.at + run.size <= start
    }

    invariant every lane in 0..lane_count {
      every done in 0..bucket { room_for(runs, lane, done) == sizes[lane][done] }
    }

    invariant every lane in 0..lane_count {
      gets(runs, lane) == start.clamp(starts[lane], starts[lane + 1]) - starts[lane]
    }

    invariant every lane in 0..lane_count { gives(runs, lane) == sizes[lane][..bucket].sum() }

    proof buckets_follow_each_other(sizes, bucket)

    // This has to have an entry for each of the `lane_count` lanes.
    counts = [sizes[0][bucket], sizes[1][bucket], sizes[2][bucket], sizes[3][bucket]]
    own = place_bucket(bucket, start, counts, starts)
    proof one_more_bucket(runs, own, bucket)
    runs.append(own)
    start += counts.sum()
  }

  proof buckets_cover_lanes(sizes)
  prove every lane in 0..lane_count { is_balanced(runs, lane) } by { flows_add_up(runs, lane) }
  runs
}

// Returns where each lane starts, and where the last one ends.
pub fn lane_starts(sizes: [List<Size>]) -> [Size; lane_count + 1] {
  proved require are_sizes(sizes)

  claim every lane, start in result { start == start_of_lane(sizes, lane) }

  proof lanes_follow_each_other(sizes)
  var starts = [Size(0); lane_count + 1]
  for lane in 0..lane_count { starts[lane + 1] = starts[lane] + sizes[lane].sum() }
  starts
}

// Shares out one bucket's places, from `start` on, among the lanes that have `counts` of its items.
fn place_bucket(
  bucket: Size,
  start: Size,
  counts: [Size; lane_count],
  starts: [Size; lane_count + 1],
) -> List<Run> {
  spec end = start + counts.sum()
  proved require starts[0] == 0 and end <= starts[lane_count] <= max_items
  proved require every lane in 0..lane_count { starts[lane] <= starts[lane + 1] }

  claim are_apart(result)
  claim every run in result {
    run.bucket == bucket
      and max(start, starts[run.to]) <= run.at
      and run.at + run.size <= min(end, starts[run.to + 1])
  }

  claim every lane in 0..lane_count {
    gives(result, lane) == counts[lane]
      and gets(result, lane)
        == end.clamp(starts[lane], starts[lane + 1]) - start.clamp(starts[lane], starts[lane + 1])
  }

  var unplaced = counts, next = [0; lane_count], ends = [0; lane_count], runs = List<Run>()
  for lane in 0..lane_count {
    next[lane] = start.clamp(starts[lane], starts[lane + 1])
    ends[lane] = (start + counts.sum()).clamp(starts[lane], starts[lane + 1])
  }

  spec firsts = next
  prove unplaced.sum() == ends.sum() - next.sum()

  // Each lane serves itself first.
  for step in 0..lane_count * lane_count {
    invariant unplaced.sum() == ends.sum() - next.sum()
    invariant every lane in 0..lane_count {
      firsts[lane] <= next[lane] <= ends[lane]
        and gets(runs, lane) == next[lane] - firsts[lane]
        and gives(runs, lane) + unplaced[lane] == counts[lane]
    }

    invariant every from in 0..lane_count {
      every to in 0..lane_count {
        if (from - to + lane_count) % lane_count * lane_count + to < step {
          unplaced[from] == 0 or next[to] == ends[to]
        }
      }
    }

    invariant are_apart(runs) and every run in runs {
      run.bucket == bucket
        and run.size > 0
        and firsts[run.to] <= run.at
        and run.at + run.size <= next[run.to]
    }

    to = step % lane_count
    from = (to + step / lane_count) % lane_count
    size = min(unplaced[from], ends[to] - next[to])
    if size == 0 { continue }

    runs.push(Run { bucket, at: next[to], size, from, to })
    unplaced[from] -= size
    next[to] += size
  }

  prove every from in 0..lane_count {
    every to in 0..lane_count { unplaced[from] == 0 or next[to] == ends[to] }
  }

  prove every lane in 0..lane_count { unplaced[lane] == 0 and next[lane] == ends[lane] }
  runs
}

// Brings all of a lane's items home, once those of the lanes before it are.
fn Routes.settle(edit self, home: LaneNumber, sizes: ProofOnly<List<List<Size>>>) {
  proved require @sorts(sizes) and every done in 0..home { is_settled(@runs, done) }

  claim @sorts(sizes) and every done in 0..home + 1 { is_settled(@runs, done) }

  // A swap that brings both of its runs home saves another, so those come first.
  for away in home + 1..lane_count { @exchange(home, away, away, sizes) }

  for away in home + 1..lane_count {
    // A lane gives as many items as it gets, so once no pair is left to swap, it does neither.
    invariant every done in home + 1..away {
      every other in home + 1..lane_count {
        flow(@runs, home, done) == 0 or flow(@runs, other, home) == 0
      }
    }

    for guest in home + 1..lane_count {
      invariant @sorts(sizes) and every done in 0..home { is_settled(@runs, done) }
      invariant every done in home + 1..away {
        every other in home + 1..lane_count {
          flow(@runs, home, done) == 0 or flow(@runs, other, home) == 0
        }
      }

      invariant every other in home + 1..guest {
        flow(@runs, home, away) == 0 or flow(@runs, other, home) == 0
      }

      @exchange(home, away, guest, sizes)
    }
  }

  prove is_balanced(@runs, home)
}

// Swaps the items of `home` that are in `away` with those of `guest` that are in `home`, until
// either runs out.
fn Routes.exchange(
  edit self,
  home: LaneNumber,
  away: LaneNumber,
  guest: LaneNumber,
  sizes: ProofOnly<List<List<Size>>>,
) {
  proved require @sorts(sizes) and home < away and home < guest

  claim @sorts(sizes)
  claim flow(@runs, home, away) == 0 or flow(@runs, guest, home) == 0
  claim only_feeds(old @runs, @runs, home, guest, away)

  var leaving: Size = 0, arriving: Size = 0
  loop {
    invariant @sorts(sizes) and only_feeds(old @runs, @runs, home, guest, away)
    invariant leaving <= @runs.size and every at in 0..leaving { not @runs[at].goes(home, away) }
    invariant arriving <= @runs.size and every at in 0..arriving { not @runs[at].goes(guest, home) }
    decreases flow(@runs, home, away)

    leaving += @runs[leaving..].find_where(run => run.goes(home, away)) else return

    arriving += @runs[arriving..].find_where(run => run.goes(guest, home)) else return

    @swap_starts(arriving, leaving, sizes)
  }
}

fn Run.goes(self, from: Int, to: Int) -> Bool { @size > 0 and @from == from and @to == to }

// Plans a swap between the starts of two runs. What it takes from each becomes a new run.
fn Routes.swap_starts(
  edit self,
  front_at: Size,
  back_at: Size,
  sizes: ProofOnly<List<List<Size>>>,
) {
  require front_at < @runs.size, back_at < @runs.size
  spec early = old @runs[front_at]
  spec late = old @runs[back_at]
  proved require @sorts(sizes) and early.size > 0 and late.size > 0
  proved require early.to == late.from and early.to < late.to and early.to < early.from

  claim @sorts(sizes) and only_feeds(old @runs, @runs, early.to, early.from, late.to)
  claim flow(@runs, late.from, late.to) < flow(old @runs, late.from, late.to)
  claim @runs.size >= old @runs.size
    and every at, run in old @runs { at == front_at or at == back_at or @runs[at] == run }

  (front, back) = (@runs[front_at], @runs[back_at])
  proof lanes_follow_each_other(sizes)
  size = min(min(front.size, back.size), max_swap_size)
  @runs[front_at] = Run { ..front, at: front.at + size, size: front.size - size }
  @runs[back_at] = Run { ..back, at: back.at + size, size: back.size - size }
  @runs.push(Run { ..back, at: front.at, size, to: front.to })
  @runs.push(Run { ..front, at: back.at, size, to: back.to })
  @swaps.push(Swap { front: front.at, back: back.at, size })

  proof {
    prove front.is_in_lane(sizes) and back.is_in_lane(sizes) and front.at + front.size <= back.at
    prove every at, run in old @runs {
      at == front_at or at == back_at or not run.overlaps(front) and not run.overlaps(back)
    }

    prove are_apart(@runs)
    prove @swaps[..@swaps.size - 1] == old @swaps
    prove every at, run in @runs {
      every place in run.at..run.at + run.size {
        is_in_bucket(sizes, destination(@swaps, place), run.bucket)
      }
    }

    prove every lane in 0..lane_count {
      every bucket in 0..sizes[lane].size {
        room_for(@runs, lane, bucket) == room_for(old @runs, lane, bucket)
      }
    }

    prove every from in 0..lane_count {
      every to in 0..lane_count {
        flow(@runs, from, to)
          == flow(old @runs, from, to)
            - (if from == front.from and to == front.to { size } else { 0 })
            - (if from == back.from and to == back.to { size } else { 0 })
            + (if from == back.from and to == front.to { size } else { 0 })
            + (if from == front.from and to == back.to { size } else { 0 })
      }
    }

    prove every lane in 0..lane_count { is_balanced(@runs, lane) }
  }
}
