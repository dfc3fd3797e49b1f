// The proof's picture of a lane while it's being staged. A bucket's gaps always have as many places
// as it has items left, so an item always finds one.

part of staging

// `layout` has the bucket that each place is for. `pending` has the bucket of the item in each
// place, or -1 once that place has been filled for good.
spec data Work { lane: Lane, layout: List<Int>, pending: List<Int> }

spec fn Work.new(items: [Item], lane: Lane, runs: [Run], start: Int) -> Work {
  layout = range_list(0, items.size).map(at => bucket_at(runs, start + at))
  Work { lane, layout, pending: items.map(item => lane.bucket_of(item)) }
}

spec fn bucket_at(runs: [Run], place: Int) -> Int {
  runs.first_where(run => run.covers(place))?.bucket else -1
}

spec fn Work.after_move(self, from: Int, to: Int) -> Work {
  if not (0 <= from < @pending.size and 0 <= to < @pending.size) { return self }
  Work { ..self, pending: @pending.with_item_at(from, @pending[to]).with_item_at(to, -1) }
}

spec fn Work.unplaced(self) -> Int {
  claim result >= 0

  @pending.count(bucket => bucket >= 0)
}

spec fn Work.follows(self, earlier: Work, placed: Int) -> Bool {
  @lane == earlier.lane and @layout == earlier.layout and @unplaced() == earlier.unplaced() - placed
}

spec fn Work.describes(self, items: [Item]) -> Bool {
  @layout.size == items.size and @pending.size == items.size and every at, item in items {
    @lane.takes(item)
      and @lane.bucket_of(item) == if @pending[at] < 0 { @layout[at] } else { @pending[at] }
  }
}

spec fn Gap.size(self) -> Int { @end - @at }

spec fn Gap.is_apart(self, other: Gap) -> Bool {
  @size() == 0 or @end <= other.at or other.end <= @at
}

spec fn room_in(gaps: [Gap]) -> Int { gaps.sum(gap => gap.size()) }

spec fn Work.is_open_from(self, start: Int, end: Int, bucket: Int) -> Bool {
  0 <= start <= end <= @pending.size
    and @layout.size == @pending.size
    and every at in start..end { @pending[at] >= 0 and @layout[at] == bucket }
}

spec fn Work.is_open(self, gap: Gap, bucket: Int) -> Bool {
  gap.size() == 0 or @is_open_from(gap.at, gap.end, bucket)
}

spec fn Work.are_open(self, gaps: [Gap], bucket: Int) -> Bool {
  (every gap in gaps { gap.size() > 0 and @is_open(gap, bucket) }) and every late in 0..gaps.size {
    every early in 0..late { gaps[early].is_apart(gaps[late]) }
  }
}

spec fn Work.is_room_for(self, current: Gap, later: [Gap], bucket: Int) -> Bool {
  @is_open(current, bucket)
    and @are_open(later, bucket)
    and (every gap in later { current.is_apart(gap) })
    and current.size() + room_in(later) == @pending.count_of(bucket)
}

spec fn Work.has_room(self, current: [Gap], later: [List<Gap>]) -> Bool {
  current.size == @lane.sizes.size
    and later.size == current.size
    and every bucket, gap in current { @is_room_for(gap, later[bucket], bucket) }
}

spec fn Places.is_ready(self, bucket: Int) -> Bool {
  0 <= bucket < min(@current.size, @later.size)
    and (@current[bucket].size() > 0 or @later[bucket].is_empty())
}

spec fn Places.are_open(self, work: Work) -> Bool {
  work.has_room(@current, @later) and every bucket in 0..@current.size { @is_ready(bucket) }
}

// Whether `homes` are the buckets of the items from `start` on, which are all in one current gap.
spec fn Work.is_window(self, start: Int, homes: [u32], gaps: [Gap]) -> Bool {
  if homes.is_empty() { return true }

  own = @layout.get(start) else return false
  gap = gaps.get(own) else return false
  gap.at <= start
    and start + homes.size <= min(gap.end, @pending.size)
    and every at, home in homes { @pending[start + at] == home }
}

proof fn work_begins(items: [Item], lane: Lane, runs: [Run], start: Int) {
  require lane.describes(items), are_apart(runs)

  spec work = Work.new(items, lane, runs, start)
  claim work.describes(items) and work.unplaced() == items.size
  claim every bucket, size in lane.sizes { work.pending.count_of(bucket) == size }
  claim every run in runs {
    if start <= run.at and run.at + run.size <= start + items.size {
      work.is_open_from(run.at - start, run.at - start + run.size, run.bucket)
    }
  }

  claim every at, bucket in work.layout {
    bucket < 0 or any run in runs { run.covers(start + at) and run.bucket == bucket }
  }
}

proof fn some_gap_is_open(items: [Item], places: Places, work: Work) {
  require work.describes(items), places.are_open(work), work.unplaced() > 0

  claim any gap in places.current { gap.size() > 0 }

  if work.pending.find_where(bucket => bucket >= 0) is some(at) {
    bucket = work.pending[at]
    prove work.lane.takes(items[at]) and work.pending.count_of(bucket) > 0
  }
}

proof fn home_has_room(
  items: [Item],
  gaps: [Gap],
  later: [List<Gap>],
  work: Work,
  from: Int,
  homes: [u32],
) {
  require work.describes(items),
    work.has_room(gaps, later),
    homes.size > 0,
    work.is_window(from, homes, gaps)
  require every bucket, gap in gaps { gap.size() > 0 or later[bucket].is_empty() }

  spec home = homes[0]
  claim home < gaps.size and gaps[home].at < gaps[home].end <= items.size
  claim work.pending[from] == home
    and work.pending[gaps[home].at] >= 0
    and work.layout[gaps[home].at] == home
}

proof fn gap_is_used(
  gaps: [Gap],
  before: [Gap],
  later: [List<Gap>],
  work: Work,
  from: Int,
  homes: [u32],
) {
  require work.has_room(before, later), homes.size > 0, work.is_window(from, homes, before)

  spec home = homes[0]

  require home < before.size, before[home].size() > 0, gaps.size == before.size
  require gaps[home].at == before[home].at + 1, gaps[home].end == before[home].end
  require every bucket, gap in gaps { bucket == home or gap == before[bucket] }

  spec next = work.after_move(from, before[home].at)
  claim next.has_room(gaps, later) and next.is_window(from + 1, homes[1..], gaps)
}
