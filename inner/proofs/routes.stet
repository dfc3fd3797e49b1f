// The sums that show that the plan finds a place for every item, and brings every item home.

part of routes

// How many of the places in lane `to` are for items that start in lane `from`.
spec fn flow(runs: [Run], from: Int, to: Int) -> Int {
  claim result >= 0

  runs.sum(run => if run.from == from and run.to == to { run.size } else { 0 })
}

spec fn gives(runs: [Run], lane: Int) -> Int {
  runs.sum(run => if run.from == lane { run.size } else { 0 })
}

spec fn gets(runs: [Run], lane: Int) -> Int {
  runs.sum(run => if run.to == lane { run.size } else { 0 })
}

// Whether a lane gives as many items as it gets. Each side needs `lane_count` terms.
spec fn is_balanced(runs: [Run], lane: Int) -> Bool {
  flow(runs, lane, 0) + flow(runs, lane, 1) + flow(runs, lane, 2) + flow(runs, lane, 3)
    == flow(runs, 0, lane) + flow(runs, 1, lane) + flow(runs, 2, lane) + flow(runs, 3, lane)
}

spec fn is_settled(runs: [Run], lane: Int) -> Bool {
  every other in 0..lane_count {
    other == lane or flow(runs, lane, other) == 0 and flow(runs, other, lane) == 0
  }
}

// Whether no flow has grown, but that of `home` to itself and that of `guest` to `away`.
spec fn only_feeds(before: [Run], after: [Run], home: Int, guest: Int, away: Int) -> Bool {
  every from in 0..lane_count {
    every to in 0..lane_count {
      (from, to) == (home, home)
        or (from, to) == (guest, away)
        or flow(after, from, to) <= flow(before, from, to)
    }
  }
}

spec fn Run.is_final(self, sizes: [List<Size>]) -> Bool {
  @is_in_lane(sizes)
    and start_of_bucket(sizes, @bucket) <= @at
    and @at + @size <= start_of_bucket(sizes, @bucket + 1)
}

proof fn run_is_in_flow(runs: [Run], run: Run) {
  require runs.has(run)

  claim run.size <= flow(runs, run.from, run.to)
}

proof fn flows_add_up(runs: [Run], lane: Int) {
  claim gives(runs, lane)
    == flow(runs, lane, 0) + flow(runs, lane, 1) + flow(runs, lane, 2) + flow(runs, lane, 3)
  claim gets(runs, lane)
    == flow(runs, 0, lane) + flow(runs, 1, lane) + flow(runs, 2, lane) + flow(runs, 3, lane)
}

proof fn one_more_bucket(runs: [Run], own: [Run], bucket: Int) {
  require every run in runs { run.bucket < bucket }, every run in own { run.bucket == bucket }

  claim every lane in 0..lane_count { room_for(runs + own, lane, bucket) == gives(own, lane) }
  claim every lane in 0..lane_count {
    every done in 0..bucket {
      room_for(runs + own, lane, done) == room_for(runs, lane, done)
    }
  }
}

pub proof fn lanes_follow_each_other(sizes: [List<Size>]) {
  require sizes.size == lane_count

  claim start_of_lane(sizes, 0) == 0
  claim every lane in 0..lane_count {
    sizes[lane].sum() >= 0
      and start_of_lane(sizes, lane + 1) == start_of_lane(sizes, lane) + sizes[lane].sum()
  }

  claim every late in 0..lane_count + 1 {
    every early in 0..late { start_of_lane(sizes, early) <= start_of_lane(sizes, late) }
  }
}

pub proof fn buckets_follow_each_other(sizes: [List<Size>], bucket: Int) {
  require are_sizes(sizes), 0 <= bucket < sizes[0].size

  claim start_of_bucket(sizes, bucket + 1)
    == start_of_bucket(sizes, bucket)
      + sizes[0][bucket]
      + sizes[1][bucket]
      + sizes[2][bucket]
      + sizes[3][bucket]
  claim 0 <= start_of_bucket(sizes, bucket)
    and start_of_bucket(sizes, bucket + 1) <= start_of_lane(sizes, lane_count)

  prove sizes == [sizes[0], sizes[1], sizes[2], sizes[3]]
  prove every own in sizes {
    own[..bucket + 1].sum() == own[..bucket].sum() + own[bucket]
      and 0 <= own[..bucket].sum()
      and own[..bucket + 1].sum() <= own.sum()
  }
}

pub proof fn buckets_cover_lanes(sizes: [List<Size>]) {
  require are_sizes(sizes)

  claim start_of_bucket(sizes, 0) == 0
  claim start_of_bucket(sizes, sizes[0].size) == start_of_lane(sizes, lane_count)
}
