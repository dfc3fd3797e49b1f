// Puts one lane's items in the runs that routes.stet plans for them.

part proofs/staging

import ./grid { Grid, rows_are_apart, window_size }
import ./item { Item, max_items }
import ./routes { Run, are_apart, room_for }

// Each bucket's next places are fetched this many items ahead. The processor can't follow hundreds
// of buckets by itself.
const lookahead = 8

// `sizes[bucket]` is how many of a lane's items belong in a bucket, and `buckets[cell]` is the
// bucket of those in a cell of its grid.
pub data Lane { grid: Grid, sizes: List<Size>, buckets: List<u32> }

pub spec fn Lane.bucket_of(self, item: Item) -> Int {
  opaque

  claim 0 <= result < 1 << 32

  @buckets.get(@grid.place_of(item)) else 0
}

pub spec fn Lane.takes(self, item: Item) -> Bool {
  @buckets.size == @grid.place_count() and @grid.has(item) and @bucket_of(item) < @sizes.size
}

pub spec fn Lane.describes(self, items: [Item]) -> Bool {
  opaque

  (every item in items { @takes(item) })
    and every bucket, size in @sizes { size == items.count(item => @bucket_of(item) == bucket) }
}

// Neighboring places that are still to be filled.
data Gap { at: Size = 0, end: Size = 0 }

// The places that each bucket still has to fill: its gap in `current`, and then those in `later`.
// A bucket's current gap is only empty when it's finished.
type Places { current: List<Gap>, later: List<List<Gap>> }

// Moves each of a lane's items to one of its bucket's runs. The lane starts at `start` in the list.
//
// It works through a window at the front of some bucket's gap. Each swap puts one item in its place
// for good, and brings back another for the next sweep. So the window stays in the cache, no swap
// waits for the one before it, and the rest of the lane is read and written just once.
pub fn stage(edit items: [Item], lane: Lane, runs: [Run], number: Int, start: Size) {
  proved require lane.describes(items) and are_apart(runs)
  proved require every run in runs {
    if run.from == number and run.size > 0 {
      run.bucket < lane.sizes.size and start <= run.at and run.at + run.size <= start + items.size
    }
  }

  proved require every bucket, size in lane.sizes { room_for(runs, number, bucket) == size }

  claim terminates
  claim is_permutation(items, old items)
  claim every at, item in items {
    lane.takes(item) and any run in runs {
      run.covers(start + at) and run.bucket == lane.bucket_of(item)
    }
  }

  var work: ProofOnly<Work> = proof_only(Work.new(items, lane, runs, start))
  proof work_begins(items, lane, runs, start)
  var places = Places.new(runs, number, start, lane.sizes.size, work)
  var cells = [u32(0); window_size], unplaced = items.size, is_last_round = false
  spec layout = work.layout
  while unplaced > 0 {
    invariant is_permutation(items, old items) and work.lane == lane and work.layout == layout

    // Every filled place has an item of its bucket, and the gaps have just enough room for the
    // rest.
    invariant work.describes(items) and places.are_open(work) and unplaced == work.unplaced()
    decreases unplaced

    before = unplaced
    spec gaps_before = places.current
    proof some_gap_is_open(items, places, work)
    for bucket in 0..lane.sizes.size {
      invariant is_permutation(items, old items) and work.lane == lane and work.layout == layout
      invariant work.describes(items) and places.are_open(work) and unplaced == work.unplaced()
      invariant unplaced < before
        or unplaced == before
          and places.current == gaps_before
          and every done in 0..bucket { gaps_before[done].size() == 0 }

      // A short window is slow, so move on after one. Other buckets' sweeps will fill the gap.
      loop {
        invariant is_permutation(items, old items) and work.lane == lane and work.layout == layout
        invariant work.describes(items) and places.are_open(work) and unplaced == work.unplaced()
        invariant unplaced < before
          or unplaced == before
            and places.current == gaps_before
            and every done in 0..bucket { gaps_before[done].size() == 0 }
        decreases unplaced

        gap = places.current[bucket]
        prove work.is_open(gap, bucket)
        size = min(gap.end - gap.at, window_size)
        if size == 0 { break }

        find_homes(items[gap.at..gap.at + size], lane, edit cells)
        sweep(edit items, gap.at, cells[..size], edit places, edit work)
        unplaced -= size
        if size < window_size and not is_last_round { break }
      }
    }

    // A round passes over every bucket, so it has to place that many items to be worth repeating.
    // The last one finishes each bucket before it moves on. That keeps the work linear.
    is_last_round = before - unplaced < lane.sizes.size
  }

  prove every each in work.pending { each < 0 }
}

fn Places.new(
  runs: [Run],
  number: Int,
  start: Size,
  bucket_count: Size,
  work: ProofOnly<Work>,
) -> Places {
  proved require are_apart(runs)
    and bucket_count == work.lane.sizes.size
    and work.pending.size <= max_items
  proved require every run in runs {
    if run.from == number and run.size > 0 {
      run.bucket < bucket_count
        and work.is_open_from(run.at - start, run.at - start + run.size, run.bucket)
    }
  }

  proved require every bucket in 0..bucket_count {
    room_for(runs, number, bucket) == work.pending.count_of(bucket)
  }

  claim result.are_open(work)

  var later = List.filled(bucket_count, List<Gap>())
  for done, run in reverse runs {
    invariant every bucket, gaps in later {
      work.are_open(gaps, bucket) and room_in(gaps) == room_for(runs[done..], number, bucket)
    }

    invariant every gaps in later {
      every gap in gaps {
        any at in done..runs.size {
          runs[at].at == start + gap.at and runs[at].size == gap.size()
        }
      }
    }

    prove runs[done..] == [run] + runs[done + 1..]

    if run.from != number or run.size == 0 { continue }
    at = run.at - start
    later[run.bucket].push(Gap { at, end: at + run.size })
  }

  var places = Places { current: List.filled(bucket_count, Gap {}), later }
  for bucket in 0..bucket_count {
    invariant every each in 0..bucket_count {
      if each < bucket { places.is_ready(each) } else { places.current[each].size() == 0 }
    }

    places.open_next(bucket, work)
  }

  places
}

// Replaces a bucket's current gap, which is full.
inline fn Places.open_next(edit self, bucket: Size, work: ProofOnly<Work>) {
  proved require work.has_room(@current, @later)
    and bucket < @current.size
    and @current[bucket].size() == 0

  claim work.has_room(@current, @later) and @is_ready(bucket)
  claim @current.size == old @current.size and every other in 0..@current.size {
    other == bucket
      or @current[other] == (old @current)[other] and @later[other] == (old @later)[other]
  }

  @current[bucket] = @later[bucket].pop() else Gap {}
}

// Works out the bucket of each item of a window. A sweep is quicker if it doesn't have to wait for
// these.
inline fn find_homes(window: [Item], lane: Lane, edit homes: [u32; window_size]) {
  require window.size <= window_size
  proved require every item in window { lane.takes(item) }

  claim every at, item in window { homes[at] == lane.bucket_of(item) }

  if not lane.grid.locate(window, edit homes) { never }

  look_up(edit homes[..window.size], lane.buckets)
}

fn look_up(edit cells: [u32], buckets: [u32]) {
  proved require every cell in cells { cell < buckets.size }

  claim every at, cell in old cells { cells[at] == buckets[cell] }

  for edit cell in cells { cell = buckets[cell] }
}

// Places the items of the window at `start`, whose buckets are `homes`. If one belongs in the
// window's own gap, it stays or moves toward the start, so the later items' homes stay right.
fn sweep(
  edit items: [Item],
  start: Size,
  homes: [u32],
  edit places: Places,
  edit work: ProofOnly<Work>,
) {
  proved require start + homes.size <= items.size
  proved require work.describes(items)
    and places.are_open(work)
    and work.is_window(start, homes, places.current)

  claim is_permutation(items, old items)
  claim work.follows(old work, homes.size) and work.describes(items) and places.are_open(work)

  var done = 0
  while fill_gaps(
    edit items,
    start + done,
    homes[done..],
    edit places.current,
    proof_only(places.later),
    edit work,
  ) is some(last) {
    decreases homes.size - done

    places.open_next(homes[done + last], work)
    done += last + 1
  }
}

// The inner loop. It stops at an item that takes a gap's last place, and returns its offset.
// `simd` keeps it from being inlined, which would leave it short of registers.
simd fn fill_gaps(
  edit items: [Item],
  start: Size,
  homes: [u32],
  edit gaps: [Gap],
  later: ProofOnly<List<List<Gap>>>,
  edit work: ProofOnly<Work>,
) -> Size? {
  require start + homes.size <= items.size
  proved require work.describes(items)
    and work.has_room(gaps, later)
    and work.is_window(start, homes, gaps)
  proved require every bucket, gap in gaps { gap.size() > 0 or later[bucket].is_empty() }

  claim is_permutation(items, old items)
  claim work.describes(items) and work.has_room(gaps, later)
  claim match result {
    some(last) => last < homes.size
      and work.follows(old work, last + 1)
      and work.is_window(start + last + 1, homes[last + 1..], gaps)
      and homes[last] < gaps.size
      and gaps[homes[last]].size() == 0
      and every bucket, gap in gaps {
        bucket == homes[last] or gap.size() > 0 or later[bucket].is_empty()
      }
    none => work.follows(old work, homes.size)
      and every bucket, gap in gaps { gap.size() > 0 or later[bucket].is_empty() }
  }

  for offset, home in homes {
    invariant is_permutation(items, old items) and work.follows(old work, offset)

    proof home_has_room(items, gaps, later, work, start + offset, homes[offset..])
    spec (items_was, gaps_was, work_was) = (items, gaps, work)
    edit gap = gaps[home]
    at = gap.at
    items.swap(start + offset, at)
    items.prefetch(at + lookahead)
    gap.at = at + 1
    is_full = at + 1 == gap.end
    work = proof_only(work.after_move(start + offset, at))
    proof {
      gap_is_used(gaps, gaps_was, later, work_was, start + offset, homes[offset..])
    }

    if is_full { return offset }
  }

  none
}
