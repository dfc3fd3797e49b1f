// Sorts a list into buckets of known sizes, in place and on several cores, by the plan that
// routes.stet makes. An item's bucket is looked up from its cell, which a caller works out.

import parallel
import ./grid { window_size }
import ./item { Item }
import ./routes { Run, lane_count, plan_routes }
import ./trades { make_swaps }

// Each bucket's next places are fetched this many items ahead. The processor can't follow hundreds
// of buckets by itself.
const lookahead = 8

// `sizes[bucket]` is how many of a lane's items belong in a bucket, and `buckets[cell]` is the
// bucket of those in a cell. The lanes' items follow each other in the list.
pub data Lane { sizes: List<Size>, buckets: List<u32> }

// `find_cells(lane, window, cells)` gives the cell of each item in a window of that lane.
pub fn sort_into_buckets(
  edit items: [Item],
  lanes: [Lane],
  find_cells: pure fn(Int, [Item], edit [u32; window_size]),
) {
  require lanes.size == lane_count, lanes.all(lane => lane.sizes.size == lanes[0].sizes.size)

  claim is_permutation(items, old items)

  var bounds: List<Int> = [0]
  for at, lane in lanes { bounds.push(bounds[at] + lane.sizes.sum()) }

  routes = plan_routes(lanes.map(lane => lane.sizes))
  parallel.parts(edit items, bounds, (at, edit own) => {
    lane = lanes[at]
    var places = Places.new(
      routes.runs.filter(run => run.to == at and run.size > 0),
      bounds[at],
      lane.sizes.size,
    )
    stage(edit own, edit places, lane.buckets, (window, edit cells) => {
      find_cells(at, window, edit cells)
    })
  })

  make_swaps(edit items, routes.swaps)
}

// Neighboring places that are still to be filled.
data Gap { at: Size = 0, end: Size = 0 }

// The places that each bucket still has to fill: its gap in `current`, and then those in `later`.
// A bucket's current gap is only empty when it's finished.
type Places { current: List<Gap>, later: List<List<Gap>> }

fn Places.new(runs: [Run], lane_start: Int, bucket_count: Size) -> Places {
  var later = List.filled(bucket_count, List<Gap>())
  for run in reverse runs {
    at = run.at - lane_start
    later[run.bucket].push(Gap { at, end: at + run.size })
  }

  Places { current: List.filled_by(bucket_count, bucket => later[bucket].pop() else Gap {}), later }
}

// Moves each of a lane's items to one of its bucket's places.
//
// It works through a window at the front of some bucket's gap. Each swap puts one item in its place
// for good, and brings back another for the next sweep. So the window stays in the cache, no swap
// waits for the one before it, and the rest of the lane is read and written just once.
fn stage(
  edit items: [Item],
  edit places: Places,
  buckets: [u32],
  find_cells: fn([Item], edit [u32; window_size]),
) {
  claim is_permutation(items, old items)

  var cells = [u32(0); window_size], unplaced = items.size

  // allow(may-not-terminate): the gaps have a place for each item, so each pass places some.
  while unplaced > 0 {
    for bucket in 0..places.current.size {
      // A short window is slow, so move on after one. Other buckets' sweeps will fill the gap.
      // allow(may-not-terminate): each full window is that many fewer items to place.
      loop {
        gap = places.current[bucket]
        size = min(gap.end - gap.at, window_size)
        if size == 0 { break }

        find_cells(items[gap.at..gap.at + size], edit cells)
        look_up(edit cells[..size], buckets)
        sweep(edit items, gap.at, cells[..size], edit places)
        unplaced -= size
        if size < window_size { break }
      }
    }
  }
}

// Replaces each cell with its bucket. A sweep is quicker if it doesn't have to wait for these.
fn look_up(edit cells: [u32], buckets: [u32]) {
  for edit cell in cells { cell = buckets[cell] }
}

// Places the items of the window at `start`, whose buckets are `homes`. If one belongs in the
// window's own gap, it stays or moves toward the start, so the later items' homes stay right.
fn sweep(edit items: [Item], start: Size, homes: [u32], edit places: Places) {
  claim is_permutation(items, old items)

  var done = 0
  while fill_gaps(edit items, start + done, homes[done..], edit places.current) is some(last) {
    bucket = homes[done + last]
    places.current[bucket] = places.later[bucket].pop() else Gap {}
    done += last + 1
  }
}

// The inner loop. It stops at an item that takes a gap's last place, and returns its offset.
// `simd` keeps it from being inlined, which would leave it short of registers.
simd fn fill_gaps(edit items: [Item], start: Size, homes: [u32], edit gaps: [Gap]) -> Size? {
  require start + homes.size <= items.size

  claim is_permutation(items, old items)

  for offset, home in homes {
    edit gap = gaps[home]
    at = gap.at
    items.swap(start + offset, at)
    items.prefetch(at + lookahead)
    gap.at = at + 1
    if at + 1 == gap.end { return offset }
  }

  none
}
