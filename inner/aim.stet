// Chooses a pivot from a sample, as Floyd and Rivest's selection does, but by weight and not by
// count.
//
// A median only halves a region. A pivot just past the boundaries drops everything beyond them at
// once. A bad guess costs time, and never changes the answer.

import random
import ./insertion { sort_few }
import ./item { Ranked, is_summable, slice_is_summable, total_of }

// Returns the position of a pivot. `after_first` and `after_last` are how much of the region's
// weight lies beyond its first and last thresholds.
pub fn aim<T: Ranked>(
  edit items: [T],
  after_first: i128,
  after_last: i128,
  before: fn(T, T) -> Bool,
) -> Size {
  require items.size >= 3
  proved require is_summable(items)

  claim is_permutation(items, old items)
  claim result < items.size

  // Sorting the sample takes quadratic time, so the square root keeps this linear.
  count = max(items.size.isqrt() / 2, 3)
  stride = items.size / count

  // Evenly spaced items could all be of one kind, in a list that repeats.
  var rng = random.new(items.size)
  for at in 0..count { items.swap(at, at * stride + rng.below(stride)) }
  sort_few(edit items[..count], before)
  proof slice_is_summable(old items, items, 0, count)

  // This is at least two standard errors of a position in the sample.
  margin = count.isqrt() + 1
  first = estimate_boundary(items[..count], stride, after_first)
  last = estimate_boundary(items[..count], stride, after_last)
  max(first - margin, min(count / 2, last + margin))
}

// Returns the position in a ranked sample that has about `after` of weight beyond it, if each of
// its items stands for `stride` others. It adds from the cheap end, since a sample usually misses
// the few giants that decide the total at the other.
fn estimate_boundary<T: Ranked>(sample: [T], stride: Size, after: i128) -> Size {
  proved require is_summable(sample) and stride > 0

  claim result <= sample.size

  sampled_after = after.floor_div(stride)
  var beyond: i128 = 0
  for at, item in reverse sample {
    invariant beyond == total_of(sample[at..])

    proof slice_is_summable(sample, sample, at, sample.size)
    beyond += item.weight()
    if beyond > sampled_after { return at + 1 }
  }

  0
}
