import ./item { Ranked }

// A region of up to this many items is sorted, since that's quicker than splitting it.
pub const max_few = 16

// An insertion sort, which takes quadratic time, and is the fastest way for a handful of items.
pub fn sort_few<T: Ranked>(edit items: [T], before: fn(T, T) -> Bool) {
  claim is_permutation(items, old items)
  claim every j in 0..items.size {
    every i in 0..j { not before(items[j], items[i]) }
  }

  for next in 1..items.size {
    var at = next
    while at > 0 and before(items[at], items[at - 1]) {
      invariant every j in 0..next + 1 {
        every i in 0..j { j == at or not before(items[j], items[i]) }
      }

      items.swap(at, at - 1)
      at -= 1
    }
  }
}
