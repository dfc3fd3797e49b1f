// Stock items, and the order in which they rank.

// `value` is what was spent on the item, in any whole unit, such as cents.
pub data Item { number: Int, value: Int, warehouse: Int = 0 }

// No list in Stet is longer, so this refuses nothing. A proof's lists and sums have no limit, which
// is why claims have to say it.
pub const max_items = 1 << 48

// No list of Items is worth more, since each value is an Int.
pub const max_total: i128 = i128(max_items) << 63

// A list that's taken as a whole counts as the one warehouse 0.
pub type Scope = whole | by_warehouse

pub spec fn Scope.warehouse_of(self, item: Item) -> Int {
  if self is :whole { 0 } else { item.warehouse }
}

// What the selection needs of the things that it ranks, all of which it calls items.
pub trait Ranked: Plain + Equal {
  // A weight fits in this many bits and a sign.
  const weight_bits: Int

  // What an item adds to the running total. That's its value, except where a limit counts rows.
  weight(self) -> i128 uses nothing

  // What it ranks by, highest first. This is never added up.
  rank_key(self) -> i128 uses nothing

  // Orders those whose keys are equal. Of two that differ, one has to win.
  wins_tie(self, other: Self) -> Bool uses nothing
}

pub Item is Ranked {
  weight_bits = 63

  fn weight(self) -> i128 {
    claim result == @value

    @value
  }

  fn rank_key(self) -> i128 {
    claim result == @value

    @value
  }

  // Ties go by item number, and the warehouse settles the rest. This has no branches.
  fn wins_tie(self, other: Item) -> Bool {
    claim result == ((@number, @warehouse) < (other.number, other.warehouse))

    (@number < other.number) | ((@number == other.number) & (@warehouse < other.warehouse))
  }
}

// Higher keys rank first, and only identical items tie.
pub fn ranks_before<T: Ranked>(a: T, b: T) -> Bool {
  claim if a.rank_key() != b.rank_key() { result == (a.rank_key() > b.rank_key()) }
  claim if a.rank_key() == b.rank_key() { result == a.wins_tie(b) }

  // Most keys differ from a pivot's, so this branch is predictable.
  if a.rank_key() != b.rank_key() { return a.rank_key() > b.rank_key() }
  a.wins_tie(b)
}

// A list has just one ranking, so the order in which its items arrive can't matter.
pub proof fn ranking_is_a_total_order(a: Item, b: Item, c: Item) {
  claim (a != b) == (ranks_before(a, b) != ranks_before(b, a))
  claim not ranks_before(a, a)
  claim if ranks_before(a, b) and ranks_before(b, c) { ranks_before(a, c) }
}

pub spec fn total_of<T: Ranked>(items: [T]) -> Int {
  // So an i128 holds the total of any list of Items.
  claim -items.size * (1 << T.weight_bits) <= result <= items.size * (1 << T.weight_bits) by {
    sum_bounds(items, item => item.weight(), -(1 << T.weight_bits), 1 << T.weight_bits)
  }

  items.sum(item => item.weight())
}

pub spec fn has_no_negative<T: Ranked>(items: [T]) -> Bool {
  every item in items { item.weight() >= 0 }
}

// Whether no sum of any of these items can overflow an i128. That holds for every list of Items.
pub spec fn is_summable<T: Ranked>(items: [T]) -> Bool {
  opaque

  claim if result { -max_total <= total_of(items) <= max_total } by { total_is_within_gross(items) }
  claim if has_no_negative(items) and total_of(items) <= max_total { result }

  gross_of(items) <= max_total
}

spec fn gross_of<T: Ranked>(items: [T]) -> Int {
  items.sum(item => max(item.weight(), -item.weight()))
}

proof fn total_is_within_gross<T: Ranked>(items: [T]) {
  claim -gross_of(items) <= total_of(items) <= gross_of(items)

  if items.size > 0 { total_is_within_gross(items[..items.size - 1]) }
}

pub proof fn slice_is_summable<T: Ranked>(given: [T], items: [T], start: Int, end: Int) {
  require is_summable(given), is_permutation(items, given), 0 <= start <= end <= items.size

  claim is_summable(items[start..end])

  prove is_summable(items)
}

// Whether `front` is a leading set of the ranking of the two.
pub spec fn ranks_ahead<T: Ranked>(front: [T], back: [T]) -> Bool {
  every early in front {
    every late in back { not ranks_before(late, early) }
  }
}

// Returns `items[start..end]`, or no items if that's out of range.
pub spec fn slice_of(items: [Item], start: Int, end: Int) -> [Item] {
  if 0 <= start <= end <= items.size { items[start..end] } else { [] }
}
