// Stock items, and the order in which they rank.

// `value` is what was spent on the item, in any whole unit, such as cents.
pub data Item { number: Int, value: Int, warehouse: Int = 0 }

// A list that's taken as a whole counts as the one warehouse 0.
pub type Scope = whole | by_warehouse

pub spec fn Scope.warehouse_of(self, item: Item) -> Int {
  if self is :whole { 0 } else { item.warehouse }
}

// Higher values rank first, and ties go by item number. The warehouse settles the rest, so only
// identical items tie.
pub fn ranks_before(a: Item, b: Item) -> Bool {
  claim if a.value != b.value { result == (a.value > b.value) }
  claim if a.value == b.value {
    result == ((a.number, a.warehouse) < (b.number, b.warehouse))
  }

  // Most values differ from a pivot's, so this branch is predictable. The rest has no branches.
  if a.value != b.value { return a.value > b.value }
  (a.number < b.number) | ((a.number == b.number) & (a.warehouse < b.warehouse))
}

// A list has just one ranking, so the order in which its items arrive can't matter.
pub proof fn ranking_is_a_total_order(a: Item, b: Item, c: Item) {
  claim (a != b) == (ranks_before(a, b) != ranks_before(b, a))
  claim not ranks_before(a, a)
  claim if ranks_before(a, b) and ranks_before(b, c) { ranks_before(a, c) }
}

pub spec fn total_of(items: [Item]) -> Int {
  // So an i128 holds the total of any list.
  claim -items.size * (1 << 63) <= result <= items.size * (1 << 63) by {
    sum_bounds(items, item => item.value, -(1 << 63), 1 << 63)
  }

  items.sum(item => item.value)
}

pub spec fn has_no_negative(items: [Item]) -> Bool {
  every item in items { item.value >= 0 }
}

// Whether `front` is a leading set of the ranking of the two.
pub spec fn ranks_ahead(front: [Item], back: [Item]) -> Bool {
  every early in front {
    every late in back { not ranks_before(late, early) }
  }
}

// Returns `items[start..end]`, or no items if that's out of range.
pub spec fn slice_of(items: [Item], start: Int, end: Int) -> [Item] {
  if 0 <= start <= end <= items.size { items[start..end] } else { [] }
}
