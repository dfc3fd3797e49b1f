// Stock items, and the order in which they rank.

// `value` is what was spent on the item, in any whole unit, such as cents.
pub data Item { number: Int, value: Int, warehouse: Int = 0 }

// Higher values rank first, and ties go by item number. The warehouse settles the rest, so only
// identical items tie.
pub fn ranks_before(a: Item, b: Item) -> Bool {
  claim if a.value != b.value { result == (a.value > b.value) }
  claim if a.value == b.value {
    result == ((a.number, a.warehouse) < (b.number, b.warehouse))
  }

  // Most values differ from a pivot's, so this branch is predictable. The rest has no branches.
  if a.value != b.value { return a.value > b.value }
  (a.number < b.number) | ((a.number == b.number) & (a.warehouse < b.warehouse))
}

// A list has just one ranking, so the order in which its items arrive can't matter.
pub proof fn ranking_is_a_total_order(a: Item, b: Item, c: Item) {
  claim (a != b) == (ranks_before(a, b) != ranks_before(b, a))
  claim not ranks_before(a, a)
  claim if ranks_before(a, b) and ranks_before(b, c) { ranks_before(a, c) }
}

pub spec fn total_of(items: [Item]) -> Int { items.sum(item => item.value) }
