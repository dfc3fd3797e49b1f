// Why the rules leave only one set of classes: each boundary ends the same prefix of the ranking.

part of abc

spec fn is_ranked(items: [Item]) -> Bool {
  every late in 0..items.size {
    every early in 0..late { not ranks_before(items[late], items[early]) }
  }
}

// Returns the ranked items with one more in its place.
spec fn with_ranked(ranked: [Item], next: Item) -> [Item] {
  claim is_permutation(result, ranked + [next])
  claim if is_ranked(ranked) { is_ranked(result) }

  at = ranked.find_where(each => ranks_before(next, each)) else ranked.size
  prove ranked == ranked[..at] + ranked[at..]
  ranked[..at] + [next] + ranked[at..]
}

spec fn in_rank_order(items: [Item]) -> [Item] {
  opaque

  claim is_permutation(result, items) and result.size == items.size and is_ranked(result)

  last = items.last() else return []
  prove items == items[..items.size - 1] + [last]
  with_ranked(in_rank_order(items[..items.size - 1]), last)
}

proof fn ranking_is_unique(these: [Item], those: [Item]) {
  require is_permutation(these, those), is_ranked(these), is_ranked(those)

  claim these == those

  permutation_sorted(these, those, (a, b) => ranks_before(a, b))
}

// The items up to a boundary are the first of the sorted list.
proof fn boundary_leads(items: [Item], ranked: [Item], end: Int, wanted: Share) {
  require is_permutation(items, ranked), is_ranked(ranked), is_boundary(items, end, wanted)

  claim 0 <= end <= ranked.size and is_permutation(items[..end], ranked[..end])

  (front, back) = (in_rank_order(items[..end]), in_rank_order(items[end..]))
  if end > 0 {
    prove items == items[..end] + items[end..]
    ranking_is_unique(front + back, ranked)
    prove ranked[..end] == front
  }
}

proof fn no_boundary_is_later(
  these: [Item],
  those: [Item],
  end: Int,
  other_end: Int,
  wanted: Share,
) {
  require is_permutation(these, those), has_no_negative(these)
  require is_boundary(these, end, wanted), is_boundary(those, other_end, wanted)

  claim other_end <= end

  ranked = in_rank_order(these)
  boundary_leads(these, ranked, end, wanted)
  boundary_leads(those, ranked, other_end, wanted)
  if other_end > end {
    last = those[other_end - 1]
    prove total_of(these[..end]) == total_of(ranked[..end])
      and total_of(those[..other_end]) == total_of(ranked[..other_end])
    prove ranked[..other_end].all(each => each.value >= last.value)
    prove total_of(ranked[..end]) <= total_of(ranked[..other_end]) - last.value
  }
}

// The first `count` classes have the same items.
proof fn leading_classes_agree(these: [Class], those: [Class], shares: [Share], count: Int) {
  require follow_the_rules(these, shares), follow_the_rules(those, shares), 0 <= count <= these.size
  require is_permutation(members_of(these), members_of(those)), has_no_negative(members_of(these))

  claim is_permutation(members_of(these[..count]), members_of(those[..count]))

  if 0 < count < these.size {
    (a, b) = (members_of(these), members_of(those))
    (end, other_end) = (members_of(these[..count]).size, members_of(those[..count]).size)
    wanted = shares[count - 1]
    no_boundary_is_later(a, b, end, other_end, wanted)
    no_boundary_is_later(b, a, other_end, end, wanted)
    boundary_leads(a, in_rank_order(a), end, wanted)
    boundary_leads(b, in_rank_order(a), end, wanted)
    prove a[..end] == members_of(these[..count]) and b[..end] == members_of(those[..count])
  }
}

proof fn rules_allow_one_answer(these: [Class], those: [Class], shares: [Share]) {
  require follow_the_rules(these, shares), follow_the_rules(those, shares)
  require is_permutation(members_of(these), members_of(those)), has_no_negative(members_of(these))

  claim are_the_same(these, those)

  prove every at, class in these {
    is_permutation(class.items, those[at].items)
      and class.total == those[at].total
      and class.cutoff == those[at].cutoff
  } by {
    leading_classes_agree(these, those, shares, at)
    leading_classes_agree(these, those, shares, at + 1)
    prove members_of(those[..at + 1]) == members_of(those[..at]) + those[at].items
    prove is_permutation(class.items, those[at].items)
    prove describes_its_items(class) and describes_its_items(those[at])
  }
}
