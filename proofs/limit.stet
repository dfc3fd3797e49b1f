// Why a limit changes only two classes: both calls find the same parts, and a class's parts settle
// its rows.

part of abc

proof fn catalog_is_unique(these: [Part], those: [Part], given: [Item]) {
  require are_parts(these, given), are_parts(those, given)

  claim these == those

  prove every part in these { those.has(part) }
}

// A class has every copy of a row if it has the row's part, and otherwise none.
proof fn copies_in_class(
  ordered: [PartClass],
  given: [Item],
  shares: [Share],
  limit: RowLimit?,
  at: Int,
  row: Item,
) {
  require account_for(ordered, given), 0 <= at < ordered.size
  require end_at_shares(ordered, shares, total_of(given), limit)

  spec is_held = ordered[at].parts.any(part => part.number == row.number)
  claim ordered[at].rows.count_of(row) == if is_held { given.count_of(row) } else { 0 }

  if is_held { copies_in_one_class(ordered, at, row) }
}

proof fn copies_in_one_class(ordered: [PartClass], at: Int, row: Item) {
  require at >= 0, every other, class in ordered { other == at or not class.rows.has(row) }

  claim ordered.flat_map(class => class.rows.list()).count_of(row)
    == if at < ordered.size { ordered[at].rows.count_of(row) } else { 0 }

  if ordered.size > 0 { copies_in_one_class(ordered[..ordered.size - 1], at, row) }
}

proof fn placings_agree(
  unlimited: [PartClass],
  limited: [PartClass],
  catalog: [Part],
  given: [Item],
  shares: [Share],
  limit: RowLimit,
) {
  require are_parts(catalog, given), has_no_negative(given), shares.is_sorted()
  require account_for(unlimited, given), account_for(limited, given)
  require end_at_shares(unlimited, shares, total_of(given), none)
  require end_at_shares(limited, shares, total_of(given), limit)
  require place_each_part(unlimited, catalog, shares, none)
  require place_each_part(limited, catalog, shares, limit)

  claim differ_only_at_the_top(unlimited, limited, limit)

  prove has_no_negative(catalog)

  changed = if unlimited.size > 1 and unlimited[0].rows.size > limit { 2 } else { 0 }
  prove every at in changed..limited.size { is_same_class(unlimited[at], limited[at]) } by {
    same_parts_belong(catalog, shares, limit, at)
    prove unlimited[at].parts == limited[at].parts
    prove every row: Item {
      unlimited[at].rows.count_of(row) == limited[at].rows.count_of(row)
    } by {
      copies_in_class(unlimited, given, shares, none, at, row)
      copies_in_class(limited, given, shares, limit, at, row)
    }
  }

  if changed > 0 {
    first_two_have_same_parts(catalog, catalog, shares, limit)
    first_two_have_same_rows(unlimited, limited)
  }
}

proof fn same_parts_belong(catalog: [Part], shares: [Share], limit: RowLimit, at: Int) {
  require has_no_negative(catalog)
  require at >= 2
    or shares.is_empty()
    or rows_in(catalog.filter(part => belongs_in(part, 0, catalog, shares, none))) <= limit

  claim catalog.filter(part => belongs_in(part, at, catalog, shares, none))
    == catalog.filter(part => belongs_in(part, at, catalog, shares, limit))

  prove every part in catalog {
    belongs_in(part, at, catalog, shares, none) == belongs_in(part, at, catalog, shares, limit)
  } by {
    if belongs_in(part, 0, catalog, shares, none) {
      prove every other in catalog {
        is_ahead(part, other) or belongs_in(other, 0, catalog, shares, none)
      }
    }
  }
}

spec fn in_first_two(among: [Part], catalog: [Part], shares: [Share], limit: RowLimit?) -> [Part] {
  among.filter(part => belongs_in(part, 0, catalog, shares, limit))
    + among.filter(part => belongs_in(part, 1, catalog, shares, limit))
}

proof fn first_two_have_same_parts(
  among: [Part],
  catalog: [Part],
  shares: [Share],
  limit: RowLimit,
) {
  require shares.is_sorted(), has_no_negative(catalog)

  claim is_permutation(
    in_first_two(among, catalog, shares, none),
    in_first_two(among, catalog, shares, limit),
  )

  share.amounts_never_fall(shares, total_of(catalog))
  if among.size > 0 {
    first_two_have_same_parts(among[..among.size - 1], catalog, shares, limit)
  }
}

// They have whatever the later classes don't.
proof fn first_two_have_same_rows(these: [PartClass], those: [PartClass]) {
  require 2 <= these.size, those.size == these.size
  require is_permutation(
    these.flat_map(class => class.rows.list()),
    those.flat_map(class => class.rows.list()),
  )
  require every at in 2..these.size { is_permutation(these[at].rows, those[at].rows) }

  claim is_permutation(these[0].rows + these[1].rows, those[0].rows + those[1].rows)

  last = these.size - 1
  if last >= 2 { first_two_have_same_rows(these[..last], those[..last]) }
}
