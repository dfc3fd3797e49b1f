// Lemmas that carry what's known of the piles over to the classes and lookups that a caller is
// given.

part of abc

spec fn show_piles(ordered: [PartClass], dealt: [Pile]) -> Bool {
  ordered.size == dealt.size and every at, class in ordered {
    class.parts == dealt[at].parts
      and class.rows == dealt[at].rows
      and class.total == dealt[at].total
      and class.cutoff == dealt[at].cutoff
  }
}

// Returns what `look_up` does.
spec fn PartSplit.placing_of(self, number: Int) -> Placing? {
  part = @catalog[try @catalog.find_where(each => each.number == number)]
  Placing { class: @ladder.place(part), value: part.value, row_count: part.row_count }
}

proof fn parts_of_any_order(catalog: [Part], rows: [Item], given: [Item]) {
  require are_parts(catalog, rows), is_permutation(rows, given)

  claim are_parts(catalog, given)

  prove every part in catalog { part.describes(given) } by {
    permutation_filter(rows, given, row => row.number == part.number)
  }
}

proof fn piles_follow_the_rules(
  split: PartSplit,
  ordered: [PartClass],
  given: [Item],
  shares: [Share],
  unlimited: Ladder,
  limit: RowLimit?,
) {
  require are_parts(split.catalog, given), total_of(split.catalog) == total_of(given)
  require has_no_negative(split.catalog)
  require unlimited.describes(split.catalog, shares)
  require is_limited(split.ladder, unlimited, split.catalog, limit)
  require are_dealt(split.piles, split.catalog, split.ladder),
    is_permutation(rows_of(split.piles), given)
  require show_piles(ordered, split.piles)

  claim account_for(ordered, given) by { piles_account_for(split, ordered, given) }
  claim end_at_shares(ordered, shares, total_of(given), limit) by {
    piles_end_at_shares(split, ordered, shares, unlimited, limit)
  }

  claim split.finds_its_parts(ordered, given) by { catalog_finds_parts(split, ordered, given) }
  claim split_no_part(ordered)
  claim place_each_part(ordered, split.catalog, shares, limit) by {
    prove every at, class in ordered {
      class.parts
        == split.catalog.filter(part => belongs_in(part, at, split.catalog, shares, limit))
    } by {
      ladder_places_parts(split.catalog, split.ladder, unlimited, shares, limit, at)
    }
  }

  claim if limit is some(allowed) and not shares.is_empty() { ordered[0].rows.size <= allowed } by {
    rows_of_the_top(split.catalog, split.ladder)
  }
}

// What's true of the catalog's parts is true of one class's.
proof fn parts_of_a_class(catalog: [Part], ladder: Ladder, class: Int) {
  require numbers_rise(catalog)

  spec own = parts_at(catalog, ladder, class)
  claim numbers_rise(own)
    and every part in own { catalog.has(part) and ladder.place(part) == class }

  if catalog.size > 0 { parts_of_a_class(catalog[..catalog.size - 1], ladder, class) }
}

proof fn classes_add_up(ordered: [PartClass], dealt: [Pile], count: Int) {
  require show_piles(ordered, dealt), 0 <= count <= dealt.size
  require every pile in dealt { pile.total == total_of(pile.rows) }
  decreases count

  claim ordered[..count].flat_map(class => class.rows.list()) == rows_of(dealt[..count])
  claim ordered[..count].sum(class => class.total) == dealt[..count].sum(pile => pile.total)
  claim ordered[..count].sum(class => class.total) == total_of(rows_of(dealt[..count]))

  if count > 0 { classes_add_up(ordered, dealt, count - 1) }
}

proof fn piles_account_for(split: PartSplit, ordered: [PartClass], given: [Item]) {
  require are_dealt(split.piles, split.catalog, split.ladder), show_piles(ordered, split.piles)
  require are_parts(split.catalog, given), is_permutation(rows_of(split.piles), given)

  claim account_for(ordered, given)

  classes_add_up(ordered, split.piles, ordered.size)
  prove every at, class in ordered {
    class.parts.all_distinct(part => part.number) and class.parts.all(part => part.describes(given))
  } by {
    parts_of_a_class(split.catalog, split.ladder, at)
  }
}

proof fn piles_end_at_shares(
  split: PartSplit,
  ordered: [PartClass],
  shares: [Share],
  unlimited: Ladder,
  limit: RowLimit?,
) {
  require are_dealt(split.piles, split.catalog, split.ladder), show_piles(ordered, split.piles)
  require unlimited.describes(split.catalog, shares)
  require is_limited(split.ladder, unlimited, split.catalog, limit)

  spec total = total_of(split.catalog)
  claim end_at_shares(ordered, shares, total, limit)

  prove every at, wanted in shares {
    (at == 0 and limit is not none) or just_reach(ordered[..at + 1], wanted, total)
  } by {
    if at > 0 or limit is none { piles_just_reach(split, ordered, at, wanted, total) }
  }

  prove every late in 0..ordered.size {
    every early in 0..late { outranks(ordered[early].parts, ordered[late].parts) }
  } by {
    classes_are_apart(split.catalog, split.ladder, early, late)
  }
}

proof fn piles_just_reach(
  split: PartSplit,
  ordered: [PartClass],
  at: Int,
  wanted: Share,
  total: Int,
) {
  require are_dealt(split.piles, split.catalog, split.ladder), show_piles(ordered, split.piles)
  require 0 <= at < split.ladder.lasts.size
  require is_last_needed(split.catalog, split.ladder.lasts[at], amount_for(wanted, total))

  claim just_reach(ordered[..at + 1], wanted, total)

  leading_total(split.piles, split.catalog, split.ladder, at + 1)
  prove every class in 0..at + 1 {
    every part in ordered[class].parts {
      split.ladder.lasts[at] is some(last) and part.value >= last.value
    }
  } by {
    parts_of_a_class(split.catalog, split.ladder, class)
  }
}

proof fn classes_are_apart(catalog: [Part], ladder: Ladder, early: Int, late: Int) {
  require numbers_rise(catalog), 0 <= early < late <= ladder.lasts.size

  spec front = parts_at(catalog, ladder, early)
  spec back = parts_at(catalog, ladder, late)
  claim outranks(front, back)
  claim every a in front {
    every b in back { a.number != b.number }
  }

  prove every a in front { not is_past(a, ladder.lasts[early]) }
}

proof fn catalog_finds_parts(split: PartSplit, ordered: [PartClass], given: [Item]) {
  require are_dealt(split.piles, split.catalog, split.ladder), show_piles(ordered, split.piles)
  require are_parts(split.catalog, given)

  claim split.finds_its_parts(ordered, given)

  prove every at, class in ordered {
    every part in class.parts { split.catalog.has(part) and split.ladder.place(part) == at }
  }
}

proof fn rows_of_the_top(catalog: [Part], ladder: Ladder) {
  require ladder.lasts.size > 0

  claim rows_in(parts_at(catalog, ladder, 0)) == rows_down_to(catalog, ladder.lasts[0])

  if catalog.size > 0 { rows_of_the_top(catalog[..catalog.size - 1], ladder) }
}

// What's ahead of a part includes a boundary's parts if it's past that, and otherwise is among
// them.
proof fn sums_ahead(catalog: [Part], part: Part, last: Part?) {
  require has_no_negative(catalog)
  require every other in catalog { other.number != part.number or other == part }

  claim rows_through(catalog, part) == rows_down_to(catalog, part)
  claim if is_past(part, last) {
    worth_ahead(catalog, part) >= worth_down_to(catalog, last)
  } else {
    worth_ahead(catalog, part) + (if catalog.has(part) { part.value } else { 0 })
      <= worth_down_to(catalog, last)
  }

  if catalog.size > 0 { sums_ahead(catalog[..catalog.size - 1], part, last) }
}

proof fn ladder_knows_beyond(
  catalog: [Part],
  ladder: Ladder,
  unlimited: Ladder,
  shares: [Share],
  limit: RowLimit?,
  class: Int,
  part: Part,
) {
  require numbers_rise(catalog), has_no_negative(catalog), catalog.has(part)
  require unlimited.describes(catalog, shares), is_limited(ladder, unlimited, catalog, limit)

  claim is_beyond(part, class, catalog, shares, limit) == (class < ladder.place(part))

  if 0 <= class < shares.size { sums_ahead(catalog, part, unlimited.lasts[class]) }
}

proof fn ladder_places_parts(
  catalog: [Part],
  ladder: Ladder,
  unlimited: Ladder,
  shares: [Share],
  limit: RowLimit?,
  class: Int,
) {
  require numbers_rise(catalog), has_no_negative(catalog)
  require unlimited.describes(catalog, shares), is_limited(ladder, unlimited, catalog, limit)

  claim parts_at(catalog, ladder, class)
    == catalog.filter(part => belongs_in(part, class, catalog, shares, limit))

  prove every part in catalog {
    belongs_in(part, class, catalog, shares, limit) == (ladder.place(part) == class)
  } by {
    ladder_knows_beyond(catalog, ladder, unlimited, shares, limit, class - 1, part)
    ladder_knows_beyond(catalog, ladder, unlimited, shares, limit, class, part)
  }
}
