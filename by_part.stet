// Classifies the whole company's stock by part. Here an Item is called a row, and a part is all the
// rows with one item number, whatever their warehouses.

part of abc

pub type Part = parts.Part
pub type Site = tallies.Site
pub type Tally = tallies.Tally

// This has no range, so that a negative limit reaches `classify_by_part` and is refused. With one,
// `RowLimit.of` would turn it into none, which means no limit.
pub type RowLimit = Int

// The parts and the rows are in no particular order. `cutoff` is the value of the cheapest part, or
// none if the class is empty.
pub data PartClass { parts: [Part], rows: [Item], total: i128, cutoff: i128? }

// What a lookup tells of a part. `class` is a position in the list of classes.
pub data Placing { class: Int, value: i128, row_count: Size }

// A list that has been classified by part. Its catalog has every part, lowest number first.
pub type PartSplit {
  piles: List<Pile>,
  catalog: List<Part>,
  ladder: Ladder,
  pub readonly total: i128,
}
  claim numbers_rise(@catalog)
  claim rows_of(@piles).size <= max_items

// Ranks the parts by the sums of their rows, and gives each row its part's class. It refuses
// what `classify` does, and after that a negative limit.
//
// If the top class would have more than `max_top_rows`, it keeps its parts in rank order, up to the
// first that doesn't fit whole, and the rest move to the second class. With no shares, nothing
// moves.
pub fn classify_by_part(
  take rows: List<Item>,
  shares: [Share],
  max_top_rows: RowLimit? = none,
) -> PartSplit fails Refusal {
  claim fails
    == ((old rows).any(row => row.value < 0)
      or not shares.is_sorted()
      or (max_top_rows is some(limit) and limit < 0))

  claim if fails refusal { is_due(refusal, old rows, shares, max_top_rows) }
  claim never panics except ["deep recursion"]
  claim terminates
  claim if succeeds { result.total == total_of(old rows) }
  claim if succeeds { account_for(result.classes(), old rows) }
  claim if succeeds {
    end_at_shares(result.classes(), shares, total_of(old rows), max_top_rows)
  }

  claim if succeeds { result.finds_its_parts(result.classes(), old rows) }
  claim if succeeds { split_no_part(result.classes()) }
  claim if succeeds { are_parts(result.catalog, old rows) }
  claim if succeeds {
    place_each_part(result.classes(), result.catalog, shares, max_top_rows)
  }

  // The harm to avoid: the warehouses are given more stock counts than they have time for.
  claim if succeeds and max_top_rows is some(limit) and not shares.is_empty() {
    result.classes()[0].rows.size <= limit
  }

  whole = check(rows, shares)
  if max_top_rows is some(limit) and limit < 0 { fail :negative_limit(limit) }

  // This is a radix sort, which is linear however the numbers are spaced.
  rows.sort_by_int(row => row.number)
  catalog = add_up_parts(rows)
  var ladder = Ladder(catalog, whole.total, shares)
  spec unlimited = ladder
  if max_top_rows is some(limit) { limit_top(edit ladder, catalog, limit) }
  piles = deal(rows, catalog, ladder)
  proof parts_of_any_order(catalog, rows, old rows)
  split = PartSplit { piles, catalog, ladder, total: whole.total }
  proof piles_follow_the_rules(split, split.classes(), old rows, shares, unlimited, max_top_rows)
  split
}

// Returns the classes, most valuable first. There's one more than there were shares.
pub fn PartSplit.classes(self) -> List<PartClass> {
  claim show_piles(result, @piles)
  claim never panics
  claim terminates

  var ordered = List<PartClass>()
  for pile in @piles {
    ordered.push(PartClass {
      parts: pile.parts,
      rows: pile.rows,
      total: pile.total,
      cutoff: pile.cutoff,
    })
  }

  ordered
}

// Looks up an item number by a binary search. Returns none if no row has it.
pub fn PartSplit.look_up(self, number: Int) -> Placing? {
  claim result == @placing_of(number)
  claim never panics
  claim terminates

  part = try @catalog.get(@catalog.partition_point(each => each.number < number))
  if part.number != number { return none }
  Placing { class: @ladder.class_of(part), value: part.value, row_count: part.row_count }
}

// Returns the figures of each warehouse that has any rows, lowest number first. Each call takes a
// pass over the rows.
pub fn PartSplit.warehouses(self) -> List<Site> {
  spec all_rows = rows_of(@piles)
  claim are_listed(result, all_rows)
  claim every site in result {
    stocks(all_rows, site.number)
      and site.total == total_of(held_in(all_rows, site.number))
      and site.classes.size == @piles.size
      and every at, tally in site.classes { tally.describes(@piles[at].rows, site.number) }
  }

  claim every at, pile in @piles {
    result.sum(site => site.value_in(at)) == total_of(pile.rows)
  } by {
    sites_add_up(result, @piles, at)
  }

  claim never panics
  claim terminates

  tally_sites(@piles)
}

// Gives the list back, in the order of its classes.
pub fn PartSplit.into_items(take self) -> List<Item> {
  claim result == rows_of(old @piles)
  claim never panics
  claim terminates

  var rows = List<Item>()
  for pile in take @piles { rows.append(pile.rows) }
  rows
}

// The claims above are written in terms of these definitions, which are never compiled.

// No row is lost, repeated or altered, each part is listed once, beside its rows, and all adds up.
spec fn account_for(ordered: [PartClass], given: [Item]) -> Bool {
  is_permutation(ordered.flat_map(class => class.rows.list()), given)
    and ordered.sum(class => class.total) == total_of(given)
    and every class in ordered {
      class.parts.all_distinct(part => part.number)
        and class.parts.all(part => part.describes(given))
        and cover(class.parts, class.rows)
        and class.rows.size == rows_in(class.parts)
        and class.total == class.parts.sum(part => part.value)
        and class.total == class.rows.sum(row => row.value)
        and is_cutoff(class.parts, class.cutoff)
    }
}

// The classes are in rank order, and those up to each share have just enough parts to reach it. A
// limit lets the first fall short, and `place_each_part` says where it then ends.
spec fn end_at_shares(ordered: [PartClass], shares: [Share], total: Int, limit: RowLimit?) -> Bool {
  ordered.size == shares.size + 1
    and (every at, wanted in shares {
      (at == 0 and limit is not none) or just_reach(ordered[..at + 1], wanted, total)
    })
    and every late in 0..ordered.size {
      every early in 0..late { outranks(ordered[early].parts, ordered[late].parts) }
    }
}

// Whether these classes reach the share, and wouldn't without any one of their parts.
spec fn just_reach(leading: [PartClass], wanted: Share, total: Int) -> Bool {
  (goal, whole) = (total * wanted.units, Percent(100).units)
  reached = leading.sum(class => class.total)
  goal <= reached * whole and every class in leading {
    every part in class.parts { (reached - part.value) * whole < goal }
  }
}

spec fn outranks(front: [Part], back: [Part]) -> Bool {
  every a in front {
    every b in back { is_ahead(a, b) }
  }
}

spec fn is_ahead(a: Part, b: Part) -> Bool {
  a.value > b.value or (a.value == b.value and a.number < b.number)
}

spec fn place_each_part(
  ordered: [PartClass],
  all: [Part],
  shares: [Share],
  limit: RowLimit?,
) -> Bool {
  ordered.size == shares.size + 1 and every at, class in ordered {
    class.parts == all.filter(part => belongs_in(part, at, all, shares, limit))
  }
}

spec fn belongs_in(part: Part, class: Int, all: [Part], shares: [Share], limit: RowLimit?) -> Bool {
  is_beyond(part, class - 1, all, shares, limit) and not is_beyond(part, class, all, shares, limit)
}

// A part is beyond a class if those ahead of it already reach that class's share. It's also beyond
// the top class if its rows and theirs are more than the limit.
spec fn is_beyond(part: Part, class: Int, all: [Part], shares: [Share], limit: RowLimit?) -> Bool {
  wanted = shares.get(class) else return class < 0
  worth_ahead(all, part) >= amount_for(wanted, total_of(all))
    or (class == 0 and limit is some(allowed) and rows_through(all, part) > allowed)
}

spec fn worth_ahead(all: [Part], part: Part) -> Int {
  all.sum(other => if is_ahead(other, part) { other.value } else { 0 })
}

spec fn rows_through(all: [Part], part: Part) -> Int {
  all.sum(other => if is_ahead(part, other) { 0 } else { other.row_count })
}

// A lookup gives each part as its class lists it, and gives none just if no row has the number.
spec fn PartSplit.finds_its_parts(self, ordered: [PartClass], given: [Item]) -> Bool {
  (every at, class in ordered {
    every part in class.parts {
      @placing_of(part.number) is some(found)
        and (found.class, found.value, found.row_count) == (at, part.value, part.row_count)
    }
  })
    and every number: Int {
      (@placing_of(number) is none) == given.all(row => row.number != number)
    }
}

// The harm to avoid: purchasing negotiates for a part, and some of its rows are in another class.
spec fn split_no_part(ordered: [PartClass]) -> Bool {
  every late in 0..ordered.size {
    every early in 0..late {
      every a in ordered[early].rows { ordered[late].rows.all(b => a.number != b.number) }
    }
  }
}
