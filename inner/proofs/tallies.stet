// Lemmas about the warehouses' figures.

part of tallies

// Whether a warehouse's tallies count the piles before `class`, and `done` rows of that one.
spec fn are_counted(classes: [Tally], number: Int, piles: [Pile], class: Int, done: Int) -> Bool {
  opaque

  classes.size == piles.size and every at, tally in classes {
    rows = piles[at].rows
    seen = if at < class { rows.size } else if at == class { done } else { 0 }
    0 <= seen <= rows.size and tally.describes(rows[..seen], number)
  }
}

spec fn can_add_up(classes: [Tally]) -> Bool {
  every end in 0..classes.size + 1 {
    -max_total <= classes[..end].sum(tally => tally.value) <= max_total
  }
}

proof fn none_are_counted(blank: [Tally], number: Int, piles: [Pile], class: Int, done: Int) {
  require 0 <= class < piles.size, 0 <= done <= piles[class].rows.size
  require blank.size == piles.size,
    every tally in blank { tally.row_count == 0 and tally.value == 0 }
  require not stocks(rows_of(piles[..class]), number), not stocks(piles[class].rows[..done], number)

  claim are_counted(blank, number, piles, class, done)
}

proof fn tally_has_room(classes: [Tally], number: Int, piles: [Pile], class: Int, done: Int) {
  require 0 <= class < piles.size, are_counted(classes, number, piles, class, done)

  claim classes.size == piles.size
  claim classes[class].row_count <= done
    and -done * (1 << 63) <= classes[class].value <= done * (1 << 63)
}

proof fn one_more_is_counted(
  before: [Tally],
  classes: [Tally],
  number: Int,
  piles: [Pile],
  class: Int,
  done: Int,
) {
  require 0 <= class < piles.size, 0 <= done < piles[class].rows.size
  require are_counted(before, number, piles, class, done)
  require if piles[class].rows[done].warehouse == number {
    classes.size == before.size
      and class < classes.size
      and classes == before.with_item_at(class, classes[class])
      and classes[class].row_count == before[class].row_count + 1
      and classes[class].value == before[class].value + piles[class].rows[done].value
  } else {
    classes == before
  }

  claim are_counted(classes, number, piles, class, done + 1)
}

proof fn pile_is_counted(classes: [Tally], number: Int, piles: [Pile], class: Int) {
  require 0 <= class < piles.size,
    are_counted(classes, number, piles, class, piles[class].rows.size)

  claim are_counted(classes, number, piles, class + 1, 0)
}

proof fn all_are_counted(classes: [Tally], number: Int, piles: [Pile]) {
  require are_counted(classes, number, piles, piles.size, 0), rows_of(piles).size <= max_items

  claim are_tallies(classes, number, piles) and can_add_up(classes)

  tallies_add_up(classes, number, piles, piles.size)
  prove every end in 0..classes.size + 1 {
    -max_total <= classes[..end].sum(tally => tally.value) <= max_total
  } by {
    tallies_add_up(classes, number, piles, end)
  }
}

proof fn tallies_add_up(classes: [Tally], number: Int, piles: [Pile], count: Int) {
  require classes.size == piles.size, 0 <= count <= piles.size
  require every at, tally in classes { tally.describes(piles[at].rows, number) }
  decreases count

  claim classes[..count].sum(tally => tally.value)
    == total_of(held_in(rows_of(piles[..count]), number))

  if count > 0 { tallies_add_up(classes, number, piles, count - 1) }
}

// The warehouses' figures for a class add up to its rows.
pub proof fn sites_add_up(sites: [Site], piles: [Pile], class: Int) {
  require are_sites(sites, piles), 0 <= class < piles.size

  claim sites.sum(site => site.value_in(class)) == total_of(piles[class].rows)

  rows = piles[class].rows
  holdings_add_up(sites, rows)
  sum_same(sites, site => site.value_in(class), site => total_of(held_in(rows, site.number)))
}

proof fn holdings_add_up(sites: [Site], rows: [Item]) {
  require are_listed(sites, rows)

  claim sites.sum(site => total_of(held_in(rows, site.number))) == total_of(rows)

  sum_by_rows_or_columns(
    rows,
    sites,
    (row, site) => value_at(row, site),
    row => row.value,
    site => total_of(held_in(rows, site.number)),
  )
}

spec fn value_at(row: Item, site: Site) -> Int {
  if row.warehouse == site.number { row.value } else { 0 }
}
