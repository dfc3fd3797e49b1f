// Counts what each warehouse holds of each company-wide class.

part proofs/tallies

import ./item { Item, max_items, max_total, total_of }
import ./piles { Pile, pile_is_within, rows_of }

// How many of a warehouse's rows are in one class, and what they're worth.
pub data Tally { row_count: Size, value: i128 }

// A warehouse's figures. `classes` has a tally for every company-wide class, in the same order.
pub data Site { number: Int, total: i128, classes: List<Tally> }

// Returns each warehouse that has any rows, lowest number first.
pub fn tally_sites(piles: [Pile]) -> List<Site> {
  proved require rows_of(piles).size <= max_items

  claim are_sites(result, piles)

  blank = List.filled(piles.size, Tally { row_count: 0, value: 0 })
  var tallies = Map<Int, List<Tally>>()
  for class, pile in piles {
    invariant every number: Int {
      tallies.has(number) == stocks(rows_of(piles[..class]), number)
    }

    invariant every number, classes in tallies { are_counted(classes, number, piles, class, 0) }

    proof pile_is_within(piles, class)
    for done, row in pile.rows {
      invariant every number: Int {
        tallies.has(number)
          == (stocks(rows_of(piles[..class]), number) or stocks(pile.rows[..done], number))
      }

      invariant every number, classes in tallies {
        are_counted(classes, number, piles, class, done)
      }

      spec before = tallies
      proof if not tallies.has(row.warehouse) {
        none_are_counted(blank, row.warehouse, piles, class, done)
      }

      spec own = tallies.get(row.warehouse) else blank
      prove are_counted(own, row.warehouse, piles, class, done)
      proof tally_has_room(own, row.warehouse, piles, class, done)
      edit tally = tallies.get_or_insert_by(row.warehouse, () => copy blank)[class]
      tally.row_count += 1
      tally.value += row.value
      prove every number, classes in tallies {
        are_counted(classes, number, piles, class, done + 1)
      } by {
        one_more_is_counted(before.get(number) else blank, classes, number, piles, class, done)
      }
    }

    prove every number, classes in tallies {
      are_counted(classes, number, piles, class + 1, 0)
    } by {
      pile_is_counted(classes, number, piles, class)
    }
  }

  prove every number, classes in tallies {
    are_tallies(classes, number, piles) and can_add_up(classes)
  } by {
    all_are_counted(classes, number, piles)
  }

  var sites = tallies.map((number, classes) => {
    Site { number, total: classes.sum(tally => tally.value), classes }
  })

  prove sites.all_distinct(site => site.number)
  prove every site in sites { is_site_of(site, piles) }
  prove every row in rows_of(piles) { sites.any(site => site.number == row.warehouse) } by {
    prove tallies.has(row.warehouse)
    prove tallies.position(row.warehouse) is some(at) and sites[at].number == row.warehouse
  }

  sites.sort_by_int(site => site.number)
  sites
}

pub spec fn are_sites(sites: [Site], piles: [Pile]) -> Bool {
  are_listed(sites, rows_of(piles)) and every site in sites { is_site_of(site, piles) }
}

// Whether each row's warehouse is listed once, lowest number first.
pub spec fn are_listed(sites: [Site], rows: [Item]) -> Bool {
  (every row in rows { sites.any(site => site.number == row.warehouse) })
    and every late in 0..sites.size {
      every early in 0..late { sites[early].number < sites[late].number }
    }
}

pub spec fn is_site_of(site: Site, piles: [Pile]) -> Bool {
  stocks(rows_of(piles), site.number)
    and are_tallies(site.classes, site.number, piles)
    and site.total == site.classes.sum(tally => tally.value)
}

pub spec fn are_tallies(classes: [Tally], number: Int, piles: [Pile]) -> Bool {
  classes.size == piles.size
    and classes.sum(tally => tally.value) == total_of(held_in(rows_of(piles), number))
    and every at, tally in classes { tally.describes(piles[at].rows, number) }
}

pub spec fn Tally.describes(self, rows: [Item], number: Int) -> Bool {
  @row_count == held_in(rows, number).size and @value == total_of(held_in(rows, number))
}

pub spec fn held_in(rows: [Item], number: Int) -> [Item] {
  rows.filter(row => row.warehouse == number)
}

pub spec fn stocks(rows: [Item], number: Int) -> Bool { rows.any(row => row.warehouse == number) }

pub spec fn Site.value_in(self, class: Int) -> Int { @classes.get(class)?.value else 0 }
