// Counts what each warehouse holds of each company-wide class.

import ./piles { Pile }

// How many of a warehouse's rows are in one class, and what they're worth.
pub data Tally { row_count: Int, value: i128 }

// A warehouse's figures. `classes` has a tally for every company-wide class, in the same order.
pub data Site { number: Int, total: i128, classes: List<Tally> }

// Returns each warehouse that has any rows, lowest number first.
pub fn tally_sites(piles: [Pile]) -> List<Site> {
  blank = List.filled(piles.size, Tally { row_count: 0, value: 0 })
  var tallies = Map<Int, List<Tally>>()
  for class, pile in piles {
    for row in pile.rows {
      edit tally = tallies.get_or_insert_by(row.warehouse, () => copy blank)[class]
      tally.row_count += 1
      tally.value += row.value
    }
  }

  var sites = tallies.map((number, classes) => {
    Site { number, total: classes.sum(tally => tally.value), classes }
  })

  sites.sort_by_int(site => site.number)
  sites
}
