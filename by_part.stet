// Classifies the whole company's stock by part. Here an Item is called a row, and a part is all the
// rows with one item number, whatever their warehouses.

part of abc

pub type Part = parts.Part
pub type Site = tallies.Site
pub type Tally = tallies.Tally

// The parts and the rows are in no particular order. `cutoff` is the value of the cheapest part, or
// none if the class is empty.
pub data PartClass { parts: [Part], rows: [Item], total: i128, cutoff: i128? }

// What a lookup tells of a part. `class` is a position in the list of classes.
pub data Placing { class: Int, value: i128, row_count: Int }

// A list that has been classified by part. Its catalog has every part, lowest number first.
pub type PartSplit {
  piles: List<Pile>,
  catalog: List<Part>,
  ladder: Ladder,
  pub readonly total: i128,
}

// Ranks the parts by the sums of their rows, and gives each row its part's class. It takes and
// refuses the same input as `classify`.
pub fn classify_by_part(take rows: List<Item>, shares: [Share]) -> PartSplit fails Refusal {
  whole = check(rows, shares)

  // This is a radix sort, which is linear however the numbers are spaced.
  rows.sort_by_int(row => row.number)
  catalog = add_up_parts(rows)
  ladder = Ladder(catalog, whole.total, shares)
  piles = deal(rows, catalog, ladder)
  PartSplit { piles, catalog, ladder, total: whole.total }
}

// Returns the classes, most valuable first. There's one more than there were shares.
pub fn PartSplit.classes(self) -> List<PartClass> {
  var ordered = List<PartClass>()
  for pile in @piles {
    ordered.push(PartClass {
      parts: pile.parts,
      rows: pile.rows,
      total: pile.total,
      cutoff: pile.cutoff,
    })
  }

  ordered
}

// Looks up an item number by a binary search. Returns none if no row has it.
pub fn PartSplit.look_up(self, number: Int) -> Placing? {
  part = try @catalog.get(@catalog.partition_point(each => each.number < number))
  if part.number != number { return none }
  Placing { class: @ladder.class_of(part), value: part.value, row_count: part.row_count }
}

// Returns the figures of each warehouse that has any rows, lowest number first. Each call takes a
// pass over the rows.
pub fn PartSplit.warehouses(self) -> List<Site> { tally_sites(@piles) }

// Gives the list back, in the order of its classes.
pub fn PartSplit.into_items(take self) -> List<Item> {
  var rows = List<Item>()
  for pile in take @piles { rows.append(pile.rows) }
  rows
}
