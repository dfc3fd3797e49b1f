// Deals the parts out to their classes, each with its rows.

import ./item { Item }
import ./parts { Ladder, Part }

// A class, which owns its parts and its rows.
pub data Pile {
  parts: List<Part> = [],
  rows: List<Item> = [],
  total: i128 = 0,
  cutoff: i128? = none,
}

fn Pile.add(edit self, part: Part, rows: [Item]) {
  @parts.push(part)
  @rows.extend(rows)
  @total += part.value
  @cutoff = min(@cutoff else part.value, part.value)
}

// Returns a pile for each class. The rows have to be in the order of their parts.
pub fn deal(rows: [Item], parts: [Part], ladder: Ladder) -> List<Pile> {
  var piles = List.filled(ladder.class_count(), Pile {}), start = 0
  for part in parts {
    end = start + part.row_count
    piles[ladder.class_of(part)].add(part, rows[start..end])
    start = end
  }

  piles
}
