// Deals the parts out to their classes, each with its rows.

part proofs/piles

import ./item { Item, total_of }
import ./ladders { Ladder, worth_down_to }
import ./parts { Part, are_runs, cover, rows_in }

// A class, which owns its parts and its rows.
pub data Pile {
  parts: List<Part> = [],
  rows: List<Item> = [],
  total: i128 = 0,
  cutoff: i128? = none,
}

fn Pile.add(edit self, part: Part, rows: [Item]) {
  claim @parts == old @parts + [part] and @rows == old @rows + rows
  claim @total == old @total + part.value
  claim if (old self).adds_up()
      and part.value == total_of(rows)
      and part.row_count == rows.size
      and rows.all(row => row.number == part.number) {
    @adds_up()
  }

  @parts.push(part)
  @rows.extend(rows)
  @total += part.value
  @cutoff = min(@cutoff else part.value, part.value)
}

// Returns a pile for each class. The rows have to be in the order of their parts.
pub fn deal(rows: [Item], parts: [Part], ladder: Ladder) -> List<Pile> {
  proved require are_runs(parts, rows)

  claim are_dealt(result, parts, ladder) and is_permutation(rows_of(result), rows)

  var piles = List.filled(ladder.class_count(), Pile {}), start = 0
  proof nothing_is_dealt(piles, ladder)
  for done, part in parts {
    invariant start == rows_in(parts[..done]) and start <= rows.size
    invariant are_dealt(piles, parts[..done], ladder)
      and is_permutation(rows_of(piles), rows[..start])

    prove part.is_run(rows, start)
    (class, end) = (ladder.class_of(part), start + part.row_count)
    spec before = piles
    proof pile_is_within(piles, class)
    piles[class].add(part, rows[start..end])
    proof one_more_is_dealt(before, piles, parts[..done], part, ladder)
    proof rows_are_added(before, piles, class, rows[start..end])
    prove parts[..done + 1] == parts[..done] + [part]
      and rows[..end] == rows[..start] + rows[start..end]
    start = end
  }

  piles
}

pub spec fn rows_of(piles: [Pile]) -> [Item] { piles.flat_map(pile => pile.rows) }

// Whether each pile has the parts of its class.
pub spec fn are_dealt(piles: [Pile], parts: [Part], ladder: Ladder) -> Bool {
  piles.size == ladder.lasts.size + 1 and every class, pile in piles {
    pile.parts == parts_at(parts, ladder, class) and pile.adds_up()
  }
}

pub spec fn parts_at(parts: [Part], ladder: Ladder, class: Int) -> [Part] {
  parts.filter(part => ladder.place(part) == class)
}

pub spec fn Pile.adds_up(self) -> Bool {
  @total == total_of(@parts)
    and @total == total_of(@rows)
    and @rows.size == rows_in(@parts)
    and cover(@parts, @rows)
    and is_cutoff(@parts, @cutoff)
}

pub spec fn is_cutoff(parts: [Part], cutoff: i128?) -> Bool {
  match cutoff {
    none => parts.is_empty()
    some(lowest) =>
      parts.any(part => part.value == lowest) and parts.all(part => part.value >= lowest)
  }
}
