// Adds up the parts, which are the rows with one item number, and finds where their classes end.

import ./boundaries { find_boundaries }
import ./item { Item, Ranked, ranks_before }
import ./share { Share, thresholds_for }

// `value` is the exact sum of the part's rows.
pub data Part { number: Int, value: i128, row_count: Int }

pub Part is Ranked {
  worth_bits = 127

  fn worth(self) -> i128 { @value }

  // No two parts of a list have the same number. The count only makes this an order of all Parts.
  fn wins_tie(self, other: Part) -> Bool { (@number, @row_count) < (other.number, other.row_count) }
}

// Returns the parts, lowest number first, of rows that are in that order.
pub fn add_up_parts(rows: [Item]) -> List<Part> {
  var parts = List<Part>(), start = 0
  while start < rows.size {
    part = first_part(rows[start..])
    parts.push(part)
    start += part.row_count
  }

  parts
}

fn first_part(rows: [Item]) -> Part {
  number = rows[0].number
  var value: i128 = 0, row_count = 0
  while row_count < rows.size and rows[row_count].number == number {
    value += rows[row_count].value
    row_count += 1
  }

  Part { number, value, row_count }
}

// Where the classes end. For each share, it has the lowest-ranked part that's needed to reach it,
// or none if no part is.
pub type Ladder { lasts: List<Part?> }

// The selection rearranges the parts, so it works on a copy.
pub fn Ladder.new(parts: [Part], total: i128, shares: [Share]) -> Ladder {
  var selected = copy parts
  ends = find_boundaries(edit selected, total, thresholds_for(shares, total), ranks_before)
  Ladder { lasts: ends.map(end => selected[..end.size].last()) }
}

pub fn Ladder.class_count(self) -> Int { @lasts.size + 1 }

// A part's class is the number of boundaries that are ahead of it.
pub fn Ladder.class_of(self, part: Part) -> Int {
  @lasts.partition_point(last => is_past(part, last))
}

fn is_past(part: Part, last: Part?) -> Bool {
  if last is some(needed) { ranks_before(needed, part) } else { true }
}
