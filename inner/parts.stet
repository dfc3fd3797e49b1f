// Adds up the parts, which are the rows with one item number.

part proofs/parts

import ./item { Item, Ranked, has_no_negative, total_of }

// `value` is the exact sum of the part's rows.
pub data Part { number: Int, value: i128, row_count: Size }

pub Part is Ranked {
  weight_bits = 127

  fn weight(self) -> i128 { @value }
  fn rank_key(self) -> i128 { @value }

  // No two parts of a list have the same number. The count only makes this an order of all Parts.
  fn wins_tie(self, other: Part) -> Bool { (@number, @row_count) < (other.number, other.row_count) }
}

// Returns the parts, lowest number first, of rows that are in that order.
pub fn add_up_parts(rows: [Item]) -> List<Part> {
  proved require are_by_number(rows) and has_no_negative(rows)

  claim are_parts(result, rows) and are_runs(result, rows)
  claim total_of(result) == total_of(rows) and has_no_negative(result)

  var parts = List<Part>(), start = 0
  while start < rows.size {
    invariant 0 <= start <= rows.size and start == rows_in(parts)
    invariant total_of(parts) == total_of(rows[..start]) and has_no_negative(parts)
    invariant every at, each in parts { each.is_run(rows, rows_in(parts[..at])) }
    invariant numbers_rise(parts) and every each in parts { each.describes(rows) }
    invariant cover(parts, rows[..start])
    invariant start == rows.size or every each in parts { each.number < rows[start].number }
    decreases rows.size - start

    part = first_part(rows[start..])
    proof run_is_whole(part, rows, start)
    parts.push(part)
    start += part.row_count
  }

  parts
}

fn first_part(rows: [Item]) -> Part {
  require rows.size > 0

  claim result.is_run(rows, 0)
  claim result.row_count == rows.size or rows[result.row_count].number != result.number

  number = rows[0].number
  var value: i128 = 0, row_count = 0
  while row_count < rows.size and rows[row_count].number == number {
    value += rows[row_count].value
    row_count += 1
  }

  Part { number, value, row_count }
}

// The claims above are written in terms of these definitions, which are never compiled.

pub spec fn are_by_number(rows: [Item]) -> Bool {
  every late in 0..rows.size {
    every early in 0..late { rows[early].number <= rows[late].number }
  }
}

pub spec fn numbers_rise(parts: [Part]) -> Bool {
  every late in 0..parts.size {
    every early in 0..late { parts[early].number < parts[late].number }
  }
}

// Whether these are all the parts of the rows, lowest number first.
pub spec fn are_parts(parts: [Part], rows: [Item]) -> Bool {
  numbers_rise(parts) and cover(parts, rows) and every part in parts { part.describes(rows) }
}

// Whether the part has the count and the exact sum of the rows with its number, and there are some.
pub spec fn Part.describes(self, rows: [Item]) -> Bool {
  own = rows.filter(row => row.number == @number)
  own.size > 0 and @row_count == own.size and @value == own.sum(row => row.value)
}

// Whether each row's part is among these.
pub spec fn cover(parts: [Part], rows: [Item]) -> Bool {
  every row in rows { parts.any(part => part.number == row.number) }
}

// Whether the rows are in the order of these parts.
pub spec fn are_runs(parts: [Part], rows: [Item]) -> Bool {
  rows_in(parts) == rows.size
    and every at, part in parts { part.is_run(rows, rows_in(parts[..at])) }
}

pub spec fn Part.is_run(self, rows: [Item], start: Int) -> Bool {
  end = start + @row_count
  0 <= start < end <= rows.size
    and @value == total_of(rows[start..end])
    and every at in start..end { rows[at].number == @number }
}

pub spec fn rows_in(parts: [Part]) -> Int {
  claim result >= 0

  parts.sum(part => part.row_count)
}
