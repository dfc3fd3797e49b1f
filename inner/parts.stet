// Adds up the parts, which are the rows with one item number, and finds where their classes end.

part proofs/parts

import ./boundaries { find_boundaries, is_boundary }
import ./item { Item, Ranked, has_no_negative, max_total, ranks_before, total_of }
import ./partition { sum_weights }
import ./share { Share, amount_for, thresholds_for }

// `value` is the exact sum of the part's rows.
pub data Part { number: Int, value: i128, row_count: Size }

pub Part is Ranked {
  weight_bits = 127

  fn weight(self) -> i128 { @value }
  fn rank_key(self) -> i128 { @value }

  // No two parts of a list have the same number. The count only makes this an order of all Parts.
  fn wins_tie(self, other: Part) -> Bool { (@number, @row_count) < (other.number, other.row_count) }
}

// Returns the parts, lowest number first, of rows that are in that order.
pub fn add_up_parts(rows: [Item]) -> List<Part> {
  proved require are_by_number(rows) and has_no_negative(rows)

  claim are_parts(result, rows) and are_runs(result, rows)
  claim total_of(result) == total_of(rows) and has_no_negative(result)

  var parts = List<Part>(), start = 0
  while start < rows.size {
    invariant 0 <= start <= rows.size and start == rows_in(parts)
    invariant total_of(parts) == total_of(rows[..start]) and has_no_negative(parts)
    invariant every at, each in parts { each.is_run(rows, rows_in(parts[..at])) }
    invariant numbers_rise(parts) and every each in parts { each.describes(rows) }
    invariant cover(parts, rows[..start])
    invariant start == rows.size or every each in parts { each.number < rows[start].number }
    decreases rows.size - start

    part = first_part(rows[start..])
    proof run_is_whole(part, rows, start)
    parts.push(part)
    start += part.row_count
  }

  parts
}

fn first_part(rows: [Item]) -> Part {
  require rows.size > 0

  claim result.is_run(rows, 0)
  claim result.row_count == rows.size or rows[result.row_count].number != result.number

  number = rows[0].number
  var value: i128 = 0, row_count = 0
  while row_count < rows.size and rows[row_count].number == number {
    value += rows[row_count].value
    row_count += 1
  }

  Part { number, value, row_count }
}

// Where the classes end. For each share, it has the lowest-ranked part that's needed to reach it,
// or none if no part is. `limit_top` may then end the first class sooner.
pub type Ladder { pub readonly lasts: List<Part?> }
  claim every late in 0..@lasts.size {
    every early in 0..late {
      if @lasts[early] is some(needed) { not is_past(needed, @lasts[late]) }
    }
  }

// The selection rearranges the parts, so it works on a copy.
pub fn Ladder.new(parts: [Part], total: i128, shares: [Share]) -> Ladder {
  proved require numbers_rise(parts) and has_no_negative(parts) and shares.is_sorted()
  proved require total == total_of(parts) and total <= max_total

  claim result.describes(parts, shares)

  var selected = copy parts
  thresholds = thresholds_for(shares, total)
  ends = find_boundaries(edit selected, total, thresholds, ranks_before)
  lasts = ends.map(end => if end.size > 0 { selected[end.size - 1] } else { none })
  prove every at, last in lasts { is_last_needed(parts, last, thresholds[at]) } by {
    boundary_has_last_needed(parts, selected, thresholds[at], ends[at].size, ends[at].total, last)
  }

  Ladder { lasts }
}

// Ends the top class before the first of its ranked parts that would take it past the limit. So no
// part is split, and none stays while a better one moves down.
pub fn Ladder.limit_top(edit self, parts: [Part], limit: Int) {
  proved require numbers_rise(parts) and rows_in(parts) <= 1 << 48 and limit >= 0

  claim @limits(old self, parts, limit)

  if @lasts.is_empty() { return }

  last = @lasts[0]
  var top = parts.filter_map(part => if is_past(part, last) { none } else { Counted { part } })
  proof top_is_counted(parts, last, top)
  row_count = sum_weights(top)
  if row_count <= limit { return }

  // The shortest run that has too many rows ends with the first part that doesn't fit.
  too_long = find_boundaries(edit top, row_count, [i128(limit) + 1], ranks_before)[0]
  last_kept = lowest_ranked(top[..too_long.size - 1])
  proof kept_parts_fit(parts, last, top, too_long.size, too_long.total, last_kept, limit)
  @lasts[0] = last_kept
}

// A part that ranks as usual, but whose rows the selection adds up in place of its value.
data Counted { part: Part }

Counted is Ranked {
  weight_bits = 63

  fn weight(self) -> i128 { @part.row_count }
  fn rank_key(self) -> i128 { @part.rank_key() }
  fn wins_tie(self, other: Counted) -> Bool { @part.wins_tie(other.part) }
}

fn lowest_ranked(kept: [Counted]) -> Part? {
  claim is_last_of(kept, result)

  var last: Part? = none
  for each in kept {
    if is_past(each.part, last) { last = each.part }
  }

  last
}

pub fn Ladder.class_count(self) -> Int { @lasts.size + 1 }

// A part's class is the number of boundaries that are ahead of it.
pub fn Ladder.class_of(self, part: Part) -> Int {
  claim result == @place(part)

  @lasts.partition_point(last => is_past(part, last))
}

pub fn is_past(part: Part, last: Part?) -> Bool {
  if last is some(needed) { ranks_before(needed, part) } else { true }
}

// The claims above are written in terms of these definitions, which are never compiled.

pub spec fn are_by_number(rows: [Item]) -> Bool {
  every late in 0..rows.size {
    every early in 0..late { rows[early].number <= rows[late].number }
  }
}

pub spec fn numbers_rise(parts: [Part]) -> Bool {
  every late in 0..parts.size {
    every early in 0..late { parts[early].number < parts[late].number }
  }
}

// Whether these are all the parts of the rows, lowest number first.
pub spec fn are_parts(parts: [Part], rows: [Item]) -> Bool {
  numbers_rise(parts) and cover(parts, rows) and every part in parts { part.describes(rows) }
}

// Whether the part has the count and the exact sum of the rows with its number, and there are some.
pub spec fn Part.describes(self, rows: [Item]) -> Bool {
  own = rows.filter(row => row.number == @number)
  own.size > 0 and @row_count == own.size and @value == own.sum(row => row.value)
}

// Whether each row's part is among these.
pub spec fn cover(parts: [Part], rows: [Item]) -> Bool {
  every row in rows { parts.any(part => part.number == row.number) }
}

// Whether the rows are in the order of these parts.
pub spec fn are_runs(parts: [Part], rows: [Item]) -> Bool {
  rows_in(parts) == rows.size
    and every at, part in parts { part.is_run(rows, rows_in(parts[..at])) }
}

pub spec fn Part.is_run(self, rows: [Item], start: Int) -> Bool {
  end = start + @row_count
  0 <= start < end <= rows.size
    and @value == total_of(rows[start..end])
    and every at in start..end { rows[at].number == @number }
}

pub spec fn rows_in(parts: [Part]) -> Int {
  claim result >= 0

  parts.sum(part => part.row_count)
}

pub spec fn Ladder.describes(self, parts: [Part], shares: [Share]) -> Bool {
  @lasts.size == shares.size and every at, last in @lasts {
    is_last_needed(parts, last, amount_for(shares[at], total_of(parts)))
  }
}

// Whether this is `unlimited`, but with only those parts in its top class that fit within any limit
// along with all that outrank them.
pub spec fn Ladder.limits(self, unlimited: Ladder, parts: [Part], limit: Int?) -> Bool {
  allowed = limit else return @lasts == unlimited.lasts
  @lasts.size == unlimited.lasts.size
    and (every at in 1..@lasts.size { @lasts[at] == unlimited.lasts[at] })
    and (@lasts.is_empty() or is_last_to_fit(parts, @lasts[0], unlimited.lasts[0], allowed))
}

pub spec fn is_last_to_fit(parts: [Part], last_kept: Part?, last: Part?, limit: Int) -> Bool {
  rows_down_to(parts, last_kept) <= limit and every part in parts {
    is_past(part, last_kept) == (is_past(part, last) or rows_down_to(parts, part) > limit)
  }
}

spec fn is_last_of(kept: [Counted], last: Part?) -> Bool {
  (every each in kept { not is_past(each.part, last) })
    and if last is some(lowest) { kept.has(Counted { part: lowest }) }
}

// Returns what `class_of` does.
pub spec fn Ladder.place(self, part: Part) -> Int {
  opaque

  claim 0 <= result <= @lasts.size
  claim every at, last in @lasts { is_past(part, last) == (at < result) }

  @lasts.find_where(last => not is_past(part, last)) else @lasts.size
}

pub spec fn is_last_needed(parts: [Part], last: Part?, amount: Int) -> Bool {
  reached = worth_down_to(parts, last)
  amount <= reached and if last is some(needed) { reached - needed.value < amount }
}

pub spec fn worth_down_to(parts: [Part], last: Part?) -> Int {
  parts.sum(part => if is_past(part, last) { 0 } else { part.value })
}

pub spec fn rows_down_to(parts: [Part], last: Part?) -> Int {
  parts.sum(part => if is_past(part, last) { 0 } else { part.row_count })
}
