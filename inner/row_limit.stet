// Keeps the top class within a limit on its rows, by a second selection among that class's parts.

part proofs/row_limit

import ./boundaries { find_boundaries, is_boundary }
import ./item { Ranked, max_items, ranks_before, total_of }
import ./ladders { Ladder, is_past }
import ./partition { sum_weights }
import ./parts { Part, numbers_rise, rows_in }

// Ends the top class before the first of its ranked parts that would take it past the limit. So no
// part is split, and none stays while a better one moves down.
pub fn limit_top(edit ladder: Ladder, parts: [Part], limit: Int) {
  proved require numbers_rise(parts) and rows_in(parts) <= max_items and limit >= 0

  claim is_limited(ladder, old ladder, parts, limit)

  if ladder.lasts.is_empty() { return }

  last = ladder.lasts[0]
  var top = parts.filter_map(part => if is_past(part, last) { none } else { Counted { part } })
  proof top_is_counted(parts, last, top)
  row_count = sum_weights(top)
  if row_count <= limit { return }

  // The shortest run that has too many rows ends with the first part that doesn't fit.
  too_long = find_boundaries(edit top, row_count, [i128(limit) + 1], ranks_before)[0]
  last_kept = lowest_ranked(top[..too_long.size - 1])
  proof kept_parts_fit(parts, last, top, too_long.size, too_long.total, last_kept, limit)
  ladder.shorten_top(last_kept)
}

// A part that ranks as usual, but whose rows the selection adds up in place of its value.
data Counted { part: Part }

Counted is Ranked {
  weight_bits = 63

  fn weight(self) -> i128 { @part.row_count }
  fn rank_key(self) -> i128 { @part.rank_key() }
  fn wins_tie(self, other: Counted) -> Bool { @part.wins_tie(other.part) }
}

fn lowest_ranked(kept: [Counted]) -> Part? {
  claim is_last_of(kept, result)

  var last: Part? = none
  for each in kept {
    if is_past(each.part, last) { last = each.part }
  }

  last
}

// The claims above are written in terms of these definitions, which are never compiled.

// Whether `ladder` is `unlimited`, but with only those parts in its top class that fit within any
// limit along with all that outrank them.
pub spec fn is_limited(ladder: Ladder, unlimited: Ladder, parts: [Part], limit: Int?) -> Bool {
  allowed = limit else return ladder.lasts == unlimited.lasts
  ladder.lasts.size == unlimited.lasts.size
    and (every at in 1..ladder.lasts.size { ladder.lasts[at] == unlimited.lasts[at] })
    and (ladder.lasts.is_empty()
      or is_last_to_fit(parts, ladder.lasts[0], unlimited.lasts[0], allowed))
}

pub spec fn is_last_to_fit(parts: [Part], last_kept: Part?, last: Part?, limit: Int) -> Bool {
  rows_down_to(parts, last_kept) <= limit and every part in parts {
    is_past(part, last_kept) == (is_past(part, last) or rows_down_to(parts, part) > limit)
  }
}

spec fn is_last_of(kept: [Counted], last: Part?) -> Bool {
  (every each in kept { not is_past(each.part, last) })
    and if last is some(lowest) { kept.has(Counted { part: lowest }) }
}

pub spec fn rows_down_to(parts: [Part], last: Part?) -> Int {
  parts.sum(part => if is_past(part, last) { 0 } else { part.row_count })
}
