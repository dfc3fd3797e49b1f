// Finds where the parts' classes end, and from that the class of any part.

part proofs/ladders

import ./boundaries { find_boundaries, is_boundary }
import ./item { has_no_negative, max_total, ranks_before, total_of }
import ./parts { Part, numbers_rise }
import ./share { Share, amount_for, thresholds_for }

// Where the classes end. For each share, it has the lowest-ranked part that's needed to reach it,
// or none if no part is. `shorten_top` may then end the first class sooner.
pub type Ladder { pub readonly lasts: List<Part?> }
  claim every late in 0..@lasts.size {
    every early in 0..late {
      if @lasts[early] is some(needed) { not is_past(needed, @lasts[late]) }
    }
  }

// The selection rearranges the parts, so it works on a copy.
pub fn Ladder.new(parts: [Part], total: i128, shares: [Share]) -> Ladder {
  proved require numbers_rise(parts) and has_no_negative(parts) and shares.is_sorted()
  proved require total == total_of(parts) and total <= max_total

  claim result.describes(parts, shares)

  var selected = copy parts
  thresholds = thresholds_for(shares, total)
  ends = find_boundaries(edit selected, total, thresholds, ranks_before)
  lasts = ends.map(end => if end.size > 0 { selected[end.size - 1] } else { none })
  prove every at, last in lasts { is_last_needed(parts, last, thresholds[at]) } by {
    boundary_has_last_needed(parts, selected, thresholds[at], ends[at].size, ends[at].total, last)
  }

  Ladder { lasts }
}

// Ends the top class at one of its parts, or empties it. The second class takes the rest.
pub fn Ladder.shorten_top(edit self, last_kept: Part?) {
  require @lasts.size > 0
  proved require if last_kept is some(part) { not is_past(part, @lasts[0]) }

  claim @lasts == (old @lasts).with_item_at(0, last_kept)

  @lasts[0] = last_kept
}

pub fn Ladder.class_count(self) -> Int { @lasts.size + 1 }

// A part's class is the number of boundaries that are ahead of it.
pub fn Ladder.class_of(self, part: Part) -> Int {
  claim result == @place(part)

  @lasts.partition_point(last => is_past(part, last))
}

pub fn is_past(part: Part, last: Part?) -> Bool {
  if last is some(needed) { ranks_before(needed, part) } else { true }
}

// The claims above are written in terms of these definitions, which are never compiled.

pub spec fn Ladder.describes(self, parts: [Part], shares: [Share]) -> Bool {
  @lasts.size == shares.size and every at, last in @lasts {
    is_last_needed(parts, last, amount_for(shares[at], total_of(parts)))
  }
}

// Returns what `class_of` does.
pub spec fn Ladder.place(self, part: Part) -> Int {
  opaque

  claim 0 <= result <= @lasts.size
  claim every at, last in @lasts { is_past(part, last) == (at < result) }

  @lasts.find_where(last => not is_past(part, last)) else @lasts.size
}

pub spec fn is_last_needed(parts: [Part], last: Part?, amount: Int) -> Bool {
  reached = worth_down_to(parts, last)
  amount <= reached and if last is some(needed) { reached - needed.value < amount }
}

pub spec fn worth_down_to(parts: [Part], last: Part?) -> Int {
  parts.sum(part => if is_past(part, last) { 0 } else { part.value })
}
