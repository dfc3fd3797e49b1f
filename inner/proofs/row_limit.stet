// Why the selection by rows keeps just the parts that fit.

part of row_limit

spec fn counted_down_to(parts: [Part], last: Part?) -> [Counted] {
  parts.filter_map(part => if is_past(part, last) { none } else { Counted { part } })
}

spec fn counted_rows(top: [Counted], last: Part?) -> Int {
  top.sum(each => if is_past(each.part, last) { 0 } else { each.part.row_count })
}

// Down to any part of the top class, it has the same rows as the whole list.
proof fn top_has_leading_rows(parts: [Part], last: Part?, sooner: Part?) {
  require if sooner is some(part) { not is_past(part, last) }

  spec top = counted_down_to(parts, last)
  claim counted_rows(top, sooner) == rows_down_to(parts, sooner)
  claim rows_down_to(parts, sooner) <= rows_down_to(parts, last) <= rows_in(parts)
  claim total_of(top) == rows_down_to(parts, last)

  if parts.size > 0 { top_has_leading_rows(parts[..parts.size - 1], last, sooner) }
}

proof fn top_has_leading_parts(parts: [Part], last: Part?) {
  require numbers_rise(parts)

  spec top = counted_down_to(parts, last)
  claim every each in top { parts.has(each.part) and not is_past(each.part, last) }
  claim every part in parts { is_past(part, last) or top.has(Counted { part }) }
  claim top.all_distinct(each => each.part.number)

  if parts.size > 0 { top_has_leading_parts(parts[..parts.size - 1], last) }
}

proof fn top_is_counted(parts: [Part], last: Part?, top: [Counted]) {
  require top == counted_down_to(parts, last)

  claim total_of(top) == rows_down_to(parts, last) and total_of(top) <= rows_in(parts)
  claim every part in parts {
    is_past(part, last) or rows_down_to(parts, part) <= total_of(top)
  }
}

// The parts ahead of the first that passes the limit are just those that fit.
proof fn kept_parts_fit(
  parts: [Part],
  last: Part?,
  top: [Counted],
  size: Int,
  row_count: Int,
  last_kept: Part?,
  limit: Int,
) {
  require numbers_rise(parts), is_permutation(top, counted_down_to(parts, last))
  require limit >= 0, is_boundary(top, limit + 1, size, row_count)
  require is_last_of(top[..size - 1], last_kept)

  claim is_last_to_fit(parts, last_kept, last, limit)
  claim if last_kept is some(part) { not is_past(part, last) }

  top_has_leading_parts(parts, last)
  first_moved = top[size - 1].part
  leading_rows(parts, last, top, size, first_moved)

  // The count only grows down the ranking, so these two settle every other part.
  prove rows_down_to(parts, last_kept) <= limit < rows_down_to(parts, first_moved)
  prove every part in parts {
    is_past(part, last_kept) == (is_past(part, last) or rows_down_to(parts, part) > limit)
  } by {
    if is_past(part, last_kept) and not is_past(part, last) {
      top_has_leading_rows(parts, part, first_moved)
    }
  }
}

proof fn leading_rows(parts: [Part], last: Part?, top: [Counted], size: Int, sooner: Part?) {
  require is_permutation(top, counted_down_to(parts, last)), 0 <= size <= top.size
  require if sooner is some(part) { not is_past(part, last) }
  require every at, each in top { is_past(each.part, sooner) == (at >= size) }

  claim rows_down_to(parts, sooner) == total_of(top[..size])

  top_has_leading_rows(parts, last, sooner)
  prove counted_rows(top[..size], sooner) == total_of(top[..size])
}
