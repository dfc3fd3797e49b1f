// Lemmas about adding up parts, and about where their classes end.

part of parts

// In a sorted list, a run has all the rows of its number.
proof fn run_is_whole(part: Part, rows: [Item], start: Int) {
  spec end = start + part.row_count

  require are_by_number(rows), part.is_run(rows, start)
  require every row in rows[..start] { row.number != part.number }
  require end == rows.size or rows[end].number != part.number

  claim part.describes(rows)

  prove rows[start].number == part.number
  prove rows[..start].filter(row => row.number == part.number) == []
  prove rows[end..].filter(row => row.number == part.number) == []
}

// No two parts tie, so those that aren't past a boundary's last are just those before the boundary.
proof fn boundary_has_last_needed(
  parts: [Part],
  selected: [Part],
  amount: Int,
  size: Int,
  total: Int,
  last: Part?,
) {
  require numbers_rise(parts), is_permutation(selected, parts)
  require is_boundary(selected, amount, size, total)
  require if size > 0 { last == selected[size - 1] } else { last is none }

  claim is_last_needed(parts, last, amount)

  prove every at, part in selected { is_past(part, last) == (at >= size) }
  prove worth_down_to(selected[..size], last) == total
}
