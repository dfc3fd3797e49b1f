// Why a boundary's last part is enough to tell which parts are before it.

part of ladders

// No two parts tie, so those that aren't past a boundary's last are just those before the boundary.
proof fn boundary_has_last_needed(
  parts: [Part],
  selected: [Part],
  amount: Int,
  size: Int,
  total: Int,
  last: Part?,
) {
  require numbers_rise(parts), is_permutation(selected, parts)
  require is_boundary(selected, amount, size, total)
  require if size > 0 { last == selected[size - 1] } else { last is none }

  claim is_last_needed(parts, last, amount)

  prove every at, part in selected { is_past(part, last) == (at >= size) }
  prove worth_down_to(selected[..size], last) == total
}
