// Why a scale's cells follow the ranking.

part of scale

pub proof fn cells_follow_ranks(scale: Scale, a: Item, b: Item) {
  require a.value >= 0, b.value >= 0

  claim if ranks_before(a, b) { scale.cell(a) <= scale.cell_of(b) }

  if ranks_before(a, b) {
    keys_follow_values(b.value, a.value)
    shifts_keep_order(
      scale.top - number_key(a.number),
      scale.top - number_key(b.number),
      scale.shift,
    )
  }
}

proof fn keys_follow_values(low: Int, high: Int) {
  require 0 <= low <= high <= Int.max_value()

  claim value_key(low) <= value_key(high)

  if low > 0 { bits_follow_floats(F64(low), F64(high)) } else { prove F64(low).bits() == 0 }
}

proof fn bits_follow_floats(low: F64, high: F64) {
  require 0.0 < low <= high

  claim low.bits() <= high.bits()
}

proof fn shifts_keep_order(a: Int, b: Int, shift: Shift) {
  claim if a <= b { a >> shift <= b >> shift }
}
