import ./routes { plan_routes }

test "any swaps have the effect of making them one by one" (steps: List<(u8, u8, u8)>) {
  swaps = steps.map(((front, gap, size)) => {
    Swap { front, back: Size(front) + size % 16 + gap, size: size % 16 }
  })

  var items = List.filled_by(600, number => Item { number, value: 0 })
  var expected = copy items
  for each in reverse swaps {
    for offset in 0..each.size { expected.swap(each.front + offset, each.back + offset) }
  }

  make_swaps(edit items, swaps)
  expect items == expected
}

// Small trades would still give the right answer, but on one core.
test "evenly mixed lanes take one trade for each pair of lanes" {
  var swaps = plan_routes(List.filled(4, List<Size>.filled(40, 50_000))).swaps, trades = 0
  while swaps.size > 0 {
    swaps.truncate(last_trade(swaps))
    trades += 1
  }

  expect trades <= 6
}
