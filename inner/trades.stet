// Makes the swaps between lanes that routes.stet plans, on several cores.

part proofs/trades

import parallel
import ./item { Item }
import ./routes { Swap, destination }

// A trade is halved among the cores until each half has at most this many items.
pub const max_trade_size = 32_768

// Makes the swaps from the last to the first. Those that are in rising order don't touch each
// other's items, so they're made together, as one trade.
pub fn make_swaps(edit items: [Item], swaps: [Swap]) {
  proved require every each in swaps { each.fits(items.size) }

  claim is_permutation(items, old items)
  claim are_moved(items, old items, swaps)

  var end = swaps.size
  while end > 0 {
    decreases end

    start = last_trade(swaps[..end])
    spec before = items
    make_trade(edit items, swaps[start..end])
    proof one_more_trade(items, before, old items, swaps, start, end)
    end = start
  }
}

fn make_trade(edit items: [Item], swaps: [Swap]) {
  require swaps.size > 0
  proved require are_rising(swaps)
  proved require every each in swaps {
    each.fits(items.size) and each.front + each.size <= swaps[0].back <= each.back
  }

  claim is_permutation(items, old items)
  claim are_moved(items, old items, swaps)

  middle = swaps[0].back

  // allow(slow-guard): it takes less time than the swaps do.
  trade(edit items[..middle], 0, edit items[middle..], middle, swaps)
  proof trade_follows_plan(items, old items, middle, swaps)
}

// Whether each item is at its destination.
pub spec fn are_moved(items: [Item], before: [Item], swaps: [Swap]) -> Bool {
  every at, item in items {
    any from, given in before { item == given and destination(swaps, from) == at }
  }
}

// Returns where the last trade starts.
fn last_trade(swaps: [Swap]) -> Size {
  require swaps.size > 0
  proved require every each in swaps { each.front + each.size <= each.back }

  claim result < swaps.size and are_rising(swaps[result..])
  claim every each in swaps[result..] { each.front + each.size <= swaps[result].back <= each.back }

  var start = swaps.size - 1
  front_end = swaps[start].front + swaps[start].size
  while start > 0
      and swaps[start - 1].is_before(swaps[start])
      and front_end <= swaps[start - 1].back {
    start -= 1
  }

  start
}

// Makes the swaps between two slices of the list, which start at the given positions in it.
fn trade(
  edit front: [Item],
  front_start: Size,
  edit back: [Item],
  back_start: Size,
  swaps: [Swap],
) {
  decreases swaps.size

  // The prover can't follow a `proved require` through a recursion on several cores, so these are
  // tested as they run. That takes one step for each swap.
  require every at in 1..swaps.size { swaps[at - 1].is_before(swaps[at]) }
  require every each in swaps {
    front_start <= each.front
      and each.front + each.size <= front_start + front.size
      and back_start <= each.back
      and each.back + each.size <= back_start + back.size
  }

  claim is_permutation(front + back, old front + old back)
  claim is_traded(front, back, old front, old back, front_start, back_start, swaps)

  prove are_rising(swaps)
  if swaps.size < 2 or swaps.sum(each => i128(each.size)) <= max_trade_size {
    for each in swaps {
      (a, b) = (each.front - front_start, each.back - back_start)
      swap_items(edit front[a..a + each.size], edit back[b..b + each.size])
    }

    return
  }

  half = swaps.size / 2
  cut = swaps[half]
  front.edit_split(cut.front - front_start, (early_front, late_front) => {
    back.edit_split(cut.back - back_start, (early_back, late_back) => {
      _ = parallel.both_complete(
        () => trade(edit early_front, front_start, edit early_back, back_start, swaps[..half]),
        () => trade(edit late_front, cut.front, edit late_back, cut.back, swaps[half..]),
      )
    })
  })

  proof halves_join(front, back, old front, old back, front_start, back_start, swaps, half)
}

simd fn swap_items(edit these: [Item], edit those: [Item]) {
  require these.size == those.size

  claim these == old those and those == old these

  for at in 0..these.size { swap(edit these[at], edit those[at]) }
}
