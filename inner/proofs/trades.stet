// Why a trade, in whatever order its swaps are made, takes each item where the plan says.

part of trades

spec fn are_rising(swaps: [Swap]) -> Bool {
  every late in 0..swaps.size {
    every early in 0..late {
      swaps[early].front + swaps[early].size <= swaps[late].front
        and swaps[early].back + swaps[early].size <= swaps[late].back
    }
  }
}

// Whether each swap has been made between two slices of the list, and nothing else has moved.
spec fn is_traded(
  front: [Item],
  back: [Item],
  front_was: [Item],
  back_was: [Item],
  front_start: Int,
  back_start: Int,
  swaps: [Swap],
) -> Bool {
  front.size == front_was.size
    and back.size == back_was.size
    and (every at, item in front {
      every each in swaps {
        if each.front <= front_start + at < each.front + each.size {
          back_was.get(front_start + at - each.front + each.back - back_start) == item
        }
      }
    })
    and (every at, item in back {
      every each in swaps {
        if each.back <= back_start + at < each.back + each.size {
          front_was.get(back_start + at - each.back + each.front - front_start) == item
        }
      }
    })
    and (every at, item in front {
      item == front_was[at]
        or any each in swaps { each.front <= front_start + at < each.front + each.size }
    })
    and every at, item in back {
      item == back_was[at]
        or any each in swaps { each.back <= back_start + at < each.back + each.size }
    }
}

proof fn halves_join(
  front: [Item],
  back: [Item],
  front_was: [Item],
  back_was: [Item],
  front_start: Int,
  back_start: Int,
  swaps: [Swap],
  half: Int,
) {
  require 0 <= half < swaps.size,
    are_rising(swaps),
    front.size == front_was.size,
    back.size == back_was.size

  spec a = swaps[half].front - front_start
  spec b = swaps[half].back - back_start

  require 0 <= a <= front.size, 0 <= b <= back.size
  require is_traded(
    front[..a],
    back[..b],
    front_was[..a],
    back_was[..b],
    front_start,
    back_start,
    swaps[..half],
  )
  require is_traded(
    front[a..],
    back[b..],
    front_was[a..],
    back_was[b..],
    front_start + a,
    back_start + b,
    swaps[half..],
  )
  require is_permutation(front[..a] + back[..b], front_was[..a] + back_was[..b])
  require is_permutation(front[a..] + back[b..], front_was[a..] + back_was[b..])

  claim is_traded(front, back, front_was, back_was, front_start, back_start, swaps)
  claim is_permutation(front + back, front_was + back_was)
}

proof fn destinations_join(later: [Swap], sooner: [Swap], place: Int) {
  decreases sooner.size

  claim destination(later + sooner, place) == destination(later, destination(sooner, place))

  if sooner.last() is some(first) {
    destinations_join(later, sooner[..sooner.size - 1], first.partner_of(place))
  }
}

// In a trade, at most one swap touches a place.
proof fn trade_moves_once(swaps: [Swap], middle: Int, place: Int) {
  require are_rising(swaps), every each in swaps { each.front + each.size <= middle <= each.back }
  decreases swaps.size

  claim every each in swaps {
    if each.partner_of(place) != place { destination(swaps, place) == each.partner_of(place) }
  }

  claim destination(swaps, place) == place or any each in swaps { each.partner_of(place) != place }

  if swaps.last() is some(first) {
    rest = swaps[..swaps.size - 1]
    trade_moves_once(rest, middle, first.partner_of(place))
  }
}

proof fn trade_follows_plan(items: [Item], before: [Item], middle: Int, swaps: [Swap]) {
  require 0 <= middle <= items.size, items.size == before.size, are_rising(swaps)
  require every each in swaps { each.front + each.size <= middle <= each.back }
  require is_traded(
    items[..middle],
    items[middle..],
    before[..middle],
    before[middle..],
    0,
    middle,
    swaps,
  )

  claim every at, item in items {
    before.get(destination(swaps, at)) == item and destination(swaps, destination(swaps, at)) == at
  } by {
    trade_moves_once(swaps, middle, at)
    trade_moves_once(swaps, middle, destination(swaps, at))
  }
}

// Whether the first `left` swaps will take each item where all of them would have.
spec fn are_on_their_way(items: [Item], before: [Item], swaps: [Swap], left: Int) -> Bool {
  0 <= left <= swaps.size and every at, item in items {
    any from, given in before {
      item == given and destination(swaps, from) == destination(swaps[..left], at)
    }
  }
}

proof fn one_more_trade(
  items: [Item],
  before: [Item],
  given: [Item],
  swaps: [Swap],
  start: Int,
  end: Int,
) {
  require 0 <= start <= end,
    are_on_their_way(before, given, swaps, end),
    are_moved(items, before, swaps[start..end])

  claim are_on_their_way(items, given, swaps, start)

  prove every from in 0..before.size {
    destination(swaps[..end], from)
      == destination(swaps[..start], destination(swaps[start..end], from))
  } by {
    destinations_join(swaps[..start], swaps[start..end], from)
  }
}
