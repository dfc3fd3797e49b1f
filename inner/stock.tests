// Made-up stock for the tests, in the shapes that tend to trouble a selection.

import random
import ./item { Item }

pub type Shape =
  | uniform
  | long_tail
  | one_giant
  | huge
  | mostly_zero
  | few_values
  | same_value
  | repeated_entries
  | identical
  | rising
  | falling
  | peak
  | sawtooth

// This is long enough for several rounds of a search, and short enough to try many times.
pub type StockSize = Int where 0 <= it <= 1500

pub fn stock(shape: Shape, size: Size, seed: Int) -> List<Item> {
  var rng = random.new(seed)
  var numbers = List.filled_by(size, at => at - size / 2)
  rng.shuffle(edit numbers)

  List.filled_by(size, at => {
    number = match shape {
      :repeated_entries => rng.below(3)
      :identical => 7
      else => numbers[at]
    }

    value = match shape {
      :uniform => rng.below(1_000_000)
      :long_tail => 1_000_000 / (1 + rng.below(size))
      :one_giant => if number == 0 { 1 << 50 } else { rng.below(100) }
      :huge => Int.max_value() - rng.below(1000)
      :mostly_zero => Int(rng.below(20) == 0)
      :few_values | :repeated_entries => rng.below(4)
      :same_value | :identical => 5
      :rising => at
      :falling => size - at
      :peak => min(at, size - at)
      :sawtooth => at % (size.isqrt() + 1)
    }

    Item { number, value, warehouse: if shape is :identical { 0 } else { rng.below(3) } }
  })
}

pub type Order = as_made | backward | by_number | by_number_backward | cheapest_first | by_warehouse

pub fn Order.apply(self, edit items: [Item]) {
  match self {
    :as_made => {}
    :backward => items.reverse()
    :by_number => items.sort_by_int(item => item.number)
    :by_number_backward => items.sort_by_int(item => ~item.number)
    :cheapest_first => items.sort_by_int(item => item.value)
    :by_warehouse => items.sort_by_int(item => item.warehouse)
  }
}

// The ranking, from the spec's words and with none of the package's code.
pub fn ranked(items: [Item]) -> List<Item> {
  items.sorted_by(item => (-i128(item.value), item.number, item.warehouse))
}

pub fn worth(items: [Item]) -> i128 { items.sum(item => i128(item.value)) }

// A row is written (item number, value, warehouse).
pub fn listed(rows: [(Int, Int, Int)]) -> List<Item> {
  rows.map(((number, value, warehouse)) => Item { number, value, warehouse })
}
