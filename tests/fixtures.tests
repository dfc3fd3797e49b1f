// What the tests by part share: lists of rows, and short forms of an answer to compare.

import abc { Item, PartSplit }
import random
import ../inner/stock { Shape, listed, stock }

pub const most = Int.max_value()

// Returns each class's part numbers, count of rows, total and cutoff.
pub fn outline(split: PartSplit) -> List<(List<Int>, Int, i128, i128?)> {
  split.classes().map(class => {
    (class.parts.map(part => part.number).sorted(), class.rows.size, class.total, class.cutoff)
  })
}

// Returns each warehouse's number and total, with its count of rows and their value in each class.
pub fn figures(split: PartSplit) -> List<(Int, i128, List<(Int, i128)>)> {
  split.warehouses().map(site => {
    (site.number, site.total, site.classes.map(tally => (tally.row_count, tally.value)))
  })
}

// Parts 1 to 5 are worth 600, 250, 100, 40 and 10, and have 3, 1, 1, 2 and 1 rows.
pub fn thinly_spread() -> List<Item> {
  listed([(1, 200, 1), (2, 250, 1), (4, 25, 1), (1, 200, 2)])
    + listed([(3, 100, 2), (1, 200, 3), (4, 15, 3), (5, 10, 3)])
}

pub fn many_far_apart() -> List<Item> {
  List.filled_by(1_000_000, at => {
    Item { number: (at % 200_000 + 1) << 32, value: 1, warehouse: at / 200_000 + 1 }
  })
}

pub type ValidLimit = Int where it >= 0

pub type Spacing = consecutive | high_bits | scattered | every_scale | both_ends

fn Spacing.numbers(self, count: Size, edit rng: random.Rng) -> List<Int> {
  List.filled_by(count, at => match self {
    :consecutive => at - count / 2
    :high_bits => at << 40
    :scattered => Int.wrap(rng.next())
    :every_scale => Int.wrap(rng.next()) >> rng.below(64)
    :both_ends => if at % 2 == 0 { most - at / 2 } else { Int.min_value() + at / 2 }
  })
}

// Made-up stock, whose item and warehouse numbers have the same kind of spacing.
pub data Company {
  shape: Shape,
  spacing: Spacing,
  rows_per_part: Int where it > 0,
  rows_per_warehouse: Int where it > 0,
  seed: Int,
}

pub fn Company.rows(self, size: Size) -> List<Item> {
  var rng = random.new(@seed), rows = stock(@shape, size, @seed)
  numbers = @spacing.numbers(size / @rows_per_part + 1, edit rng)
  warehouses = @spacing.numbers(size / @rows_per_warehouse + 1, edit rng)
  for edit row in rows {
    row.number = numbers[rng.below(numbers.size)]
    row.warehouse = warehouses[rng.below(warehouses.size)]
  }

  rows
}
