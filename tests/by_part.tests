import abc { Item, Part, PartSplit, Placing, RowLimit, Share, classify_by_part }
import random
import tasks
import ../inner/stock { Order, Shape, StockSize, listed, ranked, stock, worth }

const most = Int.max_value()

// Returns each class's part numbers, count of rows, total and cutoff.
fn outline(split: PartSplit) -> List<(List<Int>, Int, i128, i128?)> {
  split.classes().map(class => {
    (class.parts.map(part => part.number).sorted(), class.rows.size, class.total, class.cutoff)
  })
}

// Returns each warehouse's number and total, with its count of rows and their value in each class.
fn figures(split: PartSplit) -> List<(Int, i128, List<(Int, i128)>)> {
  split.warehouses().map(site => {
    (site.number, site.total, site.classes.map(tally => (tally.row_count, tally.value)))
  })
}

// Parts 1 to 5 are worth 600, 250, 100, 40 and 10, and have 3, 1, 1, 2 and 1 rows.
fn thinly_spread() -> List<Item> {
  listed([(1, 200, 1), (2, 250, 1), (4, 25, 1), (1, 200, 2)])
    + listed([(3, 100, 2), (1, 200, 3), (4, 15, 3), (5, 10, 3)])
}

test "a part that's spread thinly counts as a whole" {
  split = classify_by_part(thinly_spread(), [60, 95])
  expect split.total == 1000
  expect outline(split) == [([1], 3, 600, 600), ([2, 3], 2, 350, 100), ([4, 5], 3, 50, 10)]

  overall = abc.classify(thinly_spread(), [60, 95])
  expect ranked(overall.classes()[0].items) == listed([(2, 250, 1), (1, 200, 1), (1, 200, 2)])
}

test "a lookup gives a part's class, value and count of rows" {
  split = classify_by_part(thinly_spread(), [60, 95])
  expect split.look_up(1) == Placing { class: 0, value: 600, row_count: 3 }
  expect split.look_up(3) == Placing { class: 1, value: 100, row_count: 1 }
  expect split.look_up(4) == Placing { class: 2, value: 40, row_count: 2 }
  expect split.look_up(each(0, 6)) is none
}

test "each warehouse has figures for every class, zeros included" {
  expect figures(classify_by_part(thinly_spread(), [60, 95])) == [
    (1, 475, [(1, 200), (1, 250), (1, 25)]),
    (2, 300, [(1, 200), (1, 100), (0, 0)]),
    (3, 225, [(1, 200), (0, 0), (2, 25)]),
  ]
}

test "ties go by number and repeated rows each count, in every order of the rows" {
  var rows = listed([(9, 50, 1), (8, 25, 1), (7, 20, 2), (8, 25, 1), (7, 30, 5)])
  for at in 1..rows.size { rows.swap(at, each(0..=at)) }
  split = classify_by_part(rows, [33.3333, 33.3334])
  expect outline(split) == [([7], 2, 50, 50), ([8], 2, 50, 50), ([9], 1, 50, 50)]
  expect figures(split)[0] == (1, 100, [(0, 0), (2, 50), (1, 50)])
}

test "a part may be worth more than a row can hold" {
  split = classify_by_part(listed([(1, most, 1), (2, most, 1), (2, most, 2), (2, 2, 3)]), [50])
  value: i128 = 18_446_744_073_709_551_616
  expect split.total == 27_670_116_110_564_327_423
  expect outline(split) == [([2], 3, value, value), ([1], 1, most, most)]
  expect split.classes()[0].parts == [Part { number: 2, value, row_count: 3 }]
  expect split.warehouses()[0].total == 18_446_744_073_709_551_614
}

test "a worthless part is in the last class, but a worthless row goes with its part" {
  split = classify_by_part(listed([(1, 0, 1), (2, 0, 1), (1, 10, 2), (2, 0, 2)]), [0, 100])
  expect outline(split) == [([], 0, 0, none), ([1], 2, 10, 10), ([2], 2, 0, 0)]
  expect figures(split)[0] == (1, 0, [(0, 0), (1, 0), (1, 0)])
}

test "an empty list gives empty classes" {
  split = classify_by_part([], [0, 100])
  expect outline(split) == [([], 0, 0, none), ([], 0, 0, none), ([], 0, 0, none)]
  expect split.look_up(each(Int.min_value(), 0, 1, most)) is none
  expect split.warehouses() == []
}

test "the first negative row is refused though its part isn't negative, unless the shares fall" {
  rows = listed([(5, 100, 1), (5, -5, 2), (2, -3, 4)])
  expect classify_by_part(rows, [80, 95]) fails :negative_value(Item {
    number: 5,
    value: -5,
    warehouse: 2,
  })

  expect classify_by_part(rows, [95, 80]) fails :shares_out_of_order
}

fn many_far_apart() -> List<Item> {
  List.filled_by(1_000_000, at => {
    Item { number: (at % 200_000 + 1) << 32, value: 1, warehouse: at / 200_000 + 1 }
  })
}

test "many parts whose numbers are far apart" {
  set_time_limit(120s)
  split = classify_by_part(many_far_apart(), [80, 95])
  numbers = List.filled_by(200_000, at => (at + 1) << 32)
  expect outline(split) == [
    (copy numbers[..160_000], 800_000, 800_000, 5),
    (copy numbers[160_000..190_000], 150_000, 150_000, 5),
    (copy numbers[190_000..], 50_000, 50_000, 5),
  ]

  for k in 1..=200_000 {
    class = Int(k > 160_000) + Int(k > 190_000)
    expect split.look_up(k << 32) == Placing { class, value: 5, row_count: 5 }
  }

  tallies: List<(Int, i128)> = [(160_000, 160_000), (30_000, 30_000), (10_000, 10_000)]
  expect figures(split) == List.filled_by(5, at => (at + 1, i128(200_000), copy tallies))
}

test "a top class that's within its limit is left alone" {
  limits: List<RowLimit?> = [none, 5, most]
  split = classify_by_part(thinly_spread(), [90, 99], max_top_rows: each(limits))
  expect outline(split) == [([1, 2, 3], 5, 950, 100), ([4], 2, 40, 40), ([5], 1, 10, 10)]
}

test "with one row too many, the top class's last part moves down" {
  split = classify_by_part(thinly_spread(), [90, 99], max_top_rows: 4)
  expect outline(split) == [([1, 2], 4, 850, 250), ([3, 4], 3, 140, 40), ([5], 1, 10, 10)]
  expect split.look_up(3) == Placing { class: 1, value: 100, row_count: 1 }
  expect figures(split)[1] == (2, 300, [(1, 200), (1, 100), (0, 0)])
}

test "a limit that just fits the best part moves all the others down" {
  split = classify_by_part(thinly_spread(), [90, 99], max_top_rows: 3)
  expect outline(split) == [([1], 3, 600, 600), ([2, 3, 4], 4, 390, 40), ([5], 1, 10, 10)]
}

test "a limit of 0 empties the top class" {
  split = classify_by_part(thinly_spread(), [90, 99], max_top_rows: 0)
  expect outline(split) == [([], 0, 0, none), ([1, 2, 3, 4], 7, 990, 40), ([5], 1, 10, 10)]
}

test "a part that doesn't fit moves down whole, and no lesser part takes its place" {
  split = classify_by_part(thinly_spread(), [90, 99], max_top_rows: each(1, 2))
  expect outline(split) == [([], 0, 0, none), ([1, 2, 3, 4], 7, 990, 40), ([5], 1, 10, 10)]
  expect split.look_up(1) == Placing { class: 1, value: 600, row_count: 3 }
}

test "a smaller part doesn't take the room that's left beside those that stay" {
  rows = listed([(1, 30, 1), (2, 10, 1), (2, 10, 2), (2, 5, 3), (3, 20, 2), (4, 5, 3)])
  split = classify_by_part(rows, [90], max_top_rows: 3)
  expect outline(split) == [([1], 1, 30, 30), ([2, 3, 4], 5, 50, 5)]
}

test "if no part is worth anything, all are in the last class despite a limit" {
  split = classify_by_part(listed([(1, 0, 1), (1, 0, 2), (2, 0, 2)]), [80, 95], max_top_rows: 1)
  expect outline(split) == [([], 0, 0, none), ([], 0, 0, none), ([1, 2], 3, 0, 0)]
  expect split.look_up(1) == Placing { class: 2, value: 0, row_count: 2 }
}

test "a repeated share's class takes what a limit moves down" {
  split = classify_by_part(thinly_spread(), [90, 90], max_top_rows: 3)
  expect outline(split) == [([1], 3, 600, 600), ([2, 3], 2, 350, 100), ([4, 5], 3, 50, 10)]
}

test "an empty last class stays empty at every limit" {
  limits: List<RowLimit?> = [none, 0, 2, 3, most]
  limit = each(limits)
  found = outline(classify_by_part(thinly_spread(), [90, 100], max_top_rows: limit))
  expect found[2..] == [([], 0, 0, none)]
  match limit {
    some(0) | some(2) => expect found[..2] == [([], 0, 0, none), ([1, 2, 3, 4, 5], 8, 1000, 10)]
    some(3) => expect found[..2] == [([1], 3, 600, 600), ([2, 3, 4, 5], 5, 400, 10)]
    else => expect found[..2] == [([1, 2, 3], 5, 950, 100), ([4, 5], 3, 50, 10)]
  }
}

test "with no shares, a limit does nothing" {
  split = classify_by_part(thinly_spread(), [], max_top_rows: 0)
  expect outline(split) == [([1, 2, 3, 4, 5], 8, 1000, 10)]
}

test "repeated and worthless rows count toward a limit, and ties go by number, in every order" {
  var rows = listed([(9, 50, 1), (8, 25, 1), (7, 50, 2), (8, 25, 1), (7, 0, 5), (6, 0, 1)])
  for at in 1..rows.size { rows.swap(at, each(0..=at)) }
  for limit in [2, 3] {
    split = classify_by_part(rows, [100], max_top_rows: limit)
    expect outline(split) == [([7], 2, 50, 50), ([6, 8, 9], 4, 100, 0)]
  }

  split = classify_by_part(rows, [100], max_top_rows: 4)
  expect outline(split) == [([7, 8], 4, 100, 50), ([6, 9], 2, 50, 0)]
}

// Returns the limit that's refused, and the wording of the refusal.
fn refused_limit(rows: [Item], shares: [Share], limit: RowLimit?) -> (Int, Text)? {
  _ = classify_by_part(copy rows, shares, limit) catch refusal {
    if refusal is :negative_limit(number) { return (number, "{refusal}") }
  }

  none
}

test "a limit below zero is refused" {
  limit = each(-1, -100, Int.min_value())
  expect refused_limit(thinly_spread(), [90, 99], limit)
    == (limit, "the limit on the top class's rows is {limit}, which is negative")
}

test "a limit below zero is still refused after RowLimit.of" {
  limit = each(-1, -100, Int.min_value())
  expect refused_limit(thinly_spread(), [90, 99], RowLimit.of(limit))?.0 == limit
}

test "a limit below zero is refused even with no shares or no rows" {
  expect classify_by_part(thinly_spread(), [], max_top_rows: -1) fails :negative_limit(-1)
  expect classify_by_part([], [90, 99], max_top_rows: -1) fails :negative_limit(-1)
  expect outline(classify_by_part([], [90, 99], max_top_rows: 0))
    == [([], 0, 0, none), ([], 0, 0, none), ([], 0, 0, none)]
}

test "shares that fall are reported first, then the first negative row, and only then the limit" {
  rows = thinly_spread() + listed([(5, -7, 2), (6, -1, 1)])
  limit = each(-1, 0, most)
  rising: List<List<Share>> = [[80], [90, 99]]
  expect classify_by_part(rows, [99, 90], max_top_rows: limit) fails :shares_out_of_order
  expect classify_by_part(rows, each(rising), max_top_rows: limit) fails :negative_value(Item {
    number: 5,
    value: -7,
    warehouse: 2,
  })
}

test "a limit among many parts that tie" {
  set_time_limit(120s)
  split = classify_by_part(many_far_apart(), [80, 95], max_top_rows: 50_000)
  numbers = List.filled_by(200_000, at => (at + 1) << 32)
  expect outline(split) == [
    (copy numbers[..10_000], 50_000, 50_000, 5),
    (copy numbers[10_000..190_000], 900_000, 900_000, 5),
    (copy numbers[190_000..], 50_000, 50_000, 5),
  ]

  tallies: List<(Int, i128)> = [(10_000, 10_000), (180_000, 180_000), (10_000, 10_000)]
  expect figures(split) == List.filled_by(5, at => (at + 1, i128(200_000), copy tallies))
}

// The plain version: sort the parts, and take them until each share is reached. Then move the top
// class's last part down until it's within any limit.
fn plain_classes(rows: [Item], shares: [Share], limit: RowLimit?) -> List<List<Part>> {
  parts = rows
    .group_by(row => row.number)
    .map((number, own) => Part { number, value: worth(own), row_count: own.size })
  in_order = ranked_parts(parts)
  whole = worth(rows)
  var plain = List<List<Part>>(), taken = 0, spent: i128 = 0
  for wanted in shares {
    start = taken
    while spent * 100 * 10_000 < whole * wanted.units {
      spent += in_order[taken].value
      taken += 1
    }

    plain.push(copy in_order[start..taken])
  }

  plain.push(copy in_order[taken..])
  if limit is some(allowed) and not shares.is_empty() {
    var row_count = plain[0].sum(part => part.row_count)
    while row_count > allowed {
      moved = plain[0].pop() else panic("an empty class has no rows")
      row_count -= moved.row_count
      plain[1].insert(0, moved)
    }
  }

  plain
}

fn ranked_parts(parts: [Part]) -> List<Part> { parts.sorted_by(part => (-part.value, part.number)) }

fn expect_plain_answers(rows: [Item], shares: [Share], limit: RowLimit? = none) {
  split = classify_by_part(copy rows, shares, limit)
  classes = split.classes()
  plain = plain_classes(rows, shares, limit)
  plain_rows = plain.map(parts => {
    numbers = Set.of(parts.map(part => part.number))
    ranked(rows.filter(row => numbers.has(row.number)))
  })

  expect split.total == worth(rows)
  expect classes.map(class => ranked_parts(class.parts)) == plain
  expect classes.map(class => ranked(class.rows)) == plain_rows
  expect classes.map(class => class.total) == plain_rows.map(own => worth(own))
  expect classes.map(class => class.cutoff) == plain.map(parts => parts.last()?.value)

  known = Set.of(rows.map(row => row.number))
  for class, parts in plain {
    for part in parts {
      expect split.look_up(part.number)
        == Placing { class, value: part.value, row_count: part.row_count }
      for neighbor in [part.number -% 1, part.number +% 1] {
        expect (split.look_up(neighbor) is not none) == known.has(neighbor)
      }
    }
  }

  warehouses = Set.of(rows.map(row => row.warehouse)).keys().sorted()
  expect figures(split) == warehouses.map(number => {
    held = plain_rows.map(own => own.filter(row => row.warehouse == number))
    total = worth(rows.filter(row => row.warehouse == number))
    (number, total, held.map(own => (own.size, worth(own))))
  })

  joined = classes.flat_map(class => class.rows.list())
  expect split.into_items() == joined
}

test "any rows get the plain version's answers, or are refused" (
  rows: List<Item>,
  shares: List<Share>,
) {
  if rows.any(row => row.value < 0) { expect classify_by_part(rows, []) fails :negative_value(_) }

  expect_plain_answers(rows.filter(row => row.value >= 0), shares.sorted())
}

type ValidLimit = Int where it >= 0

test "any rows with any limit get the plain version's answers" (
  rows: List<Item>,
  shares: List<Share>,
  limit: ValidLimit,
) {
  expect_plain_answers(rows.filter(row => row.value >= 0), shares.sorted(), limit)
}

test "any number, as a limit, is refused if it's negative and is otherwise kept to" (
  rows: List<Item>,
  shares: List<Share>,
  number: Int,
) {
  valid = rows.filter(row => row.value >= 0)
  limit: RowLimit? = if each(true, false) { RowLimit.of(number) } else { number }
  if number < 0 {
    expect refused_limit(valid, shares.sorted(), limit)?.0 == number
  } else {
    top = classify_by_part(valid, shares.sorted(), limit).classes()[0].rows.size
    expect shares.is_empty() or top <= number
  }
}

type Spacing = consecutive | high_bits | scattered | every_scale | both_ends

fn Spacing.numbers(self, count: Size, edit rng: random.Rng) -> List<Int> {
  List.filled_by(count, at => match self {
    :consecutive => at - count / 2
    :high_bits => at << 40
    :scattered => Int.wrap(rng.next())
    :every_scale => Int.wrap(rng.next()) >> rng.below(64)
    :both_ends => if at % 2 == 0 { most - at / 2 } else { Int.min_value() + at / 2 }
  })
}

// Made-up stock, whose item and warehouse numbers have the same kind of spacing.
data Company {
  shape: Shape,
  spacing: Spacing,
  rows_per_part: Int where it > 0,
  rows_per_warehouse: Int where it > 0,
  seed: Int,
}

fn Company.rows(self, size: Size) -> List<Item> {
  var rng = random.new(@seed), rows = stock(@shape, size, @seed)
  numbers = @spacing.numbers(size / @rows_per_part + 1, edit rng)
  warehouses = @spacing.numbers(size / @rows_per_warehouse + 1, edit rng)
  for edit row in rows {
    row.number = numbers[rng.below(numbers.size)]
    row.warehouse = warehouses[rng.below(warehouses.size)]
  }

  rows
}

test "any company gets the plain version's answers" (
  company: Company,
  size: StockSize,
  shares: List<Share>,
) {
  expect_plain_answers(company.rows(size), shares.sorted())
}

test "a few thousand rows of every shape and spacing get the plain version's answers" {
  set_time_limit(120s)
  (shape, spacing) = (each(Shape.all), each(Spacing.all))
  company = Company { shape, spacing, rows_per_part: 3, rows_per_warehouse: 100, seed: 1 }
  expect_plain_answers(company.rows(4000), [0, 0.0001, 50, 80, 80, 95, 99.9999, 100])
}

test "any company gets the plain version's answers, with a limit somewhere among its rows" (
  company: Company,
  size: StockSize,
  shares: List<Share>,
  drawn: ValidLimit,
) {
  expect_plain_answers(company.rows(size), shares.sorted(), drawn % (size + 1))
}

test "stock of every shape gets the plain version's answers at every limit" {
  set_time_limit(120s)
  shape = each(Shape.all)
  company = Company {
    shape,
    spacing: :scattered,
    rows_per_part: 3,
    rows_per_warehouse: 50,
    seed: 1,
  }

  rows = company.rows(200)
  for limit in 0..=rows.size { expect_plain_answers(rows, [90, 99], limit) }
}

// A test's CPU time is a count of calls and passes of loops, so this limits every kind of work, and
// is the same on any machine. The costliest stock takes about half of what's allowed.
fn expect_linear_work(
  company: Company,
  size: Size,
  order: Order,
  shares: [Share],
  limit: RowLimit? = none,
) {
  var rows = company.rows(size)
  order.apply(edit rows)
  allowed = 1us * (size + size * shares.size / 20)
  total = tasks.isolated(limits: tasks.Limits { cpu: :total(allowed) }, () => {
    classify_by_part(rows, shares, limit).warehouses().sum(site => site.total)
  })

  expect total == worth(rows)
}

test "any company takes linear work, in any order" (
  company: Company,
  order: Order,
  shares: List<Share>,
) {
  set_time_limit(120s)
  expect_linear_work(company, 20_000, order, shares.sorted())
}

test "a large company takes linear work, with one part or many, however the numbers are spaced" {
  set_time_limit(120s)
  spacing = each(Spacing.all)
  company = Company {
    shape: :huge,
    spacing,
    rows_per_part: each(1, 10, 1_000_000),
    rows_per_warehouse: 1,
    seed: 1,
  }

  expect_linear_work(company, 300_000, :as_made, [80, 95])
}

test "a limit needs no more steps than are allowed without one" (
  company: Company,
  order: Order,
  drawn: ValidLimit,
) {
  set_time_limit(120s)
  expect_linear_work(company, 20_000, order, [99], drawn % 20_000)
}

test "a limit in a large company takes linear work, whether few parts move or nearly all" {
  set_time_limit(120s)
  shape = each(Shape.huge, :same_value)
  company = Company { shape, spacing: :high_bits, rows_per_part: 1, rows_per_warehouse: 1, seed: 1 }
  expect_linear_work(company, 300_000, :as_made, [100], each(0, 150_000, 299_999, most))
}

test "a lookup takes a few steps, however many parts and classes there are" {
  set_time_limit(120s)
  rows = List.filled_by(100_000, at => Item { number: at << 32, value: 1 })
  split = classify_by_part(rows, List.filled_by(1000, at => Share(abc.Percent.units(at * 1000))))
  found = tasks.isolated(limits: tasks.Limits { cpu: :total(2us * rows.size) }, () => {
    rows.count(
      row => split.look_up(row.number) is not none and split.look_up(row.number + 1) is none
    )
  })

  expect found == rows.size
}
