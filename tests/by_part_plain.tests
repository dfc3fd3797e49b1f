// Compares every answer by part with that of a plain version, which shares no code with the
// package.

import abc { Item, Part, Placing, RowLimit, Share, classify_by_part }
import ../inner/stock { Shape, StockSize, ranked, worth }
import ./fixtures { Company, Spacing, ValidLimit, figures }

// The plain version: sort the parts, and take them until each share is reached. Then move the top
// class's last part down until it's within any limit.
fn plain_classes(rows: [Item], shares: [Share], limit: RowLimit?) -> List<List<Part>> {
  parts = rows
    .group_by(row => row.number)
    .map((number, own) => Part { number, value: worth(own), row_count: own.size })
  in_order = ranked_parts(parts)
  whole = worth(rows)
  var plain = List<List<Part>>(), taken = 0, spent: i128 = 0
  for wanted in shares {
    start = taken
    while spent * 100 * 10_000 < whole * wanted.units {
      spent += in_order[taken].value
      taken += 1
    }

    plain.push(copy in_order[start..taken])
  }

  plain.push(copy in_order[taken..])
  if limit is some(allowed) and not shares.is_empty() {
    var row_count = plain[0].sum(part => part.row_count)
    while row_count > allowed {
      moved = plain[0].pop() else panic("an empty class has no rows")
      row_count -= moved.row_count
      plain[1].insert(0, moved)
    }
  }

  plain
}

fn ranked_parts(parts: [Part]) -> List<Part> { parts.sorted_by(part => (-part.value, part.number)) }

fn expect_plain_answers(rows: [Item], shares: [Share], limit: RowLimit? = none) {
  split = classify_by_part(copy rows, shares, limit)
  classes = split.classes()
  plain = plain_classes(rows, shares, limit)
  plain_rows = plain.map(parts => {
    numbers = Set.of(parts.map(part => part.number))
    ranked(rows.filter(row => numbers.has(row.number)))
  })

  expect split.total == worth(rows)
  expect classes.map(class => ranked_parts(class.parts)) == plain
  expect classes.map(class => ranked(class.rows)) == plain_rows
  expect classes.map(class => class.total) == plain_rows.map(own => worth(own))
  expect classes.map(class => class.cutoff) == plain.map(parts => parts.last()?.value)

  known = Set.of(rows.map(row => row.number))
  for class, parts in plain {
    for part in parts {
      expect split.look_up(part.number)
        == Placing { class, value: part.value, row_count: part.row_count }
      for neighbor in [part.number -% 1, part.number +% 1] {
        expect (split.look_up(neighbor) is not none) == known.has(neighbor)
      }
    }
  }

  warehouses = Set.of(rows.map(row => row.warehouse)).keys().sorted()
  expect figures(split) == warehouses.map(number => {
    held = plain_rows.map(own => own.filter(row => row.warehouse == number))
    total = worth(rows.filter(row => row.warehouse == number))
    (number, total, held.map(own => (own.size, worth(own))))
  })

  joined = classes.flat_map(class => class.rows.list())
  expect split.into_items() == joined
}

test "any rows get the plain version's answers, or are refused" (
  rows: List<Item>,
  shares: List<Share>,
) {
  if rows.any(row => row.value < 0) { expect classify_by_part(rows, []) fails :negative_value(_) }

  expect_plain_answers(rows.filter(row => row.value >= 0), shares.sorted())
}

test "any rows with any limit get the plain version's answers" (
  rows: List<Item>,
  shares: List<Share>,
  limit: ValidLimit,
) {
  expect_plain_answers(rows.filter(row => row.value >= 0), shares.sorted(), limit)
}

test "any company gets the plain version's answers" (
  company: Company,
  size: StockSize,
  shares: List<Share>,
) {
  expect_plain_answers(company.rows(size), shares.sorted())
}

test "a few thousand rows of every shape and spacing get the plain version's answers" {
  set_time_limit(120s)
  (shape, spacing) = (each(Shape.all), each(Spacing.all))
  company = Company { shape, spacing, rows_per_part: 3, rows_per_warehouse: 100, seed: 1 }
  expect_plain_answers(company.rows(4000), [0, 0.0001, 50, 80, 80, 95, 99.9999, 100])
}

test "any company gets the plain version's answers, with a limit somewhere among its rows" (
  company: Company,
  size: StockSize,
  shares: List<Share>,
  drawn: ValidLimit,
) {
  expect_plain_answers(company.rows(size), shares.sorted(), drawn % (size + 1))
}

test "stock of every shape gets the plain version's answers at every limit" {
  set_time_limit(120s)
  shape = each(Shape.all)
  company = Company {
    shape,
    spacing: :scattered,
    rows_per_part: 3,
    rows_per_warehouse: 50,
    seed: 1,
  }

  rows = company.rows(200)
  for limit in 0..=rows.size { expect_plain_answers(rows, [90, 99], limit) }
}
