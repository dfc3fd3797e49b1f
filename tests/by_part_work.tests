// Counts the steps of classifying by part and of a lookup.

import abc { Item, RowLimit, Share, classify_by_part }
import tasks
import ../inner/stock { Order, Shape, worth }
import ./fixtures { Company, Spacing, ValidLimit, most }

// A test's CPU time is a count of calls and passes of loops, so this limits every kind of work, and
// is the same on any machine. The costliest stock takes about half of what's allowed.
fn expect_linear_work(
  company: Company,
  size: Size,
  order: Order,
  shares: [Share],
  limit: RowLimit? = none,
) {
  var rows = company.rows(size)
  order.apply(edit rows)
  allowed = 1us * (size + size * shares.size / 20)
  total = tasks.isolated(limits: tasks.Limits { cpu: :total(allowed) }, () => {
    classify_by_part(rows, shares, limit).warehouses().sum(site => site.total)
  })

  expect total == worth(rows)
}

test "any company takes linear work, in any order" (
  company: Company,
  order: Order,
  shares: List<Share>,
) {
  set_time_limit(120s)
  expect_linear_work(company, 20_000, order, shares.sorted())
}

test "a large company takes linear work, with one part or many, however the numbers are spaced" {
  set_time_limit(120s)
  spacing = each(Spacing.all)
  company = Company {
    shape: :huge,
    spacing,
    rows_per_part: each(1, 10, 1_000_000),
    rows_per_warehouse: 1,
    seed: 1,
  }

  expect_linear_work(company, 300_000, :as_made, [80, 95])
}

test "a limit needs no more steps than are allowed without one" (
  company: Company,
  order: Order,
  drawn: ValidLimit,
) {
  set_time_limit(120s)
  expect_linear_work(company, 20_000, order, [99], drawn % 20_000)
}

test "a limit in a large company takes linear work, whether few parts move or nearly all" {
  set_time_limit(120s)
  shape = each(Shape.huge, :same_value)
  company = Company { shape, spacing: :high_bits, rows_per_part: 1, rows_per_warehouse: 1, seed: 1 }
  expect_linear_work(company, 300_000, :as_made, [100], each(0, 150_000, 299_999, most))
}

test "a lookup takes a few steps, however many parts and classes there are" {
  set_time_limit(120s)
  rows = List.filled_by(100_000, at => Item { number: at << 32, value: 1 })
  split = classify_by_part(rows, List.filled_by(1000, at => Share(abc.Percent.units(at * 1000))))
  found = tasks.isolated(limits: tasks.Limits { cpu: :total(2us * rows.size) }, () => {
    rows.count(
      row => split.look_up(row.number) is not none and split.look_up(row.number + 1) is none
    )
  })

  expect found == rows.size
}
