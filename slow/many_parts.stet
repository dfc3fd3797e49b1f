// Classifies 20 million rows by part, checks the answers, and prints the times. The arguments, all
// optional, are another number of rows, the one shape of stock to try, and a limit on its top
// class.
import abc { Item, Part, PartClass, PartSplit, RowLimit, Share }

const shares: List<Share> = [80, 95]

type Shape =
  | one_part
  | ten_rows_each
  | far_apart
  | huge_values
  | all_different
  | all_different_in_order
  | many_warehouses

// Different numbers stay different, and are scattered over all the Ints.
fn scramble(number: Int) -> Int {
  mixed = u64.wrap(number) *% 0x9e37_79b9_7f4a_7c15
  Int.wrap((mixed ^ (mixed >> 32)) *% 0xbf58_476d_1ce4_e5b9)
}

// A row can be made again, so the checks need no copy of the list.
fn Shape.row(self, at: Size, size: Size) -> Item {
  drawn = scramble(at).floor_mod(size / 10 + 1)
  number = match self {
    :one_part => 7
    :ten_rows_each | :huge_values | :many_warehouses => drawn
    :far_apart => drawn << 32
    :all_different => scramble(at)
    :all_different_in_order => at
  }

  price = 1_000_000 / (1 + scramble(at + size).floor_mod(10_000))
  value = if self is :huge_values { Int.max_value() - price } else { price }
  warehouses = if self is :many_warehouses { size / 40 + 1 } else { 40 }
  Item { number, value, warehouse: scramble(at + 2 * size).floor_mod(warehouses) }
}

fn fingerprint(row: Item) -> Int {
  scramble(scramble(scramble(row.number) +% row.value) +% row.warehouse)
}

fn rank(part: Part) -> (i128, Int) { (-part.value, part.number) }

// Checks a top class that has a limit. Returns whether that kept it from reaching its share.
fn verify_limit(classes: [PartClass], total: i128, limit: RowLimit) -> Bool {
  top = classes[0]
  if top.rows.size > limit { panic("the top class has too many rows") }
  if top.total * 1_000_000 >= total * shares[0].units { return false }

  next = classes[1].parts.min_by(rank) else panic("nothing moved to the second class")
  if top.rows.size + next.row_count <= limit { panic("part {next.number} would have fitted") }
  if top.parts.any(part => rank(next) <= rank(part)) { panic("a lesser part stayed") }
  true
}

fn verify_boundaries(split: PartSplit, limit: RowLimit?) {
  classes = split.classes()
  is_cut_short = limit is some(allowed) and verify_limit(classes, split.total, allowed)
  for at, wanted in shares {
    if at == 0 and is_cut_short { continue }

    last = classes[..=at].filter_map(class => class.parts.max_by(rank)).last()
      else panic("no part leads")
    reached = classes[..=at].sum(class => class.total)
    goal = split.total * wanted.units
    if not ((reached - last.value) * 1_000_000 < goal <= reached * 1_000_000) {
      panic("class {at} doesn't end at its share")
    }

    if classes[at + 1..].any(class => class.parts.any(part => rank(part) <= rank(last))) {
      panic("class {at} leaves out a part that ranks higher")
    }
  }
}

fn verify_totals(split: PartSplit, sites: [abc.Site], shape: Shape, size: Size) {
  var whole: i128 = 0, unmatched = 0
  for at in 0..size {
    row = shape.row(at, size)
    whole += row.value
    unmatched = unmatched +% fingerprint(row)
  }

  for at, class in split.classes() {
    for row in class.rows { unmatched = unmatched -% fingerprint(row) }
    totals = [
      class.parts.sum(part => part.value),
      class.rows.sum(row => i128(row.value)),
      sites.sum(site => site.classes[at].value),
    ]

    if totals.any(total => total != class.total) { panic("class {at} has the wrong total") }
  }

  if split.total != whole { panic("the whole is wrong") }
  if unmatched != 0 { panic("a row was lost, repeated or altered") }
}

// Looks up a scattered sample of each class. Returns the time for each lookup, in ns.
fn verify_lookups(split: PartSplit) -> Int {
  start = Clock.monotonic()
  var count = 0
  for at, class in split.classes() {
    for draw in 0..min(class.rows.size, 100_000) {
      row = class.rows[scramble(draw).floor_mod(class.rows.size)]
      if split.look_up(row.number)?.class != at { panic("part {row.number} is split") }
      count += 1
    }
  }

  (Clock.monotonic() - start).micros() * 1000 / count
}

fn run(shape: Shape, size: Size, limit: RowLimit?) {
  rows = List.filled_by(size, at => shape.row(at, size))
  start = Clock.monotonic()
  split = abc.classify_by_part(rows, shares, max_top_rows: limit)
  classified = Clock.monotonic()
  sites = split.warehouses()
  tallied = Clock.monotonic()

  verify_boundaries(split, limit)
  verify_totals(split, sites, shape, size)
  lookup = verify_lookups(split)
  times = "{(classified - start).ms()} ms, warehouses {(tallied - classified).ms()} ms"
  limited = if limit is some(allowed) { ", with a limit of {allowed}" } else { "" }
  Console.print("{shape.name.pad_end(24)} {times}, a lookup {lookup} ns{limited}")
}

fn main() {
  args = Env.args()
  size = (args.get(0) else "20000000").to_int() else panic("the first argument is a number of rows")
  if args.get(1) is some(name) {
    limit = args.get(2).map(arg => arg.to_int() else panic("the third is a limit"))
    run(Shape.from_name(name) else panic("the second is a shape of stock"), size, limit)
  } else {
    for shape in Shape.all { run(shape, size, none) }
    for shape in [Shape.one_part, :ten_rows_each, :all_different] { run(shape, size, size / 100) }
  }
}
