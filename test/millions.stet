// Classifies millions of items, checks the classes against a full sort, and prints both times.
// An argument sets the number of items.
import abc { Class, Item, Share }
import random
import ../bench/long_tail

const usual_shares: List<Share> = [80, 95]
const detailed_shares: List<Share> = [50, 70, 80, 90, 95, 99]

type Shape = long_tail | cheap_ties | uniform | few_values | huge | rising | falling | identical

// How the items are spread over the warehouses, and how those are numbered.
type Spread = even | unequal | far_apart | in_turn

data Case { shape: Shape, warehouses: Int = 1, spread: Spread = :even, shares: [Share] }

fn stock(case: Case, size: Size) -> List<Item> {
  (shape, warehouses) = (case.shape, case.warehouses)
  var rng = random.new(1)
  List.filled_by(size, number => {
    value = match shape {
      :long_tail => long_tail.draw_value(edit rng)
      :cheap_ties => if rng.below(10) == 0 { 0 } else { 100 * (1000 / (1 + rng.below(1000))) }
      :huge => Int.max_value() - rng.below(1 << 62)
      :uniform => rng.below(1_000_000)
      :few_values => rng.below(4)
      :rising => number
      :falling => size - number
      :identical => 5
    }

    warehouse = match case.spread {
      :even => rng.below(warehouses)
      // The smallest have too few items to be in a sample.
      :unequal => (1.0 / (1.0 - rng.float()).sqrt()).to_int_clamped(1, warehouses)
      :far_apart => rng.below(warehouses).pow(7) - 1000
      :in_turn => warehouses - number * warehouses / size
    }

    Item { number: if shape is :identical { 0 } else { number }, value, warehouse }
  })
}

fn rank(item: Item) -> (Int, Int, Int) { (item.warehouse, -item.value, item.number) }

// Panics unless these are the classes of `ranked`, which is one warehouse's items in rank order.
fn verify(classes: [Class], ranked: [Item], shares: [Share]) {
  whole = ranked.sum(item => i128(item.value))
  var taken = 0, spent: i128 = 0
  for at, class in classes {
    start = taken
    spent_before = spent
    while taken < ranked.size
        and (at == shares.size or spent * 1_000_000 < whole * shares[at].units) {
      spent += ranked[taken].value
      taken += 1
    }

    members = ranked[start..taken]
    if class.items.sorted_by(rank) != members { panic("class {at} has the wrong items") }
    if class.total != spent - spent_before { panic("class {at} has the wrong total") }
    if class.cutoff != members.last()?.value { panic("class {at} has the wrong cutoff") }
  }

  if taken != ranked.size { panic("some items have no class") }
}

fn run(case: Case, size: Size) {
  shares = case.shares
  var ranked = stock(case, size)
  items = copy ranked
  sort_start = Clock.monotonic()
  ranked.sort_by(rank)
  start = Clock.monotonic()
  var time = 0s
  if case.warehouses == 1 {
    split = abc.classify(items, shares)
    time = Clock.monotonic() - start
    verify(split.classes(), ranked, shares)
  } else {
    split = abc.classify_by_warehouse(items, shares)
    time = Clock.monotonic() - start
    expected = ranked.chunks_by(item => item.warehouse)
    actual = split.warehouses()
    if actual.size != expected.size { panic("the number of warehouses is wrong") }
    for at, warehouse in actual {
      if warehouse.number != expected[at][0].warehouse { panic("a warehouse's number is wrong") }
      verify(warehouse.classes, expected[at], shares)
    }
  }

  places = case.warehouses.with_noun("warehouse", "warehouses")
  label = "{case.shape.name}, {places}, {case.spread.name}, {shares.size} shares"
  Console.print("{label.pad_end(48)} {time.ms()} ms, and {(start - sort_start).ms()} ms to sort")
}

fn main() {
  size = match Env.args() {
    [] => 2_000_000
    [count] => count.to_int() else panic("the argument is a number of items")
    else => panic("there's one argument at most")
  }

  Console.print("{size.with_commas()} items")
  for shape in Shape.all { run(Case { shape, shares: usual_shares }, size) }
  for warehouses in [50, 5000, 500_000] {
    run(Case { shape: :long_tail, warehouses, shares: usual_shares }, size)
  }

  run(Case { shape: :cheap_ties, shares: detailed_shares }, size)
  for spread in Spread.all {
    run(Case { shape: :cheap_ties, warehouses: 60, spread, shares: detailed_shares }, size)
  }
}
