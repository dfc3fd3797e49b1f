import ./item { Item, ranks_before }
import ./stock { Shape, ranked, stock, worth }

test "a threshold is found at every position, both on a running total and just past one" {
  given = stock(each(Shape.all), 60, 1)
  in_order = ranked(given)
  for at, last in in_order {
    if last.value == 0 { break }

    for threshold in [worth(in_order[..at]) + 1, worth(in_order[..=at])] {
      var items = copy given
      found = find_boundaries(edit items, worth(given), [threshold], ranks_before)
      expect found == [Prefix { size: at + 1, total: worth(in_order[..=at]) }]
      expect items[at] == last and ranked(items[..=at]) == in_order[..=at]
    }
  }
}

test "a boundary after every item leaves the list sorted" {
  var items = stock(:falling, 700, 1).reversed()
  in_order = ranked(items)
  thresholds = List.filled_by(items.size, at => worth(in_order[..=at]))
  found = find_boundaries(edit items, worth(in_order), thresholds, ranks_before)
  expect found.map(prefix => prefix.size) == List.filled_by(700, at => at + 1)
  expect items == in_order
}

test "a threshold of zero needs no items" {
  var items = stock(each(Shape.all), each(0, 1, 100), 1)
  total = worth(items)
  expect find_boundaries(edit items, total, [0, 0], ranks_before) == [Prefix {}, Prefix {}]
}

// McIlroy's adversary for quicksort. It makes up the ranking as it's asked, so that whichever item
// looks like the pivot comes out ahead of all those that it hasn't ranked yet.
type Adversary { ranks: List<Int>, ranked_count: Int = 0, suspect: Int = 0 }

const unranked = Int.max_value()

fn Adversary.is_ahead(edit self, a: Int, b: Int) -> Bool {
  if @ranks[a] == unranked and @ranks[b] == unranked {
    @ranks[if a == @suspect { a } else { b }] = @ranked_count
    @ranked_count += 1
  }

  if @ranks[a] == unranked { @suspect = a } else if @ranks[b] == unranked { @suspect = b }
  @ranks[a] < @ranks[b]
}

test "an adversary can't make the work grow faster than the list" {
  size = each(1000, 10_000, 100_000)
  is_mirrored = each(false, true)
  var items = List.filled_by(size, number => Item { number, value: 1 })
  var adversary = Adversary { ranks: List.filled(size, unranked) }, comparisons = 0

  // The boundary is at the far end from the pivots.
  threshold = if is_mirrored { 1 } else { size }
  found = find_boundaries(edit items, size, [threshold], (a, b) => {
    comparisons += 1
    if is_mirrored {
      adversary.is_ahead(b.number, a.number)
    } else {
      adversary.is_ahead(a.number, b.number)
    }
  })

  expect found == [Prefix { size: threshold, total: threshold }]
  expect comparisons <= 15 * size
}

test "no shape of stock takes more than 15 comparisons for each item" {
  var items = stock(each(Shape.all), 20_000, 1), comparisons = 0
  total = worth(items)
  _ = find_boundaries(edit items, total, [total * 4 / 5], (a, b) => {
    comparisons += 1
    ranks_before(a, b)
  })

  expect comparisons <= 15 * items.size
}

fn comparisons_for_top_class(take items: List<Item>) -> Int {
  var comparisons = 0
  total = worth(items)
  _ = find_boundaries(edit items, total, [total * 4 / 5], (a, b) => {
    comparisons += 1
    ranks_before(a, b)
  })

  comparisons
}

// Pivots that were exact medians would take two comparisons for each item.
test "an aimed pivot finds the top class of typical stock in little more than one pass" {
  items = stock(each(Shape.long_tail, :one_giant), 100_000, each(1..4))
  expect comparisons_for_top_class(items) <= items.size * 3 / 2
}

// By the luck of its sample, one list takes from 1.3 to 1.6 passes, whether or not it repeats.
test "on average, a list that repeats with any period takes little more than one pass" {
  period = each(2..=12)
  odd_one = each(0, period / 2, period - 1)
  size = 300.round_up(2 * period).pow(2)
  counts = List.filled_by(8, seed => {
    var items = stock(:long_tail, size, seed)
    for at in odd_one..size by period { items[at].value = 0 }
    comparisons_for_top_class(items)
  })

  expect counts.sum() / counts.size <= size * 3 / 2
}
