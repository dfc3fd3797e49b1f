import ./item { ranks_before }
import ./stock { Shape, ranked, stock, worth }

test "a threshold is found at every position, both on a running total and just past one" {
  given = stock(each(Shape.all), 60, 1)
  in_order = ranked(given)
  for at, last in in_order {
    if last.value == 0 { break }

    for threshold in [worth(in_order[..at]) + 1, worth(in_order[..=at])] {
      var items = copy given
      found = find_boundaries(edit items, worth(given), [threshold], ranks_before)
      expect found == [Prefix { size: at + 1, total: worth(in_order[..=at]) }]
      expect items[at] == last and ranked(items[..=at]) == in_order[..=at]
    }
  }
}

test "a boundary after every item leaves the list sorted" {
  var items = stock(:falling, 700, 1).reversed()
  in_order = ranked(items)
  thresholds = List.filled_by(items.size, at => worth(in_order[..=at]))
  found = find_boundaries(edit items, worth(in_order), thresholds, ranks_before)
  expect found.map(prefix => prefix.size) == List.filled_by(700, at => at + 1)
  expect items == in_order
}

test "a threshold of zero needs no items" {
  var items = stock(each(Shape.all), each(0, 1, 100), 1)
  total = worth(items)
  expect find_boundaries(edit items, total, [0, 0], ranks_before) == [Prefix {}, Prefix {}]
}
