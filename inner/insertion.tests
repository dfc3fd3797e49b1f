import ./item { Item, ranks_before }
import ./stock { ranked }

test "the insertion sort ranks any items" (given: List<Item>) {
  var items = copy given
  sort_few(edit items, ranks_before)
  expect items == ranked(given)
}
