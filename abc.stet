// Splits stock items into value classes, as in an ABC analysis, without sorting them.
//
// Items rank by value, highest first, and ties go to the lower item number. The top class is the
// shortest leading run of that ranking that reaches the first share of the total value. Each later
// share ends the next class in the same way, and a last class has whatever is left.

pub module

part by_part, laws, proofs/abc, proofs/by_part, proofs/laws, proofs/limit

import ./inner/classes {
  Extent, Group, Survey, are_classes, are_groups, divide, divide_by_warehouse, is_lowest, items_in,
  size_of, survey,
}
import ./inner/item { Scope, has_no_negative, max_items, ranks_before, total_of }
import ./inner/ladders { Ladder, is_last_needed, is_past, worth_down_to }
import ./inner/parts { add_up_parts, are_parts, cover, numbers_rise, rows_in }
import ./inner/piles {
  Pile, are_dealt, deal, is_cutoff, leading_total, parts_at, pile_is_within, rows_of,
}
import ./inner/row_limit { is_limited, limit_top, rows_down_to }
import ./inner/share { amount_for }
import ./inner/tallies { are_listed, held_in, sites_add_up, stocks, tally_sites }
import ./inner/boundaries
import ./inner/wide { divide_widely, min_wide_size }

pub type Item = item.Item
pub type Share = share.Share
pub type Percent = share.Percent

// Reads a percentage such as "80", "99.5" or "1e-4". Returns none if it isn't a number, is outside
// 0 to 100, or would have to be rounded to fit four decimal places.
pub fn read_share(text: Str) -> Share? {
  claim every written: Share {
    if text == written.text() { result == written }
  }

  claim if result is some(wanted) { Percent.read(text) == wanted }
  claim never panics
  claim terminates

  Share.of(try Percent.read(text))
}

pub type Refusal =
  | negative_value(Item)  // This is the first such item in the list.
  | shares_out_of_order
  | negative_limit(Int)  // Only `classify_by_part` takes a limit.

Refusal is Shown {
  fn text(self) -> Text {
    match self {
      :negative_value(bad) =>
        "item {bad.number} in warehouse {bad.warehouse} has the negative value {bad.value}"
      :shares_out_of_order => "shares are cumulative, as in 80 and then 95, so they can't fall"
      :negative_limit(limit) => "the limit on the top class's rows is {limit}, which is negative"
    }
  }
}

// `items` is a slice of the classified list, in no particular order. `cutoff` is the lowest value
// among them, or none if the class is empty. Items that tie with it may be in a later class.
pub data Class { items: [Item], total: i128, cutoff: Int? }

// A classified list. It owns the items, so nothing can move them out from under their classes.
pub type Split { items: List<Item>, extents: List<Extent>, pub readonly total: i128 }
  claim @total == total_of(@items)
  claim @extents.sum(extent => extent.total) == @total
  claim @extents.sum(extent => extent.size) == @items.size

// Classifies the items together, whatever their warehouses. The shares are cumulative percentages,
// so [80, 95] gives three classes. The list is rearranged in place, and is only copied if the
// caller goes on using it.
pub fn classify(take items: List<Item>, shares: [Share]) -> Split fails Refusal {
  claim fails == ((old items).any(each => each.value < 0) or not shares.is_sorted())
  claim if fails refusal { is_due(refusal, old items, shares, limit: none) }
  claim if succeeds { is_permutation(result.items, old items) }
  claim never panics except ["deep recursion"]
  claim terminates
  claim if succeeds { follow_the_rules(result.classes(), shares) } by {
    classes_follow_the_rules(result.items, result.extents, shares, result.classes())
  }

  claim if succeeds { hides_nothing_costly(result.classes()) }

  if divide_large(edit items, :whole, shares) is some([only]) {
    return Split { items, extents: only.division.extents, total: only.division.total }
  }

  whole = check(items, shares)
  division = divide(edit items, whole, shares)
  Split { items, extents: division.extents, total: whole.total }
}

// Returns the classes, most valuable first. There's one more than there were shares.
pub fn Split.classes(self) -> List<Class> {
  claim result.sum(class => class.total) == total_of(@items)
  claim members_of(result) == @items
  claim are_slices(result, @items, @extents)
  claim never panics
  claim terminates

  slice_classes(@items, @extents)
}

// Gives the list back, in the order of its classes.
pub fn Split.into_items(take self) -> List<Item> {
  claim result == old @items

  take @items
}

// One warehouse's classes. Its shares are of its own total.
pub data Warehouse { number: Int, total: i128, classes: List<Class> }

// A list that has been classified within each warehouse.
pub type WarehouseSplit { items: List<Item>, groups: List<Group>, pub readonly total: i128 }
  claim @total == total_of(@items)
  claim @groups.sum(group => group.division.total) == @total
  claim @groups.sum(group => group.division.size) == @items.size

// Gives each warehouse the classes that `classify` would give its items alone.
pub fn classify_by_warehouse(take items: List<Item>, shares: [Share]) -> WarehouseSplit
    fails Refusal {
  claim fails == ((old items).any(each => each.value < 0) or not shares.is_sorted())
  claim if fails refusal { is_due(refusal, old items, shares, limit: none) }
  claim if succeeds { is_permutation(result.items, old items) }
  claim never panics except ["deep recursion"]
  claim terminates

  claim if succeeds {
    every warehouse in result.warehouses() {
      own = (old items).filter(each => each.warehouse == warehouse.number)
      not own.is_empty()
        and is_permutation(members_of(warehouse.classes), own)
        and warehouse.total == total_of(own)
        and follow_the_rules(warehouse.classes, shares)
        and hides_nothing_costly(warehouse.classes)
    }
  } by {
    warehouses_follow_the_rules(old items, result.items, result.groups, shares, result.warehouses())
  }

  claim if succeeds {
    listed = result.warehouses()
    every at in 1..listed.size { listed[at - 1].number < listed[at].number }
  }

  if divide_large(edit items, :by_warehouse, shares) is some(groups) {
    prove every end in 0..groups.size + 1 {
      0 <= groups[..end].sum(group => group.division.total) <= total_of(items)
    }

    return WarehouseSplit { items, groups, total: groups.sum(group => group.division.total) }
  }

  whole = check(items, shares)
  groups = divide_by_warehouse(edit items, shares)
  WarehouseSplit { items, groups, total: whole.total }
}

// Returns each warehouse that has any items, lowest number first.
pub fn WarehouseSplit.warehouses(self) -> List<Warehouse> {
  claim result.sum(warehouse => warehouse.total) == total_of(@items)
  claim every warehouse in result {
    warehouse.classes.sum(class => class.total) == warehouse.total
  }

  claim result.flat_map(warehouse => members_of(warehouse.classes)) == @items
  claim never panics
  claim terminates
  claim result.size == @groups.size and every at, warehouse in result {
    shows_group(warehouse, @items, items_in(@groups[..at]), @groups[at])
  }

  var sliced = List<Warehouse>(), start = 0
  for done, group in @groups {
    invariant start == @groups[..done].sum(each => each.division.size) and start <= @items.size
    invariant sliced.sum(warehouse => warehouse.total)
      == @groups[..done].sum(each => each.division.total)
    invariant sliced.flat_map(warehouse => members_of(warehouse.classes)) == @items[..start]

    division = group.division
    classes = slice_classes(@items[start..start + division.size], division.extents)
    sliced.push(Warehouse { number: group.warehouse, total: division.total, classes })
    start += division.size
  }

  sliced
}

// Gives the list back, in the order of its warehouses and then of their classes.
pub fn WarehouseSplit.into_items(take self) -> List<Item> {
  claim result == old @items

  take @items
}

// Classifies a large list on several cores. It leaves the rest to the one-core code, by returning
// none: a short list, one with hundreds of warehouses, and bad input.
fn divide_large(edit items: [Item], scope: Scope, shares: [Share]) -> List<Group>? {
  if items.size < min_wide_size or not shares.is_sorted() { return none }
  divide_widely(edit items, scope, shares, min_wide_size)
}

// Refuses bad input. The one pass that looks for a negative value also adds up the values.
fn check(items: [Item], shares: [Share]) -> Survey fails Refusal {
  if not shares.is_sorted() { fail :shares_out_of_order }
  whole = survey(items)
  if whole.lowest < 0 {
    fail :negative_value(items.first_where(each => each.value < 0) else never)
  }

  whole
}

fn slice_classes(items: [Item], extents: [Extent]) -> List<Class> {
  from items
  proved require size_of(extents) == items.size

  claim are_slices(result, items, extents)
  claim result.sum(class => class.total) == extents.sum(extent => extent.total)
  claim members_of(result) == items[..extents.sum(extent => extent.size)]

  var sliced = List<Class>(), start = 0
  for done, extent in extents {
    invariant start == extents[..done].sum(each => each.size) and start <= items.size

    end = start + extent.size
    sliced.push(Class { items: items[start..end], total: extent.total, cutoff: extent.cutoff })
    start = end
  }

  sliced
}

// The claims above are written in terms of these definitions, which are never compiled.

// Shares that fall are reported first, then the first item whose value is negative, and only then a
// negative limit.
spec fn is_due(refusal: Refusal, items: [Item], shares: [Share], limit: Int?) -> Bool {
  match refusal {
    :shares_out_of_order => not shares.is_sorted()
    :negative_value(bad) => shares.is_sorted() and items.first_where(each => each.value < 0) == bad
    :negative_limit(bad) =>
      shares.is_sorted() and items.all(each => each.value >= 0) and limit == bad and bad < 0
  }
}

spec fn members_of(ordered: [Class]) -> [Item] { ordered.flat_map(class => class.items.list()) }

// The rules of SPEC.md, for the classes of one list or one warehouse.
spec fn follow_the_rules(ordered: [Class], shares: [Share]) -> Bool {
  ordered.size == shares.size + 1
    and (every at, wanted in shares {
      is_boundary(members_of(ordered), members_of(ordered[..at + 1]).size, wanted)
    })
    and every class in ordered { describes_its_items(class) }
}

// Whether `items[..end]` is the shortest leading set of the ranked items that reaches the share,
// with its lowest-ranked item last.
spec fn is_boundary(items: [Item], end: Int, wanted: Share) -> Bool {
  goal = total_of(items) * wanted.units
  if end == 0 { return goal == 0 }
  if not (0 < end <= items.size) { return false }

  last = items[end - 1]
  reached = total_of(items[..end])
  whole = Percent(100).units
  (reached - last.value) * whole < goal <= reached * whole
    and (every each in items[..end] { not ranks_before(last, each) })
    and every each in items[end..] { not ranks_before(each, last) }
}

spec fn describes_its_items(class: Class) -> Bool {
  class.total == total_of(class.items) and match class.cutoff {
    none => class.items.is_empty()
    some(cutoff) => is_lowest(class.items, cutoff)
  }
}

// The harm to avoid: staff watch a class closely, while a costlier item sits in a later one.
spec fn hides_nothing_costly(ordered: [Class]) -> Bool {
  every at, class in ordered {
    if class.cutoff is some(cutoff) {
      every later in ordered[at + 1..] { later.items.all(each => each.value <= cutoff) }
    }
  }
}
