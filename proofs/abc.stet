// Lemmas that carry the selection's results over to the classes that a caller is given.

part of abc

spec fn are_slices(sliced: [Class], items: [Item], extents: [Extent]) -> Bool {
  sliced.size == extents.size and every at, class in sliced {
    (start, extent) = (size_of(extents[..at]), extents[at])
    start + extent.size <= items.size
      and class.items == items[start..start + extent.size]
      and class.total == extent.total
      and class.cutoff == extent.cutoff
  }
}

spec fn shows_group(warehouse: Warehouse, items: [Item], start: Int, group: Group) -> Bool {
  end = start + group.division.size
  0 <= start
    and end <= items.size
    and warehouse.number == group.warehouse
    and warehouse.total == group.division.total
    and are_slices(warehouse.classes, items[start..end], group.division.extents)
}

proof fn slices_join(sliced: [Class], items: [Item], extents: [Extent], count: Int) {
  require are_slices(sliced, items, extents), 0 <= count <= sliced.size
  decreases count

  claim size_of(extents[..count]) <= items.size
    and members_of(sliced[..count]) == items[..size_of(extents[..count])]

  if count > 0 { slices_join(sliced, items, extents, count - 1) }
}

proof fn classes_follow_the_rules(
  items: [Item],
  extents: [Extent],
  shares: [Share],
  sliced: [Class],
) {
  require has_no_negative(items),
    are_classes(items, extents, shares),
    are_slices(sliced, items, extents)

  claim members_of(sliced) == items
  claim follow_the_rules(sliced, shares)
  claim hides_nothing_costly(sliced)

  slices_join(sliced, items, extents, sliced.size)

  prove every at, class in sliced { describes_its_items(class) } by {
    prove extents[at].describes(items, size_of(extents[..at]))
  }

  prove every late in 0..sliced.size {
    every early in 0..late {
      if sliced[early].cutoff is some(cutoff) {
        sliced[late].items.all(each => each.value <= cutoff)
      }
    }
  }
}

// A group has all the items of its warehouse.
proof fn group_is_whole(items: [Item], groups: [Group], shares: [Share], at: Int) {
  require are_groups(items, groups, :by_warehouse, shares), 0 <= at < groups.size

  spec start = items_in(groups[..at])
  spec end = start + groups[at].division.size
  claim end <= items.size
    and items.filter(each => each.warehouse == groups[at].warehouse) == items[start..end]

  number = groups[at].warehouse
  other_groups(items, groups, shares, 0, at, number)
  other_groups(items, groups, shares, at + 1, groups.size, number)
  prove items[..start].filter(each => each.warehouse == number) == []
  prove items[end..].filter(each => each.warehouse == number) == []
  prove items[start..end].filter(each => each.warehouse == number) == items[start..end]
}

proof fn other_groups(
  items: [Item],
  groups: [Group],
  shares: [Share],
  first: Int,
  end: Int,
  number: Int,
) {
  require are_groups(items, groups, :by_warehouse, shares), 0 <= first <= end <= groups.size
  require every at in first..end { groups[at].warehouse != number }
  decreases end

  claim every at in items_in(groups[..first])..items_in(groups[..end]) {
    at < items.size and items[at].warehouse != number
  }

  if first < end { other_groups(items, groups, shares, first, end - 1, number) }
}

proof fn warehouses_follow_the_rules(
  given: [Item],
  items: [Item],
  groups: [Group],
  shares: [Share],
  listed: [Warehouse],
) {
  require is_permutation(items, given),
    has_no_negative(given),
    are_groups(items, groups, :by_warehouse, shares)
  require listed.size == groups.size,
    every at, warehouse in listed {
      shows_group(warehouse, items, items_in(groups[..at]), groups[at])
    }

  claim every at, warehouse in listed {
    own = given.filter(each => each.warehouse == warehouse.number)
    not own.is_empty()
      and is_permutation(members_of(warehouse.classes), own)
      and warehouse.total == total_of(own)
      and follow_the_rules(warehouse.classes, shares)
      and hides_nothing_costly(warehouse.classes)
  } by {
    (start, group) = (items_in(groups[..at]), groups[at])
    prove group.describes(items, start, :by_warehouse, shares)
    prove shows_group(warehouse, items, start, group)
    prove has_no_negative(items)
    group_is_whole(items, groups, shares, at)
    permutation_filter(items, given, each => each.warehouse == warehouse.number)
    classes_follow_the_rules(
      items[start..start + group.division.size],
      group.division.extents,
      shares,
      warehouse.classes,
    )
  }
}
