// Lemmas that carry the selection's results over to the classes that a caller is given.

part of abc

spec fn are_slices(sliced: [Class], items: [Item], extents: [Extent]) -> Bool {
  sliced.size == extents.size and every at, class in sliced {
    (start, extent) = (size_of(extents[..at]), extents[at])
    start + extent.size <= items.size
      and class.items == items[start..start + extent.size]
      and class.total == extent.total
      and class.cutoff == extent.cutoff
  }
}

spec fn shows_group(warehouse: Warehouse, items: [Item], start: Int, group: Group) -> Bool {
  end = start + group.division.size
  0 <= start
    and end <= items.size
    and warehouse.number == group.warehouse
    and warehouse.total == group.division.total
    and are_slices(warehouse.classes, items[start..end], group.division.extents)
}

proof fn slices_join(sliced: [Class], items: [Item], extents: [Extent], count: Int) {
  require are_slices(sliced, items, extents), 0 <= count <= sliced.size
  decreases count

  claim size_of(extents[..count]) <= items.size
    and members_of(sliced[..count]) == items[..size_of(extents[..count])]

  if count > 0 {
    slices_join(sliced, items, extents, count - 1)
    prove sliced[..count] == sliced[..count - 1] + [sliced[count - 1]]
    prove size_of(extents[..count]) == size_of(extents[..count - 1]) + extents[count - 1].size
  }
}

proof fn classes_follow_the_rules(
  items: [Item],
  extents: [Extent],
  shares: [Share],
  sliced: [Class],
) {
  require has_no_negative(items),
    are_classes(items, extents, shares),
    are_slices(sliced, items, extents)

  claim members_of(sliced) == items
  claim follow_the_rules(sliced, shares)
  claim hides_nothing_costly(sliced)

  unfold are_classes(items, extents, shares)
  slices_join(sliced, items, extents, sliced.size)
  prove members_of(sliced) == items
  prove total_of(items) >= 0
  prove every at, wanted in shares {
    is_boundary(items, members_of(sliced[..at + 1]).size, wanted)
  } by {
    slices_join(sliced, items, extents, at + 1)
    end = size_of(extents[..at + 1])
    reaches_share(items, end, wanted)
  }

  prove every at, class in sliced { describes_its_items(class) } by {
    prove extents[at].describes(items, size_of(extents[..at]))
  }

  prove every late in 0..sliced.size {
    every early in 0..late {
      if sliced[early].cutoff is some(cutoff) {
        sliced[late].items.all(each => each.value <= cutoff)
      }
    }
  } by {
    end = size_of(extents[..early + 1])
    prove extents[early].describes(items, size_of(extents[..early]))
    prove end == size_of(extents[..early]) + extents[early].size
    prove end <= size_of(extents[..late])
    prove boundaries.is_boundary(
      items,
      amount_for(shares[early], total_of(items)),
      end,
      total_of(items[..end]),
    )
    if sliced[early].cutoff is some(cutoff) {
      prove end > 0 and items[end - 1].value <= cutoff
      prove every at in end..items.size { items[at].value <= cutoff }
    }
  }
}

proof fn reaches_share(items: [Item], end: Int, wanted: Share) {
  require 0 <= end <= items.size, total_of(items) >= 0
  require boundaries.is_boundary(
    items,
    amount_for(wanted, total_of(items)),
    end,
    total_of(items[..end]),
  )

  claim is_boundary(items, end, wanted)
}

// A group has all the items of its warehouse.
proof fn group_is_whole(items: [Item], groups: [Group], shares: [Share], at: Int) {
  require are_groups(items, groups, :by_warehouse, shares), 0 <= at < groups.size

  spec start = items_in(groups[..at])
  spec end = start + groups[at].division.size
  claim end <= items.size
    and items.filter(each => each.warehouse == groups[at].warehouse) == items[start..end]

  number = groups[at].warehouse
  prove groups[at].describes(items, start, :by_warehouse, shares)
  other_groups(items, groups, shares, 0, at, number)
  other_groups(items, groups, shares, at + 1, groups.size, number)
  prove end == items_in(groups[..at + 1])
  prove items[..start].filter(each => each.warehouse == number) == []
  prove items[end..].filter(each => each.warehouse == number) == []
  prove items[start..end].filter(each => each.warehouse == number) == items[start..end]
  prove items == items[..start] + items[start..end] + items[end..]
}

proof fn other_groups(
  items: [Item],
  groups: [Group],
  shares: [Share],
  first: Int,
  end: Int,
  number: Int,
) {
  require are_groups(items, groups, :by_warehouse, shares), 0 <= first <= end <= groups.size
  require every at in first..end { groups[at].warehouse != number }
  decreases end

  claim every at in items_in(groups[..first])..items_in(groups[..end]) {
    at < items.size and items[at].warehouse != number
  }

  if first < end {
    other_groups(items, groups, shares, first, end - 1, number)
    prove groups[end - 1].describes(items, items_in(groups[..end - 1]), :by_warehouse, shares)
    prove items_in(groups[..end]) == items_in(groups[..end - 1]) + groups[end - 1].division.size
  }
}

proof fn warehouses_follow_the_rules(
  given: [Item],
  items: [Item],
  groups: [Group],
  shares: [Share],
  listed: [Warehouse],
) {
  require is_permutation(items, given),
    has_no_negative(given),
    are_groups(items, groups, :by_warehouse, shares)
  require listed.size == groups.size,
    every at, warehouse in listed {
      shows_group(warehouse, items, items_in(groups[..at]), groups[at])
    }

  claim every at, warehouse in listed {
    own = given.filter(each => each.warehouse == warehouse.number)
    not own.is_empty()
      and is_permutation(members_of(warehouse.classes), own)
      and warehouse.total == total_of(own)
      and follow_the_rules(warehouse.classes, shares)
      and hides_nothing_costly(warehouse.classes)
  } by {
    (start, group) = (items_in(groups[..at]), groups[at])
    prove group.describes(items, start, :by_warehouse, shares)
    prove shows_group(warehouse, items, start, group)
    prove has_no_negative(items)
    group_is_whole(items, groups, shares, at)
    permutation_filter(items, given, each => each.warehouse == warehouse.number)
    classes_follow_the_rules(
      items[start..start + group.division.size],
      group.division.extents,
      shares,
      warehouse.classes,
    )
  }
}
