// The rules that take more than one call to state. Nothing here is compiled.

part of abc

pub proof fn order_never_changes_a_class(items: List<Item>, shuffled: List<Item>, shares: [Share]) {
  require is_permutation(items, shuffled)

  claim if classify(items, shares) returns one and classify(shuffled, shares) returns other {
    are_the_same(one.classes(), other.classes())
  }

  if classify(items, shares) returns one and classify(shuffled, shares) returns other {
    rules_allow_one_answer(one.classes(), other.classes(), shares)
  }
}

pub proof fn each_warehouse_is_as_if_alone(items: List<Item>, shares: [Share], number: Int) {
  spec own = items.filter(each => each.warehouse == number)
  claim if classify_by_warehouse(items, shares) returns split
      and classify(own, shares) returns alone {
    every warehouse in split.warehouses() {
      if warehouse.number == number { are_the_same(warehouse.classes, alone.classes()) }
    }
  }

  if classify_by_warehouse(items, shares) returns split and classify(own, shares) returns alone {
    prove every warehouse in split.warehouses() {
      if warehouse.number == number { are_the_same(warehouse.classes, alone.classes()) }
    } by {
      rules_allow_one_answer(warehouse.classes, alone.classes(), shares)
    }
  }
}

pub proof fn a_limit_changes_only_two_classes(rows: List<Item>, shares: [Share], limit: RowLimit) {
  claim if classify_by_part(rows, shares) returns unlimited
      and classify_by_part(rows, shares, limit) returns limited {
    differ_only_at_the_top(unlimited.classes(), limited.classes(), limit)
  }

  if classify_by_part(rows, shares) returns unlimited
      and classify_by_part(rows, shares, limit) returns limited {
    catalog_is_unique(unlimited.catalog, limited.catalog, rows)
    placings_agree(unlimited.classes(), limited.classes(), limited.catalog, rows, shares, limit)
  }
}

// The harm to avoid: a caller's number is lost on its way to being a limit, and nothing says so.
pub proof fn no_number_is_taken_for_no_limit(rows: List<Item>, shares: [Share], number: Int) {
  // This is every Int that a program can hold. A lemma's would otherwise have no bounds.
  require Int.min_value() <= number <= Int.max_value()

  claim if classify_by_part(rows, shares, RowLimit.of(number)) returns split {
    shares.is_empty() or split.classes()[0].rows.size <= number
  }
}

// Only the first two classes may differ, and only if the top one had too many rows. Together they
// hold the same.
spec fn differ_only_at_the_top(unlimited: [PartClass], limited: [PartClass], limit: Int) -> Bool {
  if unlimited.is_empty() or limited.size != unlimited.size { return false }

  changed = if unlimited.size > 1 and unlimited[0].rows.size > limit { 2 } else { 0 }
  (every at in changed..limited.size { is_same_class(unlimited[at], limited[at]) })
    and if changed > 0 {
      is_permutation(unlimited[0].parts + unlimited[1].parts, limited[0].parts + limited[1].parts)
        and is_permutation(unlimited[0].rows + unlimited[1].rows, limited[0].rows + limited[1].rows)
    }
}

spec fn is_same_class(this: PartClass, that: PartClass) -> Bool {
  is_permutation(this.parts, that.parts)
    and is_permutation(this.rows, that.rows)
    and this.total == that.total
    and this.cutoff == that.cutoff
}

// Whether each class has the same items, in any order, and the same total and cutoff.
spec fn are_the_same(these: [Class], those: [Class]) -> Bool {
  these.size == those.size and every at, class in these {
    is_permutation(class.items, those[at].items)
      and class.total == those[at].total
      and class.cutoff == those[at].cutoff
  }
}
