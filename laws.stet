// The rules that compare two calls. Nothing here is compiled.

part of abc

pub proof fn order_never_changes_a_class(items: List<Item>, shuffled: List<Item>, shares: [Share]) {
  require is_permutation(items, shuffled)

  claim if classify(items, shares) returns one and classify(shuffled, shares) returns other {
    are_the_same(one.classes(), other.classes())
  }

  if classify(items, shares) returns one and classify(shuffled, shares) returns other {
    rules_allow_one_answer(one.classes(), other.classes(), shares)
  }
}

pub proof fn each_warehouse_is_as_if_alone(items: List<Item>, shares: [Share], number: Int) {
  spec own = items.filter(each => each.warehouse == number)
  claim if classify_by_warehouse(items, shares) returns split
      and classify(own, shares) returns alone {
    every warehouse in split.warehouses() {
      if warehouse.number == number { are_the_same(warehouse.classes, alone.classes()) }
    }
  }

  if classify_by_warehouse(items, shares) returns split and classify(own, shares) returns alone {
    prove every warehouse in split.warehouses() {
      if warehouse.number == number { are_the_same(warehouse.classes, alone.classes()) }
    } by {
      rules_allow_one_answer(warehouse.classes, alone.classes(), shares)
    }
  }
}

// Whether each class has the same items, in any order, and the same total and cutoff.
spec fn are_the_same(these: [Class], those: [Class]) -> Bool {
  these.size == those.size and every at, class in these {
    is_permutation(class.items, those[at].items)
      and class.total == those[at].total
      and class.cutoff == those[at].cutoff
  }
}
