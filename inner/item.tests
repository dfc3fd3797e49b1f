test "value decides first, then item number, then warehouse" {
  ranked = [
    Item { number: 9, value: 50, warehouse: 9 },
    Item { number: -1, value: 20, warehouse: 9 },
    Item { number: 2, value: 20, warehouse: 1 },
    Item { number: 2, value: 20, warehouse: 3 },
    Item { number: 0, value: 0, warehouse: 0 },
  ]

  for i, a in ranked {
    for j, b in ranked { expect ranks_before(a, b) == (i < j) }
  }
}
