// Shows where a workshop's money sits, first overall and then in each of its two warehouses.
import abc { Class, Item }

fn print_classes(classes: [Class]) {
  for rank, class in classes {
    name = ["A", "B", "C"][rank]
    if class.cutoff is some(cutoff) {
      numbers = class.items.map(item => item.number).sorted()
      Console.print("  {name}: items {numbers}, worth {class.total}, down to {cutoff}")
    } else {
      Console.print("  {name}: empty")
    }
  }
}

fn main() {
  stock: List<Item> = [
    Item { number: 101, value: 300, warehouse: 1 },
    Item { number: 102, value: 5000, warehouse: 1 },
    Item { number: 103, value: 100, warehouse: 2 },
    Item { number: 104, value: 900, warehouse: 2 },
    Item { number: 105, value: 3200, warehouse: 1 },
    Item { number: 106, value: 300, warehouse: 2 },
    Item { number: 107, value: 200, warehouse: 1 },
  ]

  // Class A reaches 80% of the spending, A and B together reach 95%, and C is the rest.
  overall = abc.classify(stock, [80, 95])
  Console.print("All stock, worth {overall.total}")
  print_classes(overall.classes())

  // Taking the list back saves a copy of it.
  by_warehouse = abc.classify_by_warehouse(overall.into_items(), [80, 95])
  for warehouse in by_warehouse.warehouses() {
    Console.print("Warehouse {warehouse.number}, worth {warehouse.total}")
    print_classes(warehouse.classes)
  }
}
