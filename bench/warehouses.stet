// Measures what the warehouses cost: the memory for many of them, and the time for numbers that
// collide.
//
// With no arguments, it times several numberings of 256 warehouses. With `by_warehouse` or
// `by_part` and a count of shares, it does one job in about 490,000 warehouses. Run that under
// `time -v` to see its peak.
import abc { Item, Percent, Share }
import random
import ./long_tail

fn stock(size: Size, warehouses: [Int]) -> List<Item> {
  var rng = random.new(1)
  List.filled_by(size, number => {
    value = long_tail.draw_value(edit rng)
    Item { number, value, warehouse: warehouses[rng.below(warehouses.size)] }
  })
}

fn spaced(count: Size, step: Int) -> List<Int> { List.filled_by(count, at => at * step) }

// These are the lowest numbers that all hash to one slot in inner/directory.stet.
fn colliding() -> List<Int> {
  var numbers = List<Int>(), number = 0
  while numbers.size < 256 {
    if (u64(number) *% 0x9e37_79b9_7f4a_7c15) >> 53 == 0 { numbers.push(number) }
    number += 1
  }

  numbers
}

// Returns the middle time of five, in ms.
fn time_for(items: [Item]) -> Int {
  times = List.filled_by(5, _ => {
    own = copy items
    start = Clock.monotonic()
    _ = abc.classify_by_warehouse(own, [80, 95])
    Clock.monotonic() - start
  })

  times.sorted()[2].ms()
}

fn time_numbering(name: Str, warehouses: [Int]) {
  var items = stock(10_000_000, warehouses)
  mixed = time_for(items)
  items.sort_by_int(item => item.warehouse)
  Console.print("{name.pad_end(20)} {mixed} ms, and {time_for(items)} ms in warehouse order")
}

fn list_warehouses(way: Str, share_count: Int) {
  items = stock(2_000_000, spaced(500_000, 1))
  shares = List.filled_by(share_count, at => {
    Share(Percent.units((at + 1) * 1_000_000 / (share_count + 1)))
  })

  listed = match way {
    "by_warehouse" => abc.classify_by_warehouse(items, shares).warehouses().size
    "by_part" => abc.classify_by_part(items, shares).warehouses().size
    else => panic("the first argument is by_warehouse or by_part")
  }

  Console.print("{listed.with_commas()} warehouses, each with {share_count + 1} classes")
}

fn main() {
  match Env.args() {
    [] => {
      for step in [1, 1000, 100_000_000, 1_346_269] {
        time_numbering("{step.with_commas()} apart", spaced(256, step))
      }

      time_numbering("colliding", colliding())
    }
    [way, count] => list_warehouses(way, count.to_int() else panic("the second is a count"))
    else => panic("there are two arguments or none")
  }
}
