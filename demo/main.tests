import system { FakeLog, FakeStdout }

test "the demo prints the classes overall and by warehouse" {
  var stdout = FakeStdout.new()
  code = with Console = edit stdout, Log = FakeLog.new() { main() }
  expect code == 0
  expect stdout.out.utf8_lossy().lines() == [
    "All stock, worth 10000",
    "  A: items [102, 105], worth 8200, down to 3200",
    "  B: items [101, 104, 106], worth 1500, down to 300",
    "  C: items [103, 107], worth 300, down to 100",
    "Warehouse 1, worth 8700",
    "  A: items [102, 105], worth 8200, down to 3200",
    "  B: items [101], worth 300, down to 300",
    "  C: items [107], worth 200, down to 200",
    "Warehouse 2, worth 1300",
    "  A: items [104, 106], worth 1200, down to 300",
    "  B: items [103], worth 100, down to 100",
    "  C: empty",
  ]
}
