test threshold {
  80, 1000        => 800
  80, 1001        => 801
  80, 1           => 1
  80, 0           => 0
  0, 1000         => 0
  100, 1000       => 1000
  99.5, 1000      => 995
  0.0001, 1000    => 1
  0.0001, 3000000 => 3
}

test "a threshold is exact even where the product is beyond 128 bits" {
  expect threshold(100, i128.max_value()) == i128.max_value()
  expect threshold(50, i128.max_value()) == i128.max_value() / 2 + 1
}
