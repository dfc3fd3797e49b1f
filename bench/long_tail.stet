// Long-tailed values, for the made-up stock of bench/warehouses.stet and test/millions.stet.

import random

// These are lognormal, with a spread that gives about a fifth of the items 80% of the value.
pub fn draw_value(edit rng: random.Rng) -> Int {
  (9.0 + 1.7 * rng.normal()).exp().to_int() else panic("a value fits in an Int")
}
