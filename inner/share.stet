// Shares of the spending, and the amounts that reach them.

pub type Percent = Decimal(4)

// A cumulative share of the total value, as a percentage, such as 80 or 99.5.
pub type Share = Percent where 0 <= it <= 100

const units_in_whole = 1_000_000  // 100 percent, in a Percent's units

// Returns the least whole amount that is at least this share of the total.
pub fn threshold(share: Share, total: i128) -> i128 {
  require total >= 0

  claim result * 1_000_000 >= total * share.units
  claim (result - 1) * 1_000_000 < total * share.units
  claim 0 <= result <= total

  total.mul_div(share.units, units_in_whole, :ceiling) else never
}
