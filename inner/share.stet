// Shares of the spending, and the amounts that reach them.

pub type Percent = Decimal(4)

// A cumulative share of the total value, as a percentage, such as 80 or 99.5.
pub type Share = Percent where 0 <= it <= 100

const units_in_whole = 1_000_000  // 100 percent, in a Percent's units

// Returns the least whole amount that is at least this share of the total.
pub fn threshold(share: Share, total: i128) -> i128 {
  require total >= 0

  claim result * 1_000_000 >= total * share.units
  claim (result - 1) * 1_000_000 < total * share.units
  claim 0 <= result <= total
  claim result == amount_for(share, total)

  total.mul_div(share.units, units_in_whole, :ceiling) else never
}

// Returns each share's threshold.
pub fn thresholds_for(shares: [Share], total: i128) -> List<i128> {
  require total >= 0
  proved require shares.is_sorted()

  claim result == amounts_for(shares, total)
  claim never_fall(result) and result.all(each => 0 <= each <= total)

  proof amounts_never_fall(shares, total)
  shares.map(share => threshold(share, total))
}

pub spec fn amount_for(share: Share, total: Int) -> Int {
  claim (result - 1) * 1_000_000 < total * share.units <= result * 1_000_000

  (total * share.units + 999_999).floor_div(1_000_000)
}

pub spec fn amounts_for(shares: [Share], total: Int) -> [Int] {
  shares.map(share => amount_for(share, total))
}

pub spec fn never_fall(amounts: [Int]) -> Bool {
  every late in 0..amounts.size {
    every early in 0..late { amounts[early] <= amounts[late] }
  }
}

pub proof fn amounts_never_fall(shares: [Share], total: Int) {
  require shares.is_sorted(), total >= 0

  claim never_fall(amounts_for(shares, total))
}
