// Divides amounts of money without losing or inventing a cent.

// The limit is a billion, which keeps any total of bills exact in a client's floating point.
pub type Cents = Int where 0 <= it <= 100_000_000_000

pub type Percent = Decimal(2) where 0 <= it <= 100

// True if `share` is less than a cent from exactly `part / whole` of `amount`. So a part of zero
// pays nothing.
pub spec fn is_share_of(share: Int, amount: Int, part: Int, whole: Int) -> Bool {
  (share - 1) * whole < amount * part < (share + 1) * whole
}

// Returns the percentage of an amount to the nearest cent, rounding half a cent up.
pub fn percent_of(amount: Cents, percent: Percent) -> Cents {
  claim result <= amount
  claim -5000 < result * 10_000 - amount * percent.units <= 5000

  (amount * percent.units + 5000) / 10_000
}

type Money = Decimal(2)

// Divides an amount in proportion to the weights, by the largest remainder method: each share is
// rounded down, and the leftover cents go to those that lost the most. A tie goes to the earlier.
pub fn split(amount: Cents, weights: [Int]) -> List<Cents> {
  proved require weights.all(weight => weight >= 0) and weights.sum() > 0
  claim result.size == weights.size and result.sum() == amount
  claim every at, share in result { is_share_of(share, amount, weights[at], weights.sum()) }

  shares = Money.units(amount).split_by_weights(weights) else panic("some weight is positive")
  shares.map(share => Cents(share.units))
}
