// Divides amounts of money without losing or inventing a cent.
part proofs/money

// The limit is a billion, which keeps any total of bills exact in a client's floating point.
pub type Cents = Int where 0 <= it <= 100_000_000_000

pub type Percent = Decimal(2) where 0 <= it <= 100

// True if `share` is less than a cent from exactly `part / whole` of `amount`. So a part of zero
// pays nothing.
pub spec fn is_share_of(share: Int, amount: Int, part: Int, whole: Int) -> Bool {
  (share - 1) * whole < amount * part < (share + 1) * whole
}

// Returns the percentage of an amount to the nearest cent, rounding half a cent up.
pub fn percent_of(amount: Cents, percent: Percent) -> Cents {
  claim result <= amount
  claim -5000 < result * 10_000 - amount * percent.units <= 5000

  (amount * percent.units + 5000) / 10_000
}

// True if no share was rounded up ahead of one that lost more by being rounded down, or ahead of an
// earlier one that lost the same.
pub spec fn are_leftovers_fair(shares: [Cents], amount: Int, weights: [Int]) -> Bool {
  whole = weights.sum()
  shares.size == weights.size and every up, raised in shares {
    every down, lowered in shares {
      would_have_lost = amount * weights[up] - (raised - 1) * whole
      lost = amount * weights[down] - lowered * whole
      if would_have_lost < whole and lost >= 0 {
        would_have_lost > lost or (would_have_lost == lost and up < down)
      }
    }
  }
}

// True if the shares divide the amount in proportion to the weights, to the cent.
pub spec fn is_split(shares: [Cents], amount: Int, weights: [Int]) -> Bool {
  are_leftovers_fair(shares, amount, weights)
    and shares.sum() == amount
    and every at, share in shares { is_share_of(share, amount, weights[at], weights.sum()) }
}

// That leaves no choice about any cent, so a bill always divides the same way.
pub proof fn only_one_split(a: [Cents], b: [Cents], amount: Int, weights: [Int]) {
  require is_split(a, amount, weights) and is_split(b, amount, weights)
  claim a == b

  prove every i in 0..a.size {
    every j in 0..a.size { not (a[i] > b[i] and a[j] < b[j]) }
  }
}

// A share that has been rounded down. It lost `remainder / whole` of a cent.
data Rounded { at: Int, cents: Cents, remainder: i128 }

fn Rounded.is_ahead_of(self, other: Rounded) -> Bool {
  @remainder > other.remainder or (@remainder == other.remainder and @at < other.at)
}

fn round_down(at: Int, amount: Cents, weight: Int, whole: i128) -> Rounded {
  proved require 0 <= weight <= whole and whole > 0
  claim result.at == at and 0 <= result.remainder < whole
  claim result.cents * whole + result.remainder == amount * weight

  exact = i128(amount) * weight
  Rounded { at, cents: Cents(exact / whole), remainder: exact % whole }
}

// Returns the share that has exactly `count` others ahead of it.
fn ranked_at(shares: [Rounded], count: Int) -> Rounded {
  proved require 0 <= count < shares.size and every at, share in shares { share.at == at }
  claim shares.has(result)
  claim shares.count(share => share.is_ahead_of(result)) == count

  var ranked = copy shares
  ranked.sort_with((a, b) => a.is_ahead_of(b))
  proof permutation_distinct(ranked, shares, share => share.at)
  ranked[count]
}

// Divides an amount in proportion to the weights, by the largest remainder method: each share is
// rounded down, and the leftover cents go to those that lost the most. A tie goes to the earlier.
// `Decimal.split_by_weights` does the same, but its claims don't say who gets those cents.
pub fn split(amount: Cents, weights: [Int]) -> List<Cents> {
  proved require weights.all(weight => weight >= 0) and weights.sum() > 0
  claim is_split(result, amount, weights)

  whole = weights.sum(weight => i128(weight))
  prove whole == weights.sum()
  rounded = List.filled_by(weights.size, at => round_down(at, amount, weights[at], whole))
  leftover = amount - rounded.sum(share => share.cents)
  proof remainders_add_up(rounded, amount, weights, whole)
  proof sum_bounds(rounded, share => share.remainder, 0, whole - 1)
  prove rounded.sum(share => share.remainder) == leftover * whole
  prove 0 <= leftover < rounded.size

  first_without = ranked_at(rounded, leftover)
  proof exact_shares_get_nothing(rounded, first_without, leftover, whole)
  rounded.map(share => Cents(share.cents + Int(share.is_ahead_of(first_without))))
}
