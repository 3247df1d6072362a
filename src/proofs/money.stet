// Lemmas for the claims in money.stet.
part of money

// What the shares lost by rounding makes up the leftover cents.
proof fn remainders_add_up(rounded: [Rounded], amount: Int, weights: [Int], whole: Int) {
  require rounded.size == weights.size
  require every at, share in rounded {
    share.cents * whole + share.remainder == amount * weights[at]
  }

  claim rounded.sum(share => share.cents) * whole + rounded.sum(share => share.remainder)
    == amount * weights.sum()

  if rounded.size > 0 {
    remainders_add_up(rounded[..rounded.size - 1], amount, weights[..weights.size - 1], whole)
  }
}

// There are too few leftover cents to reach a share that lost nothing.
proof fn exact_shares_get_nothing(rounded: [Rounded], cut: Rounded, leftover: Int, whole: Int) {
  require cut.remainder >= 0 and every share in rounded { 0 <= share.remainder < whole }
  require rounded.sum(share => share.remainder) == leftover * whole
  require rounded.count(share => share.is_ahead_of(cut)) == leftover
  claim every share in rounded {
    if share.is_ahead_of(cut) { share.remainder > 0 }
  }

  if cut.remainder == 0 {
    sum_scaled(
      rounded,
      whole - 1,
      share => Int(share.is_ahead_of(cut)),
      share => (whole - 1) * Int(share.is_ahead_of(cut)),
    )
  }
}

// Shares of no weight can be added at both ends of a split.
pub proof fn zeros_change_no_split(
  shares: [Cents],
  amount: Int,
  weights: [Int],
  from: Int,
  to: Int,
) {
  require shares.size == weights.size and 0 <= from < to <= shares.size
  require is_split(shares[from..to], amount, weights[from..to])
  require every at in 0..shares.size { from <= at < to or (shares[at] == 0 and weights[at] == 0) }
  claim is_split(shares, amount, weights)

  prove weights[..from].sum() == 0 and weights[to..].sum() == 0
  prove shares[..from].sum() == 0 and shares[to..].sum() == 0
  prove weights.sum() == weights[from..to].sum()
}

// Whoever has all of the weight pays all of the amount.
pub proof fn only_weight_pays_all(shares: [Cents], amount: Int, weights: [Int], only: Int) {
  require is_split(shares, amount, weights) and 0 <= only < shares.size
  require every at, weight in weights { at == only or weight == 0 }
  claim shares[only] == amount
}
