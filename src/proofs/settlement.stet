// Lemmas for the claims in settlement.stet.
part of settlement

// A split among a run of payers is one among them all, if the others have no days in the stretch.
proof fn covers_all_payers(
  division: Division,
  listed: [Int],
  stretch: Stretch,
  let: [Tenancy],
  payers: Int,
  weights: MonthWeights?,
) {
  spec end = division.first + division.cents.size

  require listed.size > 0 and is_split(division.cents, stretch.cents, listed) and end <= payers
  require end <= let.size or is_vacant(stretch, let)
  require every at, weight in listed {
    weight == weight_shared(division.first + at, stretch, let, weights)
  }

  require every payer in 0..payers {
    division.first <= payer < end or days_shared(payer, stretch, let) == 0
  }

  claim is_divided(
    range_list(0, payers).map(payer => division.owed_by(payer)),
    stretch,
    let,
    weights,
  )
  claim every payer in 0..payers { division.suits(payer, stretch, let) }

  paid = range_list(0, payers).map(payer => division.owed_by(payer))
  all = range_list(0, payers).map(payer => weight_shared(payer, stretch, let, weights))
  prove every payer in 0..payers {
    if days_shared(payer, stretch, let) <= 0 { all[payer] == 0 }
  }

  money.zeros_change_no_split(paid, stretch.cents, all, division.first, end)
  prove every payer in 0..payers {
    if all[payer] == 0 { paid[payer] == 0 }
  }
}

proof fn charges_add_up(charges: [Charge], stretches: [Stretch], divisions: [Division]) {
  require divisions.size == stretches.size
  require every payer, charge in charges {
    charge.variable == divisions.sum(each => each.owed_by(payer))
  }

  require every at, stretch in stretches {
    range_list(0, charges.size).map(payer => divisions[at].owed_by(payer)).sum() == stretch.cents
  }

  claim charges.sum(charge => charge.variable) == stretches.sum(stretch => stretch.cents)

  payers = range_list(0, charges.size)
  sum_by_rows_or_columns(
    payers,
    divisions,
    (payer, each) => Int(each.owed_by(payer)),
    payer => divisions.sum(each => each.owed_by(payer)),
    each => payers.sum(payer => each.owed_by(payer)),
  )
}

pub proof fn owner_shares_no_tenants_day(
  shares: [StretchShare],
  stretches: [Stretch],
  let: [Tenancy],
) {
  require are_shares_for(shares, let.size, stretches, let)
  claim every share in shares { let.all(tenancy => share.is_apart_from(tenancy)) }
}

// True if nobody but that tenant shares in the stretch.
pub spec fn has_alone(payer: Int, stretch: Stretch, let: [Tenancy]) -> Bool {
  every other in 0..let.size + 1 { (days_shared(other, stretch, let) > 0) == (other == payer) }
}

pub proof fn sole_payer_pays_all(
  charges: [Charge],
  stretch: Stretch,
  let: [Tenancy],
  weights: MonthWeights?,
  payer: Int,
) {
  spec paid = charges.map(charge => paid_for(stretch, charge.shares))

  require 0 <= payer < charges.size <= let.size + 1
  require is_divided(paid, stretch, let, weights) and has_alone(payer, stretch, let)

  claim paid_for(stretch, charges[payer].shares) == stretch.cents

  all = range_list(0, paid.size).map(other => weight_shared(other, stretch, let, weights))
  money.only_weight_pays_all(paid, stretch.cents, all, payer)
}

// A tenant who has a run of stretches to themselves, and no day in any other, pays for just those.
pub proof fn own_run_is_paid_in_full(
  charges: [Charge],
  stretches: [Stretch],
  let: [Tenancy],
  weights: MonthWeights?,
  payer: Int,
  from: Int,
  to: Int,
) {
  require 0 <= payer < charges.size <= let.size + 1 and 0 <= from <= to <= stretches.size
  require are_in_order(stretches) and is_use_shared(charges, stretches, let, weights)
  require every at, stretch in stretches {
    if from <= at < to {
      has_alone(payer, stretch, let)
    } else {
      days_shared(payer, stretch, let) == 0
    }
  }

  claim charges[payer].shares.size == to - from
  claim every at, share in charges[payer].shares {
    share.is_of(stretches[from + at]) and share.variable_cents == share.stretch_cents
  }

  shares = charges[payer].shares
  filter_none(stretches[..from], stretch => days_shared(payer, stretch, let) > 0)
  filter_all(stretches[from..to], stretch => days_shared(payer, stretch, let) > 0)

  // Nor do they share in any after the run, so their charge lists just the run.
  filter_none(stretches[to..], stretch => days_shared(payer, stretch, let) > 0)
  prove stretches.filter(stretch => days_shared(payer, stretch, let) > 0) == stretches[from..to]
  prove every at, share in shares { share.is_of(stretches[from + at]) }
  prove every at, share in shares { share.variable_cents == share.stretch_cents } by {
    sole_payer_pays_all(charges, stretches[from + at], let, weights, payer)
  }
}

pub proof fn others_keep_apart(
  shares: [StretchShare],
  other: Int,
  stretches: [Stretch],
  let: [Tenancy],
  payer: Int,
) {
  require 0 <= payer < let.size and 0 <= other <= let.size and other != payer
  require are_shares_for(shares, other, stretches, let)
  require every stretch in stretches {
    has_alone(payer, stretch, let) or days_shared(payer, stretch, let) == 0
  }

  claim shares.all(share => share.is_apart_from(let[payer]))
}

pub proof fn inside_is_had_alone(
  stretch: Stretch,
  period: Period,
  tenancies: [Tenancy],
  payer: Int,
) {
  spec let = occupancy.let_during(period, tenancies)
  spec first = stretch.period.first_day.day_number()
  spec last = stretch.period.last_day.day_number()

  require 0 <= payer < let.size and occupancy.never_overlap(tenancies, period)
  require let[payer].covers(first) and let[payer].covers(last)

  claim has_alone(payer, stretch, let)

  prove every other, tenancy in let {
    (days_covered(tenancy, stretch.period) > 0) == (other == payer)
  }
}
