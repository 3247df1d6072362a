// Lemmas for the claims in settlement.stet.
part of settlement

// A split among a run of payers is one among them all, if the others have no days in the stretch.
proof fn covers_all_payers(
  division: Division,
  listed: [Int],
  stretch: Stretch,
  let: [Tenancy],
  payers: Int,
  weights: MonthWeights?,
) {
  spec end = division.first + division.cents.size

  require listed.size > 0 and is_split(division.cents, stretch.cents, listed) and end <= payers
  require end <= let.size or is_vacant(stretch, let)
  require every at, weight in listed {
    weight == weight_shared(division.first + at, stretch, let, weights)
  }

  require every payer in 0..payers {
    division.first <= payer < end or days_shared(payer, stretch, let) == 0
  }

  claim is_divided(
    range_list(0, payers).map(payer => division.owed_by(payer)),
    stretch,
    let,
    weights,
  )
  claim every payer in 0..payers { division.suits(payer, stretch, let) }

  paid = range_list(0, payers).map(payer => division.owed_by(payer))
  all = range_list(0, payers).map(payer => weight_shared(payer, stretch, let, weights))
  prove every payer in 0..payers {
    if days_shared(payer, stretch, let) <= 0 { all[payer] == 0 }
  }

  money.zeros_change_no_split(paid, stretch.cents, all, division.first, end)
  prove every payer in 0..payers {
    if all[payer] == 0 { paid[payer] == 0 }
  }
}

proof fn charges_add_up(charges: [Charge], stretches: [Stretch], divisions: [Division]) {
  require divisions.size == stretches.size
  require every payer, charge in charges {
    charge.variable == divisions.sum(each => each.owed_by(payer))
  }

  require every at, stretch in stretches {
    range_list(0, charges.size).map(payer => divisions[at].owed_by(payer)).sum() == stretch.cents
  }

  claim charges.sum(charge => charge.variable) == stretches.sum(stretch => stretch.cents)

  payers = range_list(0, charges.size)
  sum_by_rows_or_columns(
    payers,
    divisions,
    (payer, each) => Int(each.owed_by(payer)),
    payer => divisions.sum(each => each.owed_by(payer)),
    each => payers.sum(payer => each.owed_by(payer)),
  )
}

pub proof fn owner_shares_no_tenants_day(
  shares: [StretchShare],
  stretches: [Stretch],
  let: [Tenancy],
) {
  require are_shares_for(shares, let.size, stretches, let)
  claim every share in shares { let.all(tenancy => share.is_apart_from(tenancy)) }
}
