// Divides an apartment's two shares among its tenants and its owner. A payer goes by their position
// among its stays: first the tenancies that touch the period, which are called `let`, and then the
// owner.
part proofs/settlement

import json { Json }
import time { Date }
import ./measures { Units }
import ./money { Cents, is_split }
import ./occupancy { Days, Period, Stay, Tenancy, days_covered, weight_covered }
import ./seasons { MonthWeights }
import ./stretches { Stretch, are_in_order }

// A stretch's figures, and then one charge's own days and cents in it.
pub data StretchShare is Json {
  first_day: Date,
  last_day: Date,
  units: Units,
  is_estimated: Bool,
  stretch_cents: Cents,
  days: Days,
  variable_cents: Cents,
}

pub data Charge { stay: Stay, fixed: Cents, variable: Cents, shares: List<StretchShare> }

// ## What the charges have to be

// True if there's a charge for each stay, and they add up to an apartment's two shares. Every day
// carries the fixed share equally.
pub spec fn are_charges_for(charges: [Charge], stays: [Stay], fixed: Int, variable: Int) -> Bool {
  charges.map(charge => charge.stay) == stays
    and is_split(charges.map(charge => charge.fixed), fixed, stays.map(stay => Int(stay.days)))
    and charges.sum(charge => charge.variable) == variable
}

pub spec fn is_vacant(stretch: Stretch, let: [Tenancy]) -> Bool {
  let.all(tenancy => days_covered(tenancy, stretch.period) == 0)
}

// Tenants share in a stretch by their own days, and the owner only if there were none.
pub spec fn days_shared(payer: Int, stretch: Stretch, let: [Tenancy]) -> Int {
  if let.get(payer) is some(tenancy) { return days_covered(tenancy, stretch.period) }
  if is_vacant(stretch, let) { stretch.period.days() } else { 0 }
}

spec fn weight_shared(payer: Int, stretch: Stretch, let: [Tenancy], weights: MonthWeights?) -> Int {
  tenancy = let.get(payer) else return Int(is_vacant(stretch, let))
  weight_covered(
    tenancy,
    stretch.period.first_day.day_number(),
    stretch.period.last_day.day_number(),
    weights,
  )
}

pub spec fn StretchShare.is_of(self, stretch: Stretch) -> Bool {
  (@first_day, @last_day) == (stretch.period.first_day, stretch.period.last_day)
    and (@units, @is_estimated, @stretch_cents)
      == (stretch.units, stretch.is_estimated, stretch.cents)
}

pub spec fn StretchShare.is_apart_from(self, tenancy: Tenancy) -> Bool {
  range_list(@first_day.day_number(), @last_day.day_number() + 1).count(day => tenancy.covers(day))
    == 0
}

// True if the shares are of just the stretches that the payer shares in, in order.
pub spec fn are_shares_for(
  shares: [StretchShare],
  payer: Int,
  stretches: [Stretch],
  let: [Tenancy],
) -> Bool {
  own = stretches.filter(stretch => days_shared(payer, stretch, let) > 0)
  shares.size == own.size and every at, share in shares {
    share.is_of(own[at]) and share.days == days_shared(payer, own[at], let)
  }
}

pub spec fn paid_for(stretch: Stretch, shares: [StretchShare]) -> Cents {
  if shares.find_where(share => share.is_of(stretch)) is some(at) {
    shares[at].variable_cents
  } else {
    0
  }
}

// True if `paid` has what each payer owes for the stretch, by the weight of their days in it.
spec fn is_divided(
  paid: [Cents],
  stretch: Stretch,
  let: [Tenancy],
  weights: MonthWeights?,
) -> Bool {
  is_split(
    paid,
    stretch.cents,
    range_list(0, paid.size).map(payer => weight_shared(payer, stretch, let, weights)),
  )
}

// True if each charge lists its own stretches and pays for use through those alone, and each
// stretch is divided among them.
pub spec fn is_use_shared(
  charges: [Charge],
  stretches: [Stretch],
  let: [Tenancy],
  weights: MonthWeights?,
) -> Bool {
  every payer, charge in charges {
    are_shares_for(charge.shares, payer, stretches, let)
      and charge.variable == charge.shares.sum(share => share.variable_cents)
  }
    and every stretch in stretches {
      is_divided(charges.map(charge => paid_for(stretch, charge.shares)), stretch, let, weights)
    }
}

// ## Working them out

// What the payers from `first` on owe for a stretch. It leaves out those before and after its own,
// since an apartment can have 366 stretches and as many tenancies.
data Division { first: Size, cents: List<Cents> }

spec fn Division.owed_by(self, payer: Int) -> Cents { @cents.get(payer - @first) else 0 }

// True if the payer is listed when they share in the stretch, and otherwise owes nothing for it.
spec fn Division.suits(self, payer: Int, stretch: Stretch, let: [Tenancy]) -> Bool {
  is_listed = @first <= payer < @first + @cents.size
  if days_shared(payer, stretch, let) > 0 {
    is_listed
  } else {
    @owed_by(payer) == 0 and (payer < let.size or not is_listed)
  }
}

fn divide(stretch: Stretch, let: [Tenancy], payers: Size, weights: MonthWeights?) -> Division {
  proved require let.size <= payers <= let.size + 1
  claim is_divided(range_list(0, payers).map(payer => result.owed_by(payer)), stretch, let, weights)
  claim every payer in 0..payers { result.suits(payer, stretch, let) }

  first = let.find_where(tenancy => tenancy.touches(stretch.period)) else {
    if payers == let.size { panic("the database refuses tenancies that overlap") }
    owners = Division { first: let.size, cents: [stretch.cents] }
    proof covers_all_payers(owners, [1], stretch, let, payers, weights)
    return owners
  }

  last =
    let.find_last_where(tenancy => tenancy.touches(stretch.period)) else panic("one was just found")
  lived = let[first..last + 1].map(tenancy => tenancy.weight_in(stretch.period, weights))
  tenants = Division { first, cents: money.split(stretch.cents, lived) }
  proof covers_all_payers(tenants, lived, stretch, let, payers, weights)
  tenants
}

fn shares_of(
  payer: Size,
  stretches: [Stretch],
  divisions: [Division],
  let: [Tenancy],
) -> List<StretchShare> {
  proved require divisions.size == stretches.size and are_in_order(stretches)
  proved require every at, stretch in stretches { divisions[at].suits(payer, stretch, let) }
  claim are_shares_for(result, payer, stretches, let)
  claim every at, stretch in stretches { paid_for(stretch, result) == divisions[at].owed_by(payer) }
  claim result.sum(share => share.variable_cents) == divisions.sum(each => each.owed_by(payer))

  var shares = List<StretchShare>()
  for at, stretch in stretches {
    invariant are_shares_for(shares, payer, stretches[..at], let)
    invariant shares.sum(share => share.variable_cents)
      == divisions[..at].sum(each => each.owed_by(payer))
    invariant every i, other in stretches {
      every share in shares {
        if share.is_of(other) {
          i < at and share.variable_cents == divisions[i].owed_by(payer)
        }
      }
    }

    cents = divisions[at].cents.get(payer - divisions[at].first) else continue
    days = if payer < let.size { let[payer].days_in(stretch.period) } else { stretch.period.days() }
    if days == 0 { continue }
    shares.push(StretchShare {
      first_day: stretch.period.first_day,
      last_day: stretch.period.last_day,
      units: stretch.units,
      is_estimated: stretch.is_estimated,
      stretch_cents: stretch.cents,
      days,
      variable_cents: cents,
    })
  }

  shares
}

pub fn charges_for(
  stays: [Stay],
  let: [Tenancy],
  fixed: Cents,
  stretches: [Stretch],
  weights: MonthWeights?,
) -> List<Charge> {
  proved require not stays.is_empty() and let.size <= stays.size <= let.size + 1
  proved require are_in_order(stretches)
  claim are_charges_for(result, stays, fixed, stretches.sum(stretch => stretch.cents))
  claim is_use_shared(result, stretches, let, weights)

  fixed_shares = money.split(fixed, stays.map(stay => Int(stay.days)))
  divisions = stretches.map(stretch => divide(stretch, let, stays.size, weights))
  charges = List.filled_by(stays.size, payer => {
    shares = shares_of(payer, stretches, divisions, let)
    variable = Cents(shares.sum(share => share.variable_cents))
    Charge { stay: stays[payer], fixed: fixed_shares[payer], variable, shares }
  })

  prove charges.map(charge => charge.fixed) == fixed_shares
  prove every at, stretch in stretches {
    charges.map(charge => paid_for(stretch, charge.shares))
      == range_list(0, stays.size).map(payer => divisions[at].owed_by(payer))
  }

  proof charges_add_up(charges, stretches, divisions)
  charges
}
