// Cuts an apartment's billing period into stretches at its interim readings, and says what each
// stretch used and costs.
part proofs/stretches

import sql { Row }
import time { Date }
import ./measures { Reading, Units }
import ./money { Cents, is_split }
import ./occupancy { Period, Tenancy, days_covered, weight_covered }
import ./seasons { MonthWeights, weight_of_days }

// `units` is the use from the start of the billing period to the end of `day`.
pub data Interim is Row { day: Date, units: Reading }

// The readings that end a stretch. One outside the period, or on its last day, doesn't.
pub spec fn cuts_of(interim: [Interim], period: Period) -> [Interim] {
  interim.filter(
    each => period.first_day.day_number() <= each.day.day_number() < period.last_day.day_number()
  )
}

fn cuts_in(period: Period, interim: [Interim]) -> List<Interim> {
  claim result == cuts_of(interim, period)

  interim.filter(each => period.first_day <= each.day and each.day < period.last_day)
}

fn Interim.next_day(self) -> Date {
  claim result.day_number() == @day.day_number() + 1

  Date.from_day_number(@day.day_number() + 1)
}

// ## Estimating the last stretch

// True if `units` is the last reading that counts, plus the part of the whole period's estimate
// that falls after it, to the nearest hundredth. With no such reading, it's just the estimate.
pub spec fn is_completed_by(
  units: Units,
  estimate: Units,
  period: Period,
  interim: [Interim],
  tenancies: [Tenancy],
  weights: MonthWeights?,
) -> Bool {
  cut = cuts_of(interim, period).last() else return units == estimate
  (first, next, last) =
    (period.first_day.day_number(), cut.day.day_number() + 1, period.last_day.day_number())
  (part, whole) = if tenancies.any(each => days_covered(each, period) > 0) {
    (
      tenancies.sum(each => weight_covered(each, next, last, weights)),
      tenancies.sum(each => weight_covered(each, first, last, weights)),
    )
  } else {
    (weight_of_days(next, last, weights), weight_of_days(first, last, weights))
  }

  error = (units.units - cut.units.units) * whole - estimate.units * part
  -whole < 2 * error <= whole
}

// Returns the use of an apartment that has no final reading, given an estimate for the whole
// period. Only the days after its last interim reading are estimated.
pub fn complete(
  estimate: Units,
  period: Period,
  interim: [Interim],
  tenancies: [Tenancy],
  weights: MonthWeights?,
) -> Units {
  claim is_completed_by(result, estimate, period, interim, tenancies, weights)

  cuts = cuts_in(period, interim)
  cut = cuts.last() else return estimate
  rest = Period { first_day: cut.next_day(), last_day: period.last_day }
  (part, whole) = if tenancies.any(each => each.days_in(period) > 0) {
    (
      occupancy.lived_weight(tenancies, rest, weights),
      occupancy.lived_weight(tenancies, period, weights),
    )
  } else {
    (rest.weigh_days(weights), period.weigh_days(weights))
  }

  estimated =
    estimate.units.mul_div(part, whole, :half_up) else panic("a part of an estimate is in range")
  Units.units(cut.units.units + estimated)
}

// ## Cutting a period into stretches

pub data Stretch { period: Period, units: Units, is_estimated: Bool, cents: Cents }

// The number of the day on which the first `count` stretches end.
pub spec fn end_after(count: Int, cuts: [Interim], period: Period) -> Int {
  if count <= 0 { return period.first_day.day_number() - 1 }
  if count <= cuts.size { cuts[count - 1].day.day_number() } else { period.last_day.day_number() }
}

// What the first `count` stretches used together, in hundredths.
pub spec fn used_after(count: Int, cuts: [Interim], units: Units) -> Int {
  if count <= 0 { return 0 }
  if count <= cuts.size { cuts[count - 1].units.units } else { units.units }
}

// True if the stretches run from one reading to the next, only the last may be estimated, and they
// divide the apartment's use and its variable share exactly.
pub spec fn are_stretches_for(
  stretches: [Stretch],
  period: Period,
  interim: [Interim],
  units: Units,
  is_estimated: Bool,
  cents: Int,
) -> Bool {
  cuts = cuts_of(interim, period)
  stretches.size == cuts.size + 1
    and every at, stretch in stretches {
      stretch.period.first_day.day_number() == end_after(at, cuts, period) + 1
        and stretch.period.last_day.day_number() == end_after(at + 1, cuts, period)
        and stretch.units.units == used_after(at + 1, cuts, units) - used_after(at, cuts, units)
        and stretch.is_estimated == (is_estimated and at == cuts.size)
    }
    and stretches.sum(stretch => stretch.units.units) == units.units
    and stretches.sum(stretch => stretch.cents) == cents
    and if units > 0 {
      is_split(
        stretches.map(stretch => stretch.cents),
        cents,
        stretches.map(stretch => stretch.units.units),
      )
    }
}

pub spec fn are_in_order(stretches: [Stretch]) -> Bool {
  every later in 0..stretches.size {
    every earlier in 0..later {
      stretches[earlier].period.last_day.day_number()
        < stretches[later].period.first_day.day_number()
    }
  }
}

// `units` and `cents` are the apartment's whole use and variable share. The readings have to be in
// order of date, and mustn't fall.
pub fn cut_up(
  period: Period,
  interim: [Interim],
  units: Units,
  is_estimated: Bool,
  cents: Cents,
) -> List<Stretch> {
  proved require units > 0 or cents == 0
  claim are_stretches_for(result, period, interim, units, is_estimated, cents)
  claim are_in_order(result)

  cuts = cuts_in(period, interim)
  uses = List.filled_by(cuts.size + 1, at => {
    before: Units = if at > 0 { cuts[at - 1].units } else { 0 }
    after: Units = if at < cuts.size { cuts[at].units } else { units }
    if after < before { panic("the database refuses readings that fall") }
    after.units - before.units
  })

  proof uses_add_up(uses, cuts, units)
  shares: List<Cents> = if units > 0 { money.split(cents, uses) } else { List.filled(uses.size, 0) }
  stretches = List.filled_by(uses.size, at => Stretch {
    period: Period {
      first_day: if at > 0 { cuts[at - 1].next_day() } else { period.first_day },
      last_day: if at < cuts.size { cuts[at].day } else { period.last_day },
    },
    units: Units.units(uses[at]),
    is_estimated: is_estimated and at == cuts.size,
    cents: shares[at],
  })

  prove stretches.map(stretch => stretch.units.units) == uses
  prove stretches.map(stretch => stretch.cents) == shares
  proof adjoining_are_in_order(stretches)
  stretches
}
