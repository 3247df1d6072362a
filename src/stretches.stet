// Interim readings, which cut an apartment's billing period into stretches.
import json { Json }
import sql { Row }
import time { Date }
import ./estimates { Reading, Units }
import ./occupancy { Period, Tenancy, days_covered, weight_covered }
import ./seasons { MonthWeights, weight_of_days }

// `units` is the use from the start of the billing period to the end of `day`.
pub data Interim is Json, Row { day: Date, units: Reading }

// The readings that end a stretch. One outside the period, or on its last day, doesn't.
pub spec fn cuts_of(interim: [Interim], period: Period) -> [Interim] {
  interim.filter(
    each => period.first_day.day_number() <= each.day.day_number() < period.last_day.day_number()
  )
}

fn cuts_in(period: Period, interim: [Interim]) -> List<Interim> {
  claim result == cuts_of(interim, period)

  interim.filter(each => period.first_day <= each.day and each.day < period.last_day)
}

fn Interim.next_day(self) -> Date {
  claim result.day_number() == @day.day_number() + 1

  Date.from_day_number(@day.day_number() + 1)
}

// ## Estimating the last stretch

// True if `units` is the last reading that counts, plus the part of the whole period's estimate
// that falls after it, to the nearest hundredth. With no such reading, it's just the estimate.
pub spec fn is_completed_by(
  units: Units,
  estimate: Units,
  period: Period,
  interim: [Interim],
  tenancies: [Tenancy],
  weights: MonthWeights?,
) -> Bool {
  cut = cuts_of(interim, period).last() else return units == estimate
  (first, next, last) =
    (period.first_day.day_number(), cut.day.day_number() + 1, period.last_day.day_number())
  (part, whole) = if tenancies.any(each => days_covered(each, period) > 0) {
    (
      tenancies.sum(each => weight_covered(each, next, last, weights)),
      tenancies.sum(each => weight_covered(each, first, last, weights)),
    )
  } else {
    (weight_of_days(next, last, weights), weight_of_days(first, last, weights))
  }

  error = (units.units - cut.units.units) * whole - estimate.units * part
  -whole < 2 * error <= whole
}

// Returns the use of an apartment that has no reading for the year, given an estimate for the whole
// period. Only the days after its last interim reading are estimated.
pub fn complete(
  estimate: Units,
  period: Period,
  interim: [Interim],
  tenancies: [Tenancy],
  weights: MonthWeights?,
) -> Units {
  claim is_completed_by(result, estimate, period, interim, tenancies, weights)

  cuts = cuts_in(period, interim)
  cut = cuts.last() else return estimate
  rest = Period { first_day: cut.next_day(), last_day: period.last_day }
  (part, whole) = if tenancies.any(each => each.days_in(period) > 0) {
    (
      occupancy.lived_weight(tenancies, rest, weights),
      occupancy.lived_weight(tenancies, period, weights),
    )
  } else {
    (rest.weight(weights), period.weight(weights))
  }

  prove whole > 0
  estimated =
    estimate.units.mul_div(part, whole, :half_up) else panic("a part of an estimate is in range")
  Units.units(cut.units.units + estimated)
}
