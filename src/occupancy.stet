// Works out who answers for each day of an apartment's billing period.
part proofs/occupancy

import sql { Row }
import time { Date, DayNumber }
import ./seasons { MonthWeights, is_weight_for, weight_of_day, weight_of_days }

// Here and in a tenancy, both the first day and the last are included.
pub data Period { first_day: Date, last_day: Date }
  where 0 <= last_day.day_number() - first_day.day_number() < 366

pub type Days = Int where 1 <= it <= 366

pub fn Period.days(self) -> Days {
  claim result == range_list(@first_day.day_number(), @last_day.day_number() + 1).size

  @last_day.day_number() - @first_day.day_number() + 1
}

pub fn Period.weigh_days(self, weights: MonthWeights?) -> Int {
  seasons.weigh(@first_day.day_number(), @last_day.day_number(), weights)
}

// A tenancy with no last day is still running.
pub data Tenancy is Row { tenant_id: Int, first_day: Date, last_day: Date? }

pub spec fn Tenancy.covers(self, day: Int) -> Bool {
  @first_day.day_number() <= day and (if @last_day is some(last) { day <= last.day_number() })
}

// Counts the days of the period that the tenancy covers, one by one.
pub spec fn days_covered(tenancy: Tenancy, period: Period) -> Int {
  range_list(period.first_day.day_number(), period.last_day.day_number() + 1)
    .count(day => tenancy.covers(day))
}

pub spec fn let_during(period: Period, tenancies: [Tenancy]) -> [Tenancy] {
  tenancies.filter(tenancy => days_covered(tenancy, period) > 0)
}

// True if no two of the tenancies that touch the period have a day in common.
pub spec fn never_overlap(tenancies: [Tenancy], period: Period) -> Bool {
  let = let_during(period, tenancies)
  every i, one in let {
    every j, other in let {
      every day: Int { i == j or not (one.covers(day) and other.covers(day)) }
    }
  }
}

pub spec fn days_let(tenancies: [Tenancy], period: Period) -> Int {
  tenancies.sum(tenancy => days_covered(tenancy, period))
}

pub proof fn count_covered(tenancy: Tenancy, from: Int, to: Int) {
  require from <= to
  decreases to - from

  spec end = if tenancy.last_day is some(last) { min(last.day_number() + 1, to) } else { to }
  claim range_list(from, to).count(day => tenancy.covers(day))
    == max(end - max(tenancy.first_day.day_number(), from), 0)

  if from < to { count_covered(tenancy, from, to - 1) }
}

// Returns its first and last day in the period. If it has none there, the last is before the first.
fn Tenancy.ends_in(self, period: Period) -> (DayNumber, DayNumber) {
  first = max(@first_day.day_number(), period.first_day.day_number())
  (first, min((@last_day else period.last_day).day_number(), period.last_day.day_number()))
}

pub fn Tenancy.days_in(self, period: Period) -> Int {
  claim result == days_covered(self, period)
  claim 0 <= result <= period.days()

  proof count_covered(self, period.first_day.day_number(), period.last_day.day_number() + 1)
  (first, last) = @ends_in(period)
  max(last - first + 1, 0)
}

pub fn Tenancy.touches(self, period: Period) -> Bool {
  claim result == (days_covered(self, period) > 0)

  proof count_covered(self, period.first_day.day_number(), period.last_day.day_number() + 1)
  @first_day <= period.last_day
    and if @last_day is some(last_day) {
      period.first_day <= last_day and @first_day <= last_day
    } else {
      true
    }
}

// Adds up the weights of the days from `first` to `last` that the tenancy covers, one by one.
pub spec fn weight_covered(tenancy: Tenancy, first: Int, last: Int, weights: MonthWeights?) -> Int {
  range_list(first, last + 1)
    .sum(day => if tenancy.covers(day) { weight_of_day(day, weights) } else { 0 })
}

pub spec fn weight_let(tenancies: [Tenancy], period: Period, weights: MonthWeights?) -> Int {
  (first, last) = (period.first_day.day_number(), period.last_day.day_number())
  tenancies.sum(each => weight_covered(each, first, last, weights))
}

pub fn Tenancy.weight_in(self, period: Period, weights: MonthWeights?) -> Int {
  claim result
    == weight_covered(self, period.first_day.day_number(), period.last_day.day_number(), weights)
  claim if days_covered(self, period) > 0 { result > 0 } else { result == 0 }
  claim is_weight_for(result, days_covered(self, period), weights)

  proof count_covered(self, period.first_day.day_number(), period.last_day.day_number() + 1)
  proof weigh_covered(self, period.first_day.day_number(), period.last_day.day_number(), weights)
  (first, last) = @ends_in(period)
  seasons.weigh(first, last, weights)
}

pub fn lived_weight(tenancies: [Tenancy], period: Period, weights: MonthWeights?) -> Int {
  claim result == weight_let(tenancies, period, weights)
  claim if tenancies.any(each => days_covered(each, period) > 0) { result > 0 }
  claim is_weight_for(result, days_let(tenancies, period), weights)

  tenancies.sum(each => each.weight_in(period, weights))
}

pub type Payer = tenant(Int) | owner(Int)

// An owner's stay is all the days when the apartment was vacant.
pub data Stay { payer: Payer, days: Days }

pub fn Stay.lived_days(self) -> Int {
  if @payer is :tenant(_) { @days } else { 0 }
}

// True if the stays are those of the tenancies that touch the period, in the same order, and then
// the owner's if any days are left.
pub spec fn are_stays_for(
  stays: [Stay],
  period: Period,
  owner_id: Int,
  tenancies: [Tenancy],
) -> Bool {
  let = tenancies.filter(tenancy => days_covered(tenancy, period) > 0)
  vacant_days = period.days() - days_let(tenancies, period)
  vacant_days >= 0 and stays.size == let.size + Int(vacant_days > 0) and every at, stay in stays {
    if at < let.size {
      stay.payer == :tenant(let[at].tenant_id) and stay.days == days_covered(let[at], period)
    } else {
      stay.payer == :owner(owner_id) and stay.days == vacant_days
    }
  }
}

// Returns a stay for each tenancy that touches the period, in order, and then the owner's if any
// days are left. The tenancies mustn't overlap. `stays_add_up` has what follows from that.
pub fn stays_in(period: Period, owner_id: Int, tenancies: [Tenancy]) -> List<Stay> {
  claim are_stays_for(result, period, owner_id, tenancies)

  var stays = List<Stay>(), vacant_days: Int = period.days()
  for at, tenancy in tenancies {
    invariant vacant_days == period.days() - days_let(tenancies[..at], period)
    invariant stays.map(stay => (stay.payer, Int(stay.days)))
      == tenancies[..at]
        .filter(each => days_covered(each, period) > 0)
        .map(each => (Payer.tenant(each.tenant_id), days_covered(each, period)))

    days = tenancy.days_in(period)
    if days > vacant_days { panic("the database refuses tenancies that overlap") }
    if days > 0 { stays.push(Stay { payer: :tenant(tenancy.tenant_id), days }) }
    vacant_days -= days
  }

  if vacant_days > 0 {
    stays.push(Stay { payer: :owner(owner_id), days: vacant_days })
  }

  stays
}
