// Says how much each day weighs when an apartment's use is shared out.
import time { Date, DayNumber }

pub type MonthWeight = Int where 1 <= it <= 1000

// January is first.
pub type MonthWeights = [MonthWeight; 12]

// 28, 29, 30 and 31 all divide this, so no day's weight is rounded.
const parts_in_month = 377_580

pub const heaviest_day = 1000 * parts_in_month / 28

pub type DayWeight = Int where 1 <= it <= heaviest_day

// Only the ratios between days matter.
pub fn day_weight(day: Date, weights: MonthWeights?) -> DayWeight {
  claim if weights is some(months) {
    result * time.days_in_month(day.year, day.month) == months[day.month - 1] * parts_in_month
  } else {
    result == 1
  }

  months = weights else return 1
  months[day.month - 1] * (parts_in_month / time.days_in_month(day.year, day.month))
}

// The same, by the day's number. One that's outside the calendar is never asked for.
pub spec fn weight_of_day(day: Int, weights: MonthWeights?) -> Int {
  claim result >= 1

  if -719_528 <= day <= 2_932_896 { day_weight(Date.from_day_number(day), weights) } else { 1 }
}

// Here and below, both days are included.
pub spec fn weight_of_days(first: Int, last: Int, weights: MonthWeights?) -> Int {
  range_list(first, last + 1).sum(day => weight_of_day(day, weights))
}

// True if that many days can weigh that much. Without month weights, it's just their number.
pub spec fn is_weight_for(weight: Int, days: Int, weights: MonthWeights?) -> Bool {
  days <= weight <= days * heaviest_day and (weights is not none or weight == days)
}

pub fn weigh(first: DayNumber, last: DayNumber, weights: MonthWeights?) -> Int {
  claim result == weight_of_days(first, last, weights)
  claim if first <= last { result > 0 } else { result == 0 }
  claim is_weight_for(result, max(last + 1 - first, 0), weights)

  var total = 0
  for day in first..last + 1 {
    invariant total == weight_of_days(first, day - 1, weights)

    total += day_weight(Date.from_day_number(day), weights)
  }

  total
}
