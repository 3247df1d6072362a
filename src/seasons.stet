// Says how much each day weighs when an apartment's use is shared out.
import time { Date }

pub type MonthWeight = Int where 1 <= it <= 1000

// January is first.
pub type MonthWeights = [MonthWeight; 12]

// 28, 29, 30 and 31 all divide this, so no day's weight is rounded.
const parts_in_month = 377_580

pub type DayWeight = Int where 1 <= it <= 1000 * parts_in_month / 28

// Only the ratios between days matter.
pub fn day_weight(day: Date, weights: MonthWeights?) -> DayWeight {
  claim if weights is some(months) {
    result * time.days_in_month(day.year, day.month) == months[day.month - 1] * parts_in_month
  } else {
    result == 1
  }

  months = weights else return 1
  months[day.month - 1] * (parts_in_month / time.days_in_month(day.year, day.month))
}
