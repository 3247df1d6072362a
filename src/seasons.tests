test "months of the same weight weigh the same in all, however many days they have" {
  year = each(2026, 2028, 2100)
  days = Date { year, month: 1, day: 1 }.through(Date { year, month: 12, day: 31 })
  level: MonthWeights = [1000; 12]
  totals = List.filled_by(12, at => {
    days.filter(day => day.month == at + 1).sum(day => day_weight(day, level))
  })

  expect totals.all(total => total == totals[0])
  expect days.all(day => day_weight(day, none) == day_weight(days[0], none))
}
