import ./dates { date }

const april = Period { first_day: date("2026-04-01"), last_day: date("2026-04-30") }

fn read(day: Str, units: Reading) -> Interim { Interim { day: date(day), units } }

fn let(first_day: Str, last_day: Str) -> Tenancy {
  Tenancy { tenant_id: 1, first_day: date(first_day), last_day: date(last_day) }
}

test "the last stretch is estimated by its lived days, or by every day if there never were any" {
  interim = [read("2026-04-05", 1), read("2026-04-10", 500)]
  expect complete(
    90,
    april,
    interim,
    [let("2026-03-01", "2026-04-15"), let("2026-04-28", "2026-12-31")],
    none,
  ) == 540
  expect complete(90, april, interim, [let("2026-04-11", "2026-04-11")], none) == 590
  expect complete(90, april, interim, [let("2026-04-01", "2026-04-10")], none) == 500
  expect complete(90, april, interim, [let("2026-01-01", "2026-03-31")], none) == 560
  expect complete(90, april, interim, [], none) == 560
}

test "the last stretch's estimate is to the nearest hundredth, with a half rounded up" {
  expect complete(0.01, april, [read("2026-04-15", 0)], [], none) == 0.01
  expect complete(0.01, april, [read("2026-04-16", 0)], [], none) == 0
}

test "a reading outside the period, or on its last day, replaces none of an estimate" {
  expect complete(
    90,
    april,
    [read("2026-03-31", 1), read("2026-04-30", 2), read("2026-05-01", 3)],
    [],
    none,
  ) == 90
  expect complete(90, april, [read("2026-04-01", 1), read("2026-04-30", 2)], [], none) == 88
}

test "the largest estimate can be completed with the largest weights" {
  heaviest: MonthWeights = [1000; 12]
  expect complete(200_000_000_000, april, [read("2026-04-03", 10_000_000)], [], heaviest)
    == 180_010_000_000
}

fn described(stretches: [Stretch]) -> List<Text> {
  stretches.map(stretch => {
    kind = if stretch.is_estimated { "estimated" } else { "read" }
    "{stretch.period.first_day.day} to {stretch.period.last_day.day}: {stretch.units} {kind}, {stretch.cents}"
  })
}

test "stretches run from reading to reading, and a leftover cent goes to the earlier" {
  interim = [
    read("2026-03-31", 1),
    read("2026-04-01", 5),
    read("2026-04-10", 5),
    read("2026-04-29", 10),
    read("2026-04-30", 11),
  ]
  expect described(cut_up(april, interim, 15, true, 100)) == [
    "1 to 1: 5.00 read, 34",
    "2 to 10: 0.00 read, 0",
    "11 to 29: 5.00 read, 33",
    "30 to 30: 5.00 estimated, 33",
  ]
}

test "an apartment that used nothing still has its stretches" {
  expect described(cut_up(april, [read("2026-04-10", 0)], 0, false, 0))
    == ["1 to 10: 0.00 read, 0", "11 to 30: 0.00 read, 0"]
}
