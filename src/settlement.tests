import ./dates { date }
import ./occupancy { Period }

fn tenancy(first_day: Str, last_day: Str) -> Tenancy {
  Tenancy { tenant_id: 1, first_day: date(first_day), last_day: date(last_day) }
}

fn stretch(first_day: Str, last_day: Str, cents: Cents) -> Stretch {
  period = Period { first_day: date(first_day), last_day: date(last_day) }
  Stretch { period, units: 1, is_estimated: false, cents }
}

// Returns each charge's part of a fixed 365.00, and its cents in each of its stretches.
fn amounts(
  let: [Tenancy],
  stretches: [Stretch],
  weights: MonthWeights? = none,
) -> List<(Int, List<Int>)> {
  stays = occupancy.stays_in(
    Period { first_day: date("2026-01-01"), last_day: date("2026-12-31") },
    9,
    let,
  )
  charges_for(stays, let, 36_500, stretches, weights)
    .map(charge => (Int(charge.fixed), charge.shares.map(share => Int(share.variable_cents))))
}

test "the owner pays the fixed charge for vacant days, and the tenants pay for the use" {
  let = [tenancy("2026-01-01", "2026-03-31"), tenancy("2026-07-01", "2026-12-31")]
  expect amounts(let, [stretch("2026-01-01", "2026-12-31", 27_400)])
    == [(9000, [9000]), (18_400, [18_400]), (9100, [])]
}

test "the owner pays for the use of an apartment that nobody lived in" {
  expect amounts([], [stretch("2026-01-01", "2026-12-31", 700)]) == [(36_500, [700])]
}

test "the owner has each stretch with no tenant, even a free one, and none that had one for a day" {
  stretches = [
    stretch("2026-01-01", "2026-01-31", 5),
    stretch("2026-02-01", "2026-11-30", 70),
    stretch("2026-12-01", "2026-12-31", 0),
  ]
  expect amounts([tenancy("2026-11-30", "2026-11-30")], stretches)
    == [(100, [70]), (36_400, [5, 0])]
}

test "a tie between months of different lengths goes to the earlier tenancy" {
  level: MonthWeights = [7; 12]
  let = [
    tenancy("2026-01-01", "2026-01-31"),
    tenancy("2026-02-01", "2026-02-28"),
    tenancy("2026-04-01", "2026-04-30"),
  ]
  expect amounts(let, [stretch("2026-01-01", "2026-12-31", 2)], level)
    == [(3100, [1]), (2800, [1]), (3000, [0]), (27_600, [])]
}

test "tenancies that are out of order still get only their own stretches" {
  let = [
    tenancy("2026-01-01", "2026-01-01"),
    tenancy("2026-12-31", "2026-12-31"),
    tenancy("2026-01-02", "2026-01-03"),
  ]
  expect amounts(let, [
    stretch("2026-01-01", "2026-06-30", 9),
    stretch("2026-07-01", "2026-12-31", 4),
  ]) == [(100, [3]), (100, [4]), (200, [6]), (36_100, [])]
}
