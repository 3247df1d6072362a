import ./dates { date }

fn year(number: Int) -> Period {
  Period { first_day: date("{number}-01-01"), last_day: date("{number}-12-31") }
}

fn tenancy(tenant_id: Int, first_day: Str, last_day: Str? = none) -> Tenancy {
  Tenancy { tenant_id, first_day: date(first_day), last_day: last_day.map(day => date(day)) }
}

fn tenant(id: Int, days: Days) -> Stay { Stay { payer: :tenant(id), days } }
fn vacant(days: Days) -> Stay { Stay { payer: :owner(9), days } }

test "the days between tenancies are the owner's" {
  tenancies = [tenancy(1, "2020-05-01", "2026-03-31"), tenancy(2, "2026-07-01")]
  expect stays_in(year(2026), 9, tenancies) == [tenant(1, 90), tenant(2, 184), vacant(91)]
  expect stays_in(year(2019), 9, tenancies) == [vacant(365)]
  expect stays_in(year(2024), 9, tenancies) == [tenant(1, 366)]
  expect stays_in(year(9999), 9, tenancies) == [tenant(2, 365)]
  expect stays_in(year(2026), 9, []) == [vacant(365)]
}

test "the first and the last day both count" {
  tenancies = [tenancy(2, "2026-12-31", "9999-12-31"), tenancy(1, "2025-01-01", "2026-01-01")]
  expect stays_in(year(2026), 9, tenancies) == [tenant(2, 1), tenant(1, 1), vacant(363)]
}
