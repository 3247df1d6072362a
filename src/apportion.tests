import time { Date }
import ./dates { date }

const year = Period {
  first_day: Date { year: 2026, month: 1, day: 1 },
  last_day: Date { year: 2026, month: 12, day: 31 },
}

fn terms(total: Cents, fixed_percent: Percent, estimate_cap: Percent) -> Terms {
  Terms { period: year, total, fixed_percent, estimate_cap, month_weights: none }
}

fn empty(id: Int, area: Area, reading: Reading?) -> Apartment {
  Apartment { id, owner_id: id, label: "{id}", area, reading, interim: [], tenancies: [] }
}

fn let(id: Int, area: Area, reading: Reading?) -> Apartment {
  tenancy = Tenancy { tenant_id: id, first_day: year.first_day, last_day: none }
  Apartment { ..empty(id, area, reading), tenancies: [tenancy] }
}

fn Apportionment.shares(self) -> List<(Int, Int)> {
  @lines.map(line => (Int(line.fixed), Int(line.variable)))
}

test "the fixed part follows area, and the rest follows use" {
  divided = apportion(terms(100_000, 30, 25), [let(1, 50, 100), let(2, 100, 600)])
  expect divided.area_only_reason is none
  expect divided.shares() == [(10_000, 10_000), (20_000, 60_000)]
}

test "estimates may cover exactly as much area as the cap allows, and no more" {
  building = [let(1, 75, 300), let(2, 25, none)]
  at_cap = apportion(terms(100_000, 30, 25), building)
  expect at_cap.area_only_reason is none
  expect at_cap.shares() == [(22_500, 52_500), (7500, 17_500)]

  over_cap = apportion(terms(100_000, 30, 24.99), building)
  expect over_cap.area_only_reason == :estimates_over_cap
  expect over_cap.shares() == [(75_000, 0), (25_000, 0)]
}

test "a cap of nothing still lets a building that's fully read go by use" {
  divided = apportion(terms(101, 0, 0), [let(1, 50, 1), let(2, 50, 1)])
  expect divided.area_only_reason is none and divided.shares() == [(0, 51), (0, 50)]
}

test "a bill goes by area if nothing is comparable" {
  divided = apportion(terms(900, 30, 100), [empty(1, 50, 5), let(2, 100, none)])
  expect divided.area_only_reason == :nothing_to_compare
  expect divided.shares() == [(300, 0), (600, 0)]
}

test "a bill goes by area if no use was recorded" {
  divided = apportion(terms(900, 30, 100), [let(1, 50, 0), let(2, 100, none)])
  expect divided.area_only_reason == :no_use and divided.shares() == [(300, 0), (600, 0)]
}

test "an empty apartment's fixed charge goes to its owner" {
  divided = apportion(terms(1000, 40, 50), [let(1, 50, 80), empty(2, 50, none)])
  charges = divided.lines.flat_map(line => line.charges)
  expect charges.map(charge => (charge.stay, Int(charge.fixed), Int(charge.variable))) == [
    (Stay { payer: :tenant(1), days: 365 }, 200, 600),
    (Stay { payer: :owner(2), days: 365 }, 200, 0),
  ]
}

test "only an interim reading on the period's very last day stands in for the year's" {
  (day, expected) =
    each<(Str, Reading?)>(("2026-12-30", none), ("2026-12-31", 700), ("2027-01-01", none))
  interim = Interim { day: date(day), units: 700 }
  flat = Apartment { ..let(1, 50, none), interim: [interim] }
  expect flat.final_reading(year) == expected
  expect Apartment { ..flat, reading: 800 }.final_reading(year) == 800
}

type SpellDays = Int where 1 <= it <= 30

// Some days in an apartment: a tenancy or a gap, what was used, and whether it ended with a
// reading.
data Spell { days: SpellDays, used: u16, is_let: Bool, is_read: Bool }

test "a tenant who was read in and out pays for just that use, and nobody else does" (
  spells: [Spell; 6],
  total: Cents,
  month_weights: MonthWeights?,
  has_years_reading: Bool,
) {
  var flat = empty(1, 50, none), last_day = Date { year: 2025, month: 12, day: 31 }, used = 0
  for at, spell in spells {
    first_day = Date.from_day_number(last_day.day_number() + 1)
    last_day = Date.from_day_number(last_day.day_number() + spell.days)
    used += spell.used
    if spell.is_let {
      flat.tenancies.push(Tenancy { tenant_id: at, first_day, last_day })
    }

    if spell.is_read {
      flat.interim.push(Interim { day: last_day, units: Reading.units(used) })
    }
  }

  if spells[5].is_read and has_years_reading { flat.reading = Reading.units(used) }
  bill = Terms { ..terms(total, 30, 100), period: Period { ..year, last_day }, month_weights }
  divided = apportion(bill, [flat, let(2, 50, 100)])
  line = divided.lines[0]
  for at, spell in spells {
    if not (spell.is_let and spell.is_read and (at == 0 or spells[at - 1].is_read)) { continue }
    own = line.charges.first_where(charge => charge.stay.payer == :tenant(at))
      else panic("it was let")
    [share] = own.shares else panic("it's one stretch")
    expect share.units.units == spell.used and share.days == spell.days and not share.is_estimated
    expect own.variable == share.stretch_cents

    // It's within a cent of that use's part of the apartment's share.
    whole = hundredths_of(line.units)
    error = own.variable * whole - line.variable * Int(spell.used)
    expect if whole > 0 { error.abs() < whole } else { own.variable == 0 }
    expect line.charges
        .flat_map(charge => charge.shares)
        .count(other => other.first_day <= share.last_day and share.first_day <= other.last_day)
      == 1
  }
}
