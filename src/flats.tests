// How a test describes a whole building: as a list of flats, which `set_up` enters through the
// server.
import ./dates { date }
import ./measures { Units }
import ./scenes { TestBill, added, manager }
import ./sheet { Sheet }

// Both are for 2026, and are 10,000.00 with 30% fixed and a cap of 25%.
pub const plain = TestBill { total_cents: 1_000_000 }
pub const weighted = TestBill { ..plain, month_weights: scenes.month_weights }

// An apartment with its records. Each tenancy is a first day and perhaps a last, and each interim
// reading is a day and its units.
pub data Flat {
  area: Int = 50,
  tenancies: List<(Text, Text?)> = [("2020-01-01", none)],
  interim: List<(Text, Int)> = [],
  reading: Int? = 1000,
}

// It has 50 m², was let throughout and read 1,000.
pub const usual = Flat {}

pub fn let(first_day: Str, last_day: Str?, reading: Int?, area: Int = 50) -> Flat {
  Flat { area, tenancies: [(first_day, last_day)], reading }
}

pub fn empty(reading: Int?, area: Int = 50) -> Flat { Flat { area, tenancies: [], reading } }

// A building of four, in which B, C and D are usual.
pub fn beside_usual(a: Flat) -> List<Flat> { [a, usual, usual, usual] }

// Each tenancy has its own tenant. These are the accounts of the first two.
pub const ann = 2
pub const bob = 3

// Adds the first building, and returns its bill. The flats are labeled from A and have ids from 1,
// and each has an owner with the same id. Their readings are filed under the bill's year.
pub fn set_up(bill: TestBill, flats: [Flat]) -> Int {
  (building, year) = (scenes.add_building("Elm"), date(bill.last_day).year)
  for at, flat in flats {
    label = "ABCDEF"[at..at + 1]
    owner = scenes.add_owner("{label}'s owner")
    id = added(scenes.post_apartment(building, owner, label, "{flat.area}"))
    for (first_day, last_day) in flat.tenancies {
      tenant = scenes.add_account("{label}'s tenant", "tenant")
      _ = added(scenes.post_tenancy(id, tenant, first_day, last_day))
    }

    for (day, units) in flat.interim {
      expect scenes.put_interim(manager(), id, day, "{units}", year).status() == 204
    }

    if flat.reading is some(units) {
      expect scenes.put_reading(manager(), id, "{units}", year).status() == 204
    }
  }

  added(scenes.post_bill(building, bill))
}

// Adds the building, and issues its bill.
pub fn settle(bill: TestBill, flats: [Flat]) -> Sheet { scenes.issue(set_up(bill, flats)) }

// Returns that apartment's estimate, and the ids of those that it came from. The bill has to go by
// use if there's an estimate, and by area if there's none.
pub fn estimate_for(label: Str, sheet: Sheet) -> (Units?, List<Int>) {
  line = sheet.apartments.first_where(each => each.label == label) else panic("it has a line")
  expect line.is_estimated and (sheet.summary.area_only_reason is none) == (line.units is not none)
  (line.units, line.compared_with)
}
