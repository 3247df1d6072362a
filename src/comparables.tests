// Whole bills with a missing reading, through the server. Each is for 2026, and is 10,000.00 with
// 30% fixed.
import keys { KeyChecks }
import time { Date }
import server/db
import server/scenarios { TestClient }
import server/test_db
import ./scenes { TestBill, added, issue, manager, post_bill, shown, with_server }
import ./estimates { Units }
import ./sheet { Sheet }

with scenarios
with Keys, KeyChecks = scenes.secrets()

data Flat { days_let: Int, reading: Int?, area: Int }

fn let_for(days: Int, reading: Int?, area: Int = 50) -> Flat {
  Flat { days_let: days, reading, area }
}

fn empty(reading: Int?, area: Int = 50) -> Flat { let_for(0, reading, area) }

const last_day = Date { year: 2026, month: 12, day: 31 }

// Adds apartments A, B and so on, with ids from 1, and returns their bill. Each has an owner with
// the same id. Each tenancy ends with the year, and the tenants' accounts count from 2.
fn set_up(flats: [Flat], cap: Int = 25) -> Int {
  building = scenes.add_building("Elm")
  for at, flat in flats {
    label = "ABCDEF"[at..at + 1]
    owner = scenes.add_owner("{label}'s owner")
    id = added(scenes.post_apartment(building, owner, label, "{flat.area}"))
    if flat.days_let > 0 {
      tenant = scenes.add_account("{label}'s tenant", "tenant")
      first_day = Date.from_day_number(last_day.day_number() + 1 - flat.days_let)
      _ = added(scenes.post_tenancy(id, tenant, "{first_day}", "{last_day}"))
    }

    if flat.reading is some(units) {
      expect scenes.put_reading(manager(), id, "{units}").status() == 204
    }
  }

  added(post_bill(building, TestBill { total_cents: 1_000_000, estimate_cap_percent: cap }))
}

fn shares(sheet: Sheet) -> List<(Int, Int)> {
  sheet.apartments.map(line => (Int(line.fixed_cents), Int(line.variable_cents)))
}

fn variable_shares(sheet: Sheet) -> List<Int> {
  sheet.apartments.map(line => Int(line.variable_cents))
}

// Returns the last apartment's estimate, and the ids of those that it came from.
fn estimate(sheet: Sheet) -> (Units?, List<Int>) {
  line = sheet.apartments[sheet.apartments.size - 1]
  expect line.is_estimated
  (line.units, line.compared_with)
}

test "one day's tenancy isn't scaled up to a year, so the bill goes by area" {
  with_server(() => {
    issued = issue(set_up([let_for(1, 400), empty(400), empty(400), let_for(365, none)]))
    expect issued.apartments[3].units == none
    expect issued.summary.area_only_reason == :nothing_to_compare
    expect issued.summary.explanation
      == "A reading is missing, and no apartment that was read was lived in long enough "
        + "to estimate it from, so the whole bill is divided by floor area."
    expect shares(issued) == [(250_000, 0), (250_000, 0), (250_000, 0), (250_000, 0)]
  })
}

fn with_one_short_stay() -> Int {
  set_up([let_for(1, 400), let_for(365, 1000), let_for(365, 1400), let_for(365, none)])
}

test "a short stay is left out of an estimate that others can give" {
  with_server(() => {
    issued = issue(with_one_short_stay())
    expect estimate(issued) == (1200, [2, 3])
    expect variable_shares(issued) == [70_000, 175_000, 245_000, 210_000]
  })
}

test "exactly half as many days is enough" {
  with_server(() => {
    issued = issue(set_up([let_for(100, 300), let_for(99, 900), empty(200), let_for(200, none)]))
    expect estimate(issued) == (600, [1])
    expect variable_shares(issued) == [105_000, 315_000, 70_000, 210_000]
  })
}

test "just under half as many days isn't" {
  with_server(() => {
    issued = issue(set_up([let_for(100, 300), let_for(99, 900), empty(200), let_for(201, none)]))
    expect estimate(issued) == (none, [])
    expect issued.summary.area_only_reason == :nothing_to_compare
    expect variable_shares(issued) == [0, 0, 0, 0]
  })
}

fn with_two_empty(cap: Int = 25) -> Int {
  set_up([let_for(365, 1000), let_for(365, 1200), empty(300), empty(none)], cap)
}

test "an empty apartment that wasn't read pays as much as its twin that was" {
  with_server(() => {
    issued = issue(with_two_empty())
    expect estimate(issued) == (300, [3])
    expect variable_shares(issued) == [250_000, 300_000, 75_000, 75_000]
    expect issued.charges
        .filter(charge => charge.apartment_id == 4)
        .map(charge => (charge.tenant_id, charge.owner_id, charge.total_cents))
      == [(none, 4, 150_000)]
    expect manager().get("/vacancy-charges/2026").json_at("items.1")
      == `{"owner_id":4,"name":"D's owner","buildings":1,"vacant_days":365,"fixed_cents":75000,"variable_cents":75000,"total_cents":150000}`
  })
}

test "an empty apartment's estimate counts toward the cap" {
  with_server(() => {
    issued = issue(with_two_empty(cap: 24))
    expect issued.summary.area_only_reason == :estimates_over_cap
    expect shares(issued) == [(250_000, 0), (250_000, 0), (250_000, 0), (250_000, 0)]
  })
}

test "an empty apartment is estimated from the three empty ones that are nearest in area" {
  with_server(() => {
    issued = issue(set_up([
      let_for(365, 1000, area: 60),
      empty(100, area: 50),
      empty(200, area: 70),
      empty(900, area: 70),
      empty(120, area: 60),
      empty(none, area: 60),
    ]))
    expect estimate(issued) == (140, [5, 2, 3])
    expect variable_shares(issued)[5] == 39_837
  })
}

test "with no other empty apartment, the estimate is zero and the bill still goes by use" {
  with_server(() => {
    issued = issue(set_up([let_for(365, 1000), let_for(365, 1200), let_for(1, 300), empty(none)]))
    expect estimate(issued) == (0, [])
    expect variable_shares(issued) == [280_000, 336_000, 84_000, 0]
  })
}

// What the server saved for `with_one_short_stay` when any stay was comparable.
fn save_earlier_statement() {
  with db.Pool = db.new_pool(), db.Db = test_db.of_scene() {
    _ = db.execute("""
      with saved as (
        insert into statement (bill_id, issued_by, first_day, last_day, total_cents, fixed_percent,
          estimate_cap_percent, fixed_cents, variable_cents, total_area, estimated_area, total_units)
        values (1, 1, '2026-01-01', '2026-12-31', 1000000, 30, 25, 300000, 700000, 200, 50, 4198.08)
      ), lines as (
        insert into statement_line values
          (1, 1, 'A', 50, 400, false, '\{}', 75000, 66697),
          (1, 2, 'B', 50, 1000, false, '\{}', 75000, 166743),
          (1, 3, 'C', 50, 1400, false, '\{}', 75000, 233440),
          (1, 4, 'D', 50, 1398.08, true, '\{2,3,1}', 75000, 233120)
      )
      insert into charge (statement_id, apartment_id, tenant_id, owner_id, days, fixed_cents,
        variable_cents, total_cents)
      values
        (1, 1, 2, null, 1, 205, 66697, 66902),
        (1, 1, null, 1, 364, 74795, 0, 74795),
        (1, 2, 3, null, 365, 75000, 166743, 241743),
        (1, 3, 4, null, 365, 75000, 233440, 308440),
        (1, 4, 5, null, 365, 75000, 233120, 308120)
      """)
  }
}

fn own_use(tenant: TestClient) -> (Text, Int) {
  listed = tenant.get("/my/charges")
  expect listed.int_at("items.size") == 1
  (listed.json_at("items.0.apartment.units"), listed.int_at("items.0.variable_cents"))
}

test "a statement that was issued under an earlier rule keeps its figures until it's replaced" {
  with_server(() => {
    bill = with_one_short_stay()
    save_earlier_statement()
    tenant = scenes.sign_in(5)

    earlier = shown(1)
    expect estimate(earlier) == (1398.08, [2, 3, 1])
    expect variable_shares(earlier) == [66_697, 166_743, 233_440, 233_120]
    expect own_use(tenant) == ("1398.08", 233_120)
    expect earlier.summary.month_weights is none
    expect earlier.charges.all(charge => charge.stretches.value.is_empty())
    expect tenant.get("/my/charges").json_at("items.0.stretches") == "[]"

    scenes.withdraw(1)
    issued = issue(bill)
    expect estimate(issued) == (1200, [2, 3])
    expect variable_shares(issued) == [70_000, 175_000, 245_000, 210_000]
    expect own_use(tenant) == ("1200.00", 210_000)
    expect shown(1) == earlier
  })
}
