// Whole bills with a missing reading and no month weights, through the server.
import keys { KeyChecks }
import server/db
import server/scenarios { TestClient }
import server/test_db
import ./dates { date }
import ./flats { Flat, empty, estimate_for, plain, set_up, settle }
import ./scenes { TestBill, issue, manager, shown, with_server }
import ./sheet { Sheet }

with scenarios
with Keys, KeyChecks = scenes.secrets()

// It was let for that many days, up to the end of 2026.
fn let_for(days: Int, reading: Int?, area: Int = 50) -> Flat {
  first_day = date("2027-01-01").plus_days(-days) else panic("that's in 2026")
  flats.let("{first_day}", "2026-12-31", reading, area)
}

fn shares(sheet: Sheet) -> List<(Int, Int)> {
  sheet.apartments.map(line => (Int(line.fixed_cents), Int(line.variable_cents)))
}

fn variable_shares(sheet: Sheet) -> List<Int> {
  sheet.apartments.map(line => Int(line.variable_cents))
}

test "one day's tenancy isn't scaled up to a year, so the bill goes by area" {
  with_server(() => {
    issued = settle(plain, [let_for(1, 400), empty(400), empty(400), let_for(365, none)])
    expect issued.apartments[3].units == none
    expect issued.summary.area_only_reason == :nothing_to_compare
    expect issued.summary.explanation
      == "A reading is missing, and no apartment that was read was lived in long enough "
        + "to estimate it from, so the whole bill is divided by floor area."
    expect shares(issued) == [(250_000, 0), (250_000, 0), (250_000, 0), (250_000, 0)]
  })
}

const with_one_short_stay = [
  let_for(1, 400),
  let_for(365, 1000),
  let_for(365, 1400),
  let_for(365, none),
]

test "a short stay is left out of an estimate that others can give" {
  with_server(() => {
    issued = settle(plain, with_one_short_stay)
    expect estimate_for("D", issued) == (1200, [2, 3])
    expect variable_shares(issued) == [70_000, 175_000, 245_000, 210_000]
  })
}

test "exactly half as many days is enough" {
  with_server(() => {
    issued = settle(plain, [let_for(100, 300), let_for(99, 900), empty(200), let_for(200, none)])
    expect estimate_for("D", issued) == (600, [1])
    expect variable_shares(issued) == [105_000, 315_000, 70_000, 210_000]
  })
}

test "just under half as many days isn't" {
  with_server(() => {
    issued = settle(plain, [let_for(100, 300), let_for(99, 900), empty(200), let_for(201, none)])
    expect estimate_for("D", issued) == (none, [])
    expect issued.summary.area_only_reason == :nothing_to_compare
    expect variable_shares(issued) == [0, 0, 0, 0]
  })
}

const with_two_empty = [let_for(365, 1000), let_for(365, 1200), empty(300), empty(none)]

test "an empty apartment that wasn't read pays as much as its twin that was" {
  with_server(() => {
    issued = settle(plain, with_two_empty)
    expect estimate_for("D", issued) == (300, [3])
    expect variable_shares(issued) == [250_000, 300_000, 75_000, 75_000]
    expect issued.charges
        .filter(charge => charge.apartment_id == 4)
        .map(charge => (charge.tenant_id, charge.owner_id, charge.total_cents))
      == [(none, 4, 150_000)]
    expect manager().get("/vacancy-charges/2026").json_at("items.1")
      == `{"owner_id":4,"name":"D's owner","buildings":1,"vacant_days":365,"fixed_cents":75000,"variable_cents":75000,"total_cents":150000}`
  })
}

test "an empty apartment's estimate counts toward the cap" {
  with_server(() => {
    issued = settle(TestBill { ..plain, estimate_cap_percent: 24 }, with_two_empty)
    expect issued.summary.area_only_reason == :estimates_over_cap
    expect shares(issued) == [(250_000, 0), (250_000, 0), (250_000, 0), (250_000, 0)]
  })
}

test "an empty apartment is estimated from the three empty ones that are nearest in area" {
  with_server(() => {
    issued = settle(plain, [
      let_for(365, 1000, area: 60),
      empty(100, area: 50),
      empty(200, area: 70),
      empty(900, area: 70),
      empty(120, area: 60),
      empty(none, area: 60),
    ])
    expect estimate_for("F", issued) == (140, [5, 2, 3])
    expect variable_shares(issued)[5] == 39_837
  })
}

test "with no other empty apartment, the estimate is zero and the bill still goes by use" {
  with_server(() => {
    issued = settle(plain, [let_for(365, 1000), let_for(365, 1200), let_for(1, 300), empty(none)])
    expect estimate_for("D", issued) == (0, [])
    expect variable_shares(issued) == [280_000, 336_000, 84_000, 0]
  })
}

// What the server saved for `with_one_short_stay` when any stay was comparable.
fn save_earlier_statement() {
  with db.Pool = db.new_pool(), db.Db = test_db.of_scene() {
    _ = db.execute("""
      with saved as (
        insert into statement (bill_id, issued_by, first_day, last_day, total_cents, fixed_percent,
          estimate_cap_percent, fixed_cents, variable_cents, total_area, estimated_area, total_units)
        values (1, 1, '2026-01-01', '2026-12-31', 1000000, 30, 25, 300000, 700000, 200, 50, 4198.08)
      ), lines as (
        insert into statement_line values
          (1, 1, 'A', 50, 400, false, '\{}', 75000, 66697),
          (1, 2, 'B', 50, 1000, false, '\{}', 75000, 166743),
          (1, 3, 'C', 50, 1400, false, '\{}', 75000, 233440),
          (1, 4, 'D', 50, 1398.08, true, '\{2,3,1}', 75000, 233120)
      )
      insert into charge (statement_id, apartment_id, tenant_id, owner_id, days, fixed_cents,
        variable_cents, total_cents)
      values
        (1, 1, 2, null, 1, 205, 66697, 66902),
        (1, 1, null, 1, 364, 74795, 0, 74795),
        (1, 2, 3, null, 365, 75000, 166743, 241743),
        (1, 3, 4, null, 365, 75000, 233440, 308440),
        (1, 4, 5, null, 365, 75000, 233120, 308120)
      """)
  }
}

fn own_use(tenant: TestClient) -> (Text, Int) {
  listed = tenant.get("/my/charges")
  expect listed.int_at("items.size") == 1
  (listed.json_at("items.0.apartment.units"), listed.int_at("items.0.variable_cents"))
}

test "a statement that was issued under an earlier rule keeps its figures until it's replaced" {
  with_server(() => {
    bill = set_up(plain, with_one_short_stay)
    save_earlier_statement()
    tenant = scenes.sign_in(5)

    earlier = shown(1)
    expect estimate_for("D", earlier) == (1398.08, [2, 3, 1])
    expect variable_shares(earlier) == [66_697, 166_743, 233_440, 233_120]
    expect own_use(tenant) == ("1398.08", 233_120)
    expect earlier.summary.month_weights is none
    expect earlier.charges.all(charge => charge.stretches.value.is_empty())
    expect tenant.get("/my/charges").json_at("items.0.stretches") == "[]"

    scenes.withdraw(1)
    issued = issue(bill)
    expect estimate_for("D", issued) == (1200, [2, 3])
    expect variable_shares(issued) == [70_000, 175_000, 245_000, 210_000]
    expect own_use(tenant) == ("1200.00", 210_000)
    expect shown(1) == earlier
  })
}
