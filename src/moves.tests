// Whole bills with a move in apartment A, through the server.
import json
import keys { KeyChecks }
import server/scenarios
import ./flats { Flat, ann, beside_usual, bob, plain, set_up, settle, weighted }
import ./scenes { TestBill, added, manager, post_statement, shown, with_server }
import ./sheet { ChargeLine, Sheet }

with scenarios
with Keys, KeyChecks = scenes.secrets()

// Ann left on 30 April, and Bob came the next day.
const handed_over = Flat { tenancies: [("2020-01-01", "2026-04-30"), ("2026-05-01", none)] }

// What each of A's charges pays for use.
fn for_use(sheet: Sheet) -> List<Int> {
  sheet.charges.filter(charge => charge.apartment_id == 1).map(charge => Int(charge.variable_cents))
}

fn stretches_of(charge: ChargeLine) -> List<Text> {
  charge.stretches.value.map(share => {
    used = "{share.units} {if share.is_estimated { "estimated" } else { "read" }}"
    paid = "{share.variable_cents} of {share.stretch_cents} for {share.days} days"
    "{share.first_day} to {share.last_day}, {used}: {paid}"
  })
}

test "with no interim reading, tenants share the year by their days, or by the seasons" {
  with_server(() => {
    (bill, anns, bobs) = each((plain, 57_534, 117_466), (weighted, 92_750, 82_250))
    issued = settle(bill, beside_usual(handed_over))
    expect for_use(issued) == [anns, bobs]
    expect issued.charges[..2].map(charge => Int(charge.fixed_cents)) == [24_658, 50_342]

    year = "2026-01-01 to 2026-12-31, 1000.00 read"
    expect stretches_of(issued.charges[0]) == ["{year}: {anns} of 175000 for 120 days"]
    expect stretches_of(issued.charges[1]) == ["{year}: {bobs} of 175000 for 245 days"]
  })
}

const with_gap = Flat {
  tenancies: [("2020-01-01", "2026-04-30"), ("2026-10-01", none)],
  interim: [("2026-04-30", 600), ("2026-09-30", 640)],
}

test "with a reading at each move, tenants pay for their own use and the owner for the gap" {
  with_server(() => {
    issued = settle(weighted, beside_usual(with_gap))
    expect for_use(issued) == [105_000, 63_000, 7000]
    expect stretches_of(issued.charges[2])
      == ["2026-05-01 to 2026-09-30, 40.00 read: 7000 of 7000 for 153 days"]

    vacancies = manager().get("/vacancy-charges/2026")
    expect vacancies.int_at("items.0.total_cents") == 38_438
    expect vacancies.int_at("items.0.vacant_days") == 153
  })
}

test "a reading on the day of moving in gives the new tenant all of the vacancy's heating" {
  with_server(() => {
    read_late = Flat { ..with_gap, interim: [("2026-04-30", 600), ("2026-10-01", 640)] }
    issued = settle(weighted, beside_usual(read_late))
    expect for_use(issued) == [105_000, 70_000, 0]
    expect stretches_of(issued.charges[1])[0]
      == "2026-05-01 to 2026-10-01, 40.00 read: 7000 of 7000 for 1 days"
  })
}

test "a gap that wasn't read at its end is part of the next tenant's stretch" {
  with_server(() => {
    issued = settle(weighted, beside_usual(Flat { ..with_gap, interim: [("2026-04-30", 600)] }))
    expect for_use(issued) == [105_000, 70_000, 0]
    expect stretches_of(issued.charges[2]).is_empty()
  })
}

test "a tenant of one day pays only for that day, if the meter was read before it" {
  with_server(() => {
    one_day = Flat {
      tenancies: [("2026-12-31", none)],
      interim: [("2026-12-30", 396)],
      reading: 400,
    }

    issued = settle(plain, beside_usual(one_day))
    expect issued.apartments[0].variable_cents == 82_353
    expect for_use(issued) == [824, 81_529]
  })
}

test "if the meter was read late, both tenants share the first stretch" {
  with_server(() => {
    issued = settle(weighted, beside_usual(Flat { ..handed_over, interim: [("2026-05-10", 600)] }))
    expect for_use(issued) == [102_504, 72_496]
    expect stretches_of(issued.charges[1]) == [
      "2026-01-01 to 2026-05-10, 600.00 read: 2496 of 105000 for 10 days",
      "2026-05-11 to 2026-12-31, 400.00 read: 70000 of 70000 for 235 days",
    ]
  })
}

test "the seasons follow the calendar, and a reading outside the period or on its last day makes no cut" {
  with_server(() => {
    bill = TestBill { ..weighted, first_day: "2027-07-01", last_day: "2028-06-30" }
    issued = settle(bill, beside_usual(Flat {
      tenancies: [("2020-01-01", "2028-02-14"), ("2028-02-15", none)],
      interim: [("2027-06-30", 5), ("2028-06-30", 990)],
    }))

    expect for_use(issued) == [115_222, 59_778]
  })
}

const unread = Flat { ..handed_over, interim: [("2026-04-30", 2500)], reading: none }

test "with no reading for the year, only the last stretch is estimated" {
  with_server(() => {
    issued = settle(weighted, beside_usual(unread))
    line = issued.apartments[0]
    expect line.units == 2970 and line.is_estimated and line.variable_cents == 348_241
    expect line.compared_with == [2, 3, 4]
    expect stretches_of(issued.charges[0])
      == ["2026-01-01 to 2026-04-30, 2500.00 read: 293132 of 293132 for 120 days"]
    expect stretches_of(issued.charges[1])
      == ["2026-05-01 to 2026-12-31, 470.00 estimated: 55109 of 55109 for 245 days"]
  })
}

test "without weights, the last stretch is estimated by its days" {
  with_server(() => {
    expect settle(plain, beside_usual(unread)).apartments[0].units == 3171.23
  })
}

test "an apartment that has only interim readings counts wholly toward the cap" {
  with_server(() => {
    issued = settle(TestBill { ..weighted, estimate_cap_percent: 24 }, beside_usual(unread))
    expect issued.summary.area_only_reason == :estimates_over_cap
    expect issued.charges[..2].map(charge => charge.total_cents) == [82_192, 167_808]
    expect issued.charges.all(charge => stretches_of(charge).is_empty())
  })
}

test "an apartment that has only interim readings is nobody's comparable, and needs its own" {
  with_server(() => {
    _ = set_up(TestBill { ..weighted, estimate_cap_percent: 100 }, beside_usual(unread))
    for id in 2..=4 {
      expect manager().delete("/apartments/{id}/readings/2026").status() == 204
    }

    issued = shown(added(post_statement(1)))
    expect issued.summary.area_only_reason == :nothing_to_compare
    expect issued.apartments.all(line => line.units is none)
  })
}

const read_at_the_end = Flat {
  tenancies: [("2026-01-01", none)],
  interim: [("2026-12-31", 2000)],
  reading: none,
}

test "an interim reading on the last day stands in for the year's, until that's submitted" {
  with_server(() => {
    bill = TestBill { ..each(plain, weighted), estimate_cap_percent: 0 }
    issued = settle(bill, beside_usual(read_at_the_end))
    expect issued.summary.area_only_reason is none and issued.summary.estimated_area == 0
    line = issued.apartments[0]
    expect line.units == 2000 and line.variable_cents == 280_000
    expect not line.is_estimated and line.compared_with.is_empty()
    expect stretches_of(issued.charges[0])
      == ["2026-01-01 to 2026-12-31, 2000.00 read: 280000 of 280000 for 365 days"]

    own = scenes.sign_in(ann).get("/my/charges")
    expect own.json_at("items.0.apartment.units") == "2000.00"
    expect own.json_at("items.0.apartment.is_estimated") == "false"
    expect own.json_at("items.0.stretches.0.is_estimated") == "false"

    listed = manager().get("/buildings/1/readings/2026")
    expect listed.json_at("items.0.units") == "null"
    expect scenes.first_interim(listed) == `[{"day":"2026-12-31","units":2000.00}]`

    scenes.withdraw(1)
    expect scenes.put_reading(manager(), 1, "2100").status() == 204
    expect shown(added(post_statement(1))).apartments[0].variable_cents == 288_235
    expect shown(1) == issued
  })
}

test "a reading on the last day that's filed under the next year stands in for nothing" {
  with_server(() => {
    _ = set_up(weighted, beside_usual(Flat { ..handed_over, reading: none }))
    expect scenes.put_interim(manager(), 1, "2026-12-31", "5", year: 2027).status() == 204
    line = shown(added(post_statement(1))).apartments[0]
    expect line.is_estimated and line.units == 1000
  })
}

test "a tenant sees their own stretches, and no others" {
  with_server(() => {
    _ = settle(weighted, beside_usual(with_gap))
    own = scenes.sign_in(bob).get("/my/charges")
    expect own.json_at("items.0.stretches")
      == `[{"first_day":"2026-10-01","last_day":"2026-12-31","units":360.00,"is_estimated":false,"stretch_cents":63000,"days":92,"variable_cents":63000}]`
    expect own.json_at("items.0.summary.month_weights") == json.encode(scenes.month_weights)
  })
}

test "a withdrawn statement keeps its own weights and stretches when the records are corrected" {
  with_server(() => {
    issued = settle(weighted, beside_usual(with_gap))
    for statuses in [[409, 409, 409, 409], [204, 204, 204, 200]] {
      corrected = TestBill { ..plain, month_weights: List.filled(12, 1) }
      expect statuses == [
        scenes.put_interim(manager(), 2, "2026-06-01", "5").status(),
        scenes.put_interim(manager(), 1, "2026-04-30", "550").status(),
        manager().delete("/apartments/1/readings/2026/2026-09-30").status(),
        manager().put("/bills/1", json.encode(corrected)).status(),
      ]
      scenes.withdraw(1)
    }

    expect for_use(shown(added(post_statement(1)))) == [96_250, 78_750, 0]
    expect shown(1) == issued
  })
}
