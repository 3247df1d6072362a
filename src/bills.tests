import keys { KeyChecks }
import server/scenarios
import ./flats
import ./scenes { TestBill, added, manager, post_bill, with_server }

with scenarios
with Keys, KeyChecks = scenes.secrets()

fn bill_for(first_day: Str, last_day: Str) -> TestBill { TestBill { first_day, last_day } }

test "a manager enters, corrects and deletes a bill" {
  with_server(() => {
    building = scenes.add_building("Elm")
    id = added(post_bill(building))
    corrected = TestBill { ..bill_for("2026-07-01", "2027-06-30"), total_cents: 5 }
    expect manager().put("/bills/{id}", json.encode(corrected)).status() == 200

    listed = manager().get("/buildings/{building}/bills")
    expect listed.int_at("items.0.year") == 2027 and listed.int_at("items.0.total_cents") == 5
    expect listed.json_at("items.0.fixed_percent") == "30.00"

    expect manager().delete("/bills/{id}").status() == 204
    expect manager().put("/bills/{id}", json.encode(corrected)).status() == 404
  })
}

test "a building has one bill a year, and no day is on two of them" {
  with_server(() => {
    (elm, oak) = (scenes.add_building("Elm"), scenes.add_building("Oak"))
    _ = added(post_bill(elm, bill_for("2025-07-01", "2026-06-30")))
    expect post_bill(elm, bill_for("2026-07-01", "2026-12-31")).text_at("code") == "year_billed"
    expect post_bill(elm, bill_for("2026-06-30", "2027-06-29")).text_at("code") == "bill_overlaps"
    expect post_bill(elm, bill_for("2026-07-01", "2027-06-30")).status() == 201
    expect post_bill(oak).status() == 201
  })
}

test "a correction can't make two bills overlap" {
  with_server(() => {
    _ = added(post_bill(scenes.add_building("Elm")))
    id = added(post_bill(1, bill_for("2027-01-01", "2027-12-31")))
    before = manager().get("/buildings/1/bills").body

    refusal = manager().put("/bills/{id}", json.encode(bill_for("2026-12-31", "2027-12-30")))
    expect refusal.status() == 409 and refusal.text_at("code") == "bill_overlaps"
    expect manager().get("/buildings/1/bills").body == before
  })
}

test "a bill needs a building, and a possible period, total and percentages" {
  with_server(() => {
    expect post_bill(1).status() == 404
    building = scenes.add_building("Elm")
    for (field, bill) in [
      ("last_day", bill_for("2026-01-02", "2026-01-01")),
      ("last_day", bill_for("2024-01-01", "2025-01-01")),
      ("total_cents", TestBill { total_cents: -1 }),
      ("total_cents", TestBill { total_cents: 100_000_000_001 }),
      ("fixed_percent", TestBill { fixed_percent: 101 }),
      ("estimate_cap_percent", TestBill { estimate_cap_percent: -1 }),
    ] {
      expect post_bill(building, bill).text_at("field") == field
    }

    expect post_bill(building, bill_for("2024-01-01", "2024-12-31")).status() == 201
  })
}

fn with_weights(weights: Str) -> Text {
  json.encode(TestBill { month_weights: some([]) }).replace("[]", weights)
}

test "a bill's month weights are twelve whole numbers from 1 to 1,000, or null" {
  with_server(() => {
    _ = scenes.add_building("Elm")
    weights = "[1,2,3,4,5,6,7,8,9,10,11,1000]"
    expect manager().post("/buildings/1/bills", with_weights(weights)).json_at("month_weights")
      == weights

    for december in [
      "",
      ",12,13",
      ",0",
      ",-1",
      ",1001",
      ",1.5",
      ",null",
      `,"12"`,
      ",true",
      ",[12]",
    ] {
      body = with_weights(weights.replace(",1000", december))
      expect manager().post("/buildings/1/bills", body).status() == 400
      expect manager().put("/bills/1", body).status() == 400
    }

    for other in ["[]", "12", `"none"`, `{}`, "false"] {
      expect manager().put("/bills/1", with_weights(other)).status() == 400
    }

    expect manager().get("/buildings/1/bills").json_at("items.0.month_weights") == weights
    without = each(with_weights("null"), json.encode(TestBill {}))
    expect manager().put("/bills/1", without).json_at("month_weights") == "null"
  })
}

// These two work only once, so the test of every route in main.tests can't try them as each role.
test "only a manager enters or deletes a bill" {
  with_server(() => {
    id = added(post_bill(scenes.add_building("Elm")))
    next = json.encode(bill_for("2027-01-01", "2027-12-31"))
    for role in ["tenant", "reader"] {
      client = scenes.sign_in(scenes.add_account("Ann", role))
      expect client.post("/buildings/1/bills", next).status() == 403
      expect client.delete("/bills/{id}").status() == 403
    }
  })
}

test "only a manager changes a bill's month weights" {
  with_server(() => {
    id = added(post_bill(scenes.add_building("Elm"), flats.weighted))
    before = manager().get("/buildings/1/bills").body

    level = json.encode(TestBill { ..flats.weighted, month_weights: List.filled(12, 1) })
    client = scenes.sign_in(scenes.add_account("Ann", each("tenant", "reader")))
    expect client.put("/bills/{id}", level).status() == 403
    expect manager().get("/buildings/1/bills").body == before
    expect manager().put("/bills/{id}", level).status() == 200
  })
}
