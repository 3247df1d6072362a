import json
import keys { KeyChecks }
import tasks
import server/scenarios { Reply, kill, start, wait }
import server/test_db
import ./flats { Flat, beside_usual, weighted }
import ./scenes { TestBill, added, post_statement, manager, post_bill, with_server }
import ./sheet { ChargeLine }

with scenarios
with Keys, KeyChecks = scenes.secrets()

fn charges(reply: Reply) -> List<Text> {
  json.parse(reply.body).at("charges").decode<List<ChargeLine>>().map(line => {
    payer = if line.tenant_id is some(id) { "tenant {id}" } else { "owner {line.owner_id else 0}" }
    amounts = "{line.fixed_cents} + {line.variable_cents} = {line.total_cents}"
    "{line.apartment_id}, {payer}, {line.days} days: {amounts}"
  })
}

// Worked by hand. The fixed 300.00 is 1.50 for each square meter. A and B used 1,300 units on
// 50 × 365 + 100 × 292 = 47,450 square meter days, so C's estimate for its 18,250 is 500. The other
// 700.00 then goes 300 : 1,000 : 500, which leaves one cent for A and one for B.
const elm_charges: List<Text> = [
  "1, tenant 2, 365 days: 7500 + 11667 = 19167",
  "2, tenant 3, 73 days: 3000 + 9722 = 12722",
  "2, tenant 4, 219 days: 9000 + 29167 = 38167",
  "2, owner 2, 73 days: 3000 + 0 = 3000",
  "3, tenant 5, 365 days: 7500 + 19444 = 26944",
]

test "a preview divides a bill with a vacancy and an estimate" {
  with_server(() => {
    bill = scenes.set_up_elm()
    previewed = manager().get("/bills/{bill}/preview")
    expect charges(previewed) == elm_charges
    expect previewed.json_at("summary") == concat_json([
      `"first_day":"2026-01-01","last_day":"2026-12-31","total_cents":100000,"fixed_percent":30.00`,
      `"estimate_cap_percent":25.00,"month_weights":null`,
      `"fixed_cents":30000,"variable_cents":70000,"total_area":200.00`,
      `"estimated_area":50.00,"total_units":1800.00,"area_only_reason":null,"explanation":null`,
    ])

    expect previewed.json_at("apartments.2") == concat_json([
      `"apartment_id":3,"label":"C","area":50.00,"units":500.00,"is_estimated":true`,
      `"compared_with":[1,2],"fixed_cents":7500,"variable_cents":19444`,
    ])
  })
}

fn concat_json(fields: [Str]) -> Text { "\{{fields.join(",")}\}" }

test "over the cap, the whole bill goes by area and the statement says why" {
  with_server(() => {
    bill = scenes.set_up_elm()
    expect manager().delete("/apartments/1/readings/2026").status() == 204

    previewed = manager().get("/bills/{bill}/preview")
    expect previewed.text_at("summary.area_only_reason") == "estimates_over_cap"
    expect previewed.text_at("summary.explanation")
      == "Estimates would cover 100.00 of 200.00 m², "
        + "which is more than the cap of 25.00%, so the whole bill is divided by floor area."
    expect charges(previewed) == [
      "1, tenant 2, 365 days: 25000 + 0 = 25000",
      "2, tenant 3, 73 days: 10000 + 0 = 10000",
      "2, tenant 4, 219 days: 30000 + 0 = 30000",
      "2, owner 2, 73 days: 10000 + 0 = 10000",
      "3, tenant 5, 365 days: 25000 + 0 = 25000",
    ]
  })
}

test "other years and other buildings make no difference" {
  with_server(() => {
    bill = scenes.set_up_elm()
    _ = added(scenes.post_apartment(scenes.add_building("Oak"), 1, "A", "80"))
    _ = added(scenes.post_tenancy(4, 2, "2026-01-01"))
    _ = added(scenes.post_tenancy(2, 2, "2019-01-01", "2019-12-31"))
    expect scenes.put_reading(manager(), 4, "77").status() == 204
    expect scenes.put_reading(manager(), 3, "77", year: 2025).status() == 204
    expect charges(manager().get("/bills/{bill}/preview")) == elm_charges
  })
}

test "a bill can't be divided among no apartments" {
  with_server(() => {
    bill = added(post_bill(scenes.add_building("Elm")))
    expect manager().get("/bills/{bill}/preview").text_at("code") == "no_apartments"
    expect manager().get("/bills/2/preview").status() == 404
  })
}

test "a statement says what its preview did, whatever happens afterward" {
  with_server(() => {
    bill = scenes.set_up_elm()
    previewed = manager().get("/bills/{bill}/preview")
    id = added(post_statement(bill))

    expect manager().put("/apartments/2", scenes.apartment_json(1, "Z", "10")).status() == 200
    expect manager().delete("/tenancies/2").status() == 204
    kill()
    start([])

    shown = manager().get("/statements/{id}")
    for part in ["summary", "apartments", "charges"] {
      expect shown.json_at(part) == previewed.json_at(part)
    }

    expect manager().get("/bills/{bill}/statements").int_at("items.0.id") == id
    expect manager().delete("/bills/{bill}").status() == 409
  })
}

test "when a bill is issued twice at once, it's charged once" {
  with_server(() => {
    bill = scenes.set_up_elm()
    expect tasks.map_index(2, _ => post_statement(bill).status()).sorted() == [201, 409]
    expect post_statement(bill).text_at("code") == "already_issued"
    expect test_db.rows("select sum(total_cents) from charge")[0][0] == "100000"
  })
}

test "a statement is saved once and whole, whatever fails as it's issued" {
  set_time_limit(120s)
  with_server(() => {
    (bill, client) = (scenes.set_up_elm(), manager().with_header("idempotency-key", "k"))
    _ = simulate(() => post_statement(bill, client))
    id = added(post_statement(bill, client))
    expect charges(manager().get("/statements/{id}")) == elm_charges
    expect test_db.rows("select count(*) from statement")[0][0] == "1"
  })
}

test "a withdrawn statement stays on record, and its bill can be corrected and issued again" {
  with_server(() => {
    bill = scenes.set_up_elm()
    first = added(post_statement(bill))
    withdrawn_at = manager().post("/statements/{first}/withdraw", "").text_at("withdrawn_at")

    expect scenes.put_reading(manager(), 3, "700").status() == 204
    second = added(post_statement(bill))
    expect manager().get("/statements/{second}").int_at("charges.4.variable_cents") == 24_500
    expect charges(manager().get("/statements/{first}")) == elm_charges

    // Withdrawing the first again changes neither.
    wait(1m)
    scenes.withdraw(first)
    listed = manager().get("/bills/{bill}/statements")
    expect listed.text_at("items.0.withdrawn_at") == withdrawn_at
    expect listed.json_at("items.1.withdrawn_at") == "null"
    expect post_statement(bill).text_at("code") == "already_issued"
    expect manager().post("/statements/99/withdraw", "").status() == 404
  })
}

test "an apartment that's added later is on an earlier year's bill, once that's issued again" {
  with_server(() => {
    first = flats.settle(weighted, beside_usual(Flat { reading: 200 }))
    expect first.charges[0].total_cents == 118_750

    owner = scenes.add_owner("E's owner")
    _ = added(scenes.post_apartment(1, owner, "E", "70"))
    expect scenes.shown(1) == first

    scenes.withdraw(1)
    second = scenes.issue(1)
    expect second.summary.area_only_reason == :estimates_over_cap
    expect second.charges.map(charge => charge.total_cents)
      == [185_185, 185_185, 185_185, 185_185, 259_260]
    expect second.charges[4].owner_id == owner
  })
}

test "an apartment or a bill that has been on a statement can't be deleted, even once it's withdrawn" {
  with_server(() => {
    bill = flats.set_up(weighted, beside_usual(flats.empty(1000)))
    expect manager().delete("/apartments/1").status() == 409  // It has a reading.

    scenes.withdraw(added(post_statement(bill)))
    expect manager().delete("/apartments/1/readings/2026").status() == 204
    expect manager().delete("/apartments/1").status() == 409
    expect manager().delete("/bills/{bill}").status() == 409
  })
}

test "a manager can make a colleague's token, and issue in that name after being shut out" {
  with_server(() => {
    bill = flats.set_up(weighted, beside_usual(flats.usual))
    (max, mia) = (scenes.add_account("Max", "manager"), scenes.add_account("Mia", "manager"))
    (as_max, mias_own) = (scenes.sign_in(max), scenes.sign_in(mia))
    as_mia = scenes.with_token("Mia", as_max.post("/accounts/{mia}/token", "").text_at("token"))
    expect mias_own.get("/owners").status() == 401
    expect post_statement(bill, as_max).int_at("issued_by") == max

    scenes.withdraw(1)
    expect manager().delete("/accounts/{max}/token").status() == 204
    expect post_statement(bill, as_mia).int_at("issued_by") == mia
  })
}

test "a bill and its readings can't change while its statement is in force" {
  with_server(() => {
    bill = scenes.set_up_elm()
    statement = added(post_statement(bill))
    corrections = [
      TestBill { total_cents: 5 },
      TestBill { first_day: "2026-01-02" },
      TestBill { last_day: "2026-12-30" },
      TestBill { fixed_percent: 50 },
      TestBill { estimate_cap_percent: 50 },
      TestBill { month_weights: scenes.month_weights },
    ].map(corrected => json.encode(corrected))

    for corrected in corrections {
      expect manager().put("/bills/{bill}", corrected).status() == 409
    }

    expect scenes.put_reading(manager(), 3, "700").text_at("code") == "already_issued"
    expect manager().delete("/apartments/1/readings/2026").text_at("code") == "already_issued"
    expect scenes.put_reading(manager(), 1, "700").status() == 409
    expect scenes.put_reading(manager(), 3, "700", year: 2027).status() == 204

    scenes.withdraw(statement)
    for corrected in corrections {
      expect manager().put("/bills/{bill}", corrected).status() == 200
    }
  })
}

test "a reading or a correction that races the statement is either on it or refused" {
  with_server(() => {
    bill = scenes.set_up_elm()
    statuses = simulate(only: [], () => tasks.map_index(3, at => match at {
      0 => post_statement(bill).status()
      1 => scenes.put_reading(manager(), 3, "700").status()
      else => manager().put("/bills/{bill}", json.encode(TestBill { total_cents: 5 })).status()
    }))

    expect statuses[0] == 201
    id = manager().get("/bills/{bill}/statements").int_at("items.0.id")
    shown = manager().get("/statements/{id}")
    expect (statuses[1], shown.json_at("apartments.2.units")) is (204, "700.00") | (409, "500.00")
    expect (statuses[2], shown.int_at("summary.total_cents")) is (200, 5) | (409, 100_000)
  })
}
