import keys { KeyChecks }
import server/scenarios { TestClient }
import ./scenes {
  TestBill, added, manager, post_apartment, post_bill, post_statement, sign_in, with_server,
}

with scenarios
with Keys, KeyChecks = scenes.secrets()

fn totals(tenant: TestClient) -> List<Int> {
  listed = tenant.get("/my/charges")
  List.filled_by(listed.int_at("items.size"), at => listed.int_at("items.{at}.total_cents"))
}

test "a tenant sees their own charge, and not that of the apartment's other tenant" {
  with_server(() => {
    bill = scenes.set_up_elm()
    (bo, cy) = (sign_in(3), sign_in(4))
    expect totals(bo).is_empty()

    statement = added(post_statement(bill))
    expect totals(bo) == [12_722] and totals(cy) == [38_167] and totals(manager()).is_empty()

    own = bo.get("/my/charges")
    expect own.text_at("items.0.building") == "Elm" and own.int_at("items.0.year") == 2026
    expect own.int_at("items.0.days") == 73
    expect own.int_at("items.0.fixed_cents") == 3000
      and own.int_at("items.0.variable_cents") == 9722
    expect own.json_at("items.0.apartment")
      == `{"label":"B","area":100.00,"units":1000.00,"is_estimated":false,"fixed_cents":15000,"variable_cents":38889}`
    expect own.json_at("items.0.summary")
      == manager().get("/statements/{statement}").json_at("summary")
    expect bo.get("/statements/{statement}").status() == 403
  })
}

test "a tenant sees only the statement in force, and why it went by area" {
  with_server(() => {
    bill = scenes.set_up_elm()
    ann = sign_in(2)
    scenes.withdraw(added(post_statement(bill)))
    expect totals(ann).is_empty()

    expect manager().delete("/apartments/1/readings/2026").status() == 204
    _ = added(post_statement(bill))
    expect totals(ann) == [25_000]
    expect ann.get("/my/charges").int_at("items.0.number") == 2
    expect ann.get("/my/charges").text_at("items.0.summary.explanation").contains("cap of 25.00%")
  })
}

test "an owner's vacancy charges are totaled across buildings, for one year" {
  with_server(() => {
    _ = added(post_statement(scenes.set_up_elm()))  // Otto owes 30.00 for 73 days.

    // Nobody lives in Oak, but one of Otto's two apartments there was heated.
    oak = scenes.add_building("Oak")
    for (owner, label, units) in [(2, "A", "10"), (2, "B", "0"), (1, "C", "0")] {
      apartment = added(post_apartment(oak, owner, label, "40"))
      expect scenes.put_reading(manager(), apartment, units).status() == 204
    }

    bill = added(post_bill(oak))
    scenes.withdraw(added(post_statement(bill)))
    _ = added(post_statement(bill))
    earlier = TestBill { first_day: "2024-07-01", last_day: "2025-06-30", total_cents: 300 }
    _ = added(post_statement(added(post_bill(oak, earlier))))

    // A later sale doesn't move what has been charged.
    expect manager().put("/apartments/2", scenes.apartment_json(1, "B", "100")).status() == 200

    first_page = manager().get("/vacancy-charges/2026?limit=1")
    expect first_page.json_at("items")
      == `[{"owner_id":1,"name":"Olga","buildings":1,"vacant_days":365,"fixed_cents":10000,"variable_cents":0,"total_cents":10000}]`
    expect manager()
        .get("/vacancy-charges/2026?after={first_page.text_at("next")}")
        .json_at("items")
      == `[{"owner_id":2,"name":"Otto","buildings":2,"vacant_days":803,"fixed_cents":23000,"variable_cents":70000,"total_cents":93000}]`
    expect manager().get("/vacancy-charges/2025").int_at("items.1.total_cents") == 200
    expect manager().get("/vacancy-charges/2024").int_at("items.size") == 0
  })
}
