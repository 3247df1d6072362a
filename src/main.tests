// Tests that find every route by themselves, including any that's added later.
import keys { KeyChecks }
import server/access_test { Customer }
import server/request_search
import server/scenarios
import server/test_db
import ./scenes { added, manager, sign_in, with_server }

with scenarios
with Keys, KeyChecks = scenes.secrets()

// Each tenant gets a building of their own, with a vacancy, two statements and a bill that's open.
fn set_up_tenant(name: Str) -> Customer {
  (account, reader) =
    (scenes.add_account(name, "tenant"), sign_in(scenes.add_account("Rex", "reader")))
  (building, owner) = (scenes.add_building("{name} House"), scenes.add_owner("{name} Holdings"))
  apartment = added(scenes.post_apartment(building, owner, "{name} Loft", "50"))
  _ = added(scenes.post_tenancy(apartment, account, "2024-03-01"))
  for year in 2024..=2026 {
    _ = scenes.put_reading(reader, apartment, "300", year)
    if year == 2026 {
      _ = scenes.put_interim(reader, apartment, "2026-04-30", "100")
    }

    period = scenes.TestBill { first_day: "{year}-01-01", last_day: "{year}-12-31" }
    bill = added(scenes.post_bill(building, period))
    if year < 2026 { _ = added(scenes.post_statement(bill)) }
  }

  spare = scenes.TestBill { first_day: "2027-01-01", last_day: "2027-12-31" }
  _ = manager().delete("/bills/{added(scenes.post_bill(building, spare))}")

  tenant = sign_in(account)
  _ = tenant.get("/my/charges?after={tenant.get("/my/charges?limit=1").text_at("next")}")
  Customer {
    people: [tenant],
    staff: [manager(), reader],
    staff_only: ["/* except /my/charges /healthz"],
    refused: [
      (
        reader,
        "/* except /my/charges /healthz /buildings /buildings/:id/readings/:year /apartments/:id/readings/:year /apartments/:id/readings/:year/:day",
      ),
      (reader, "POST /buildings"),
    ],
    never_sees: [
      ([reader], "select name from owner union select name from account where role = 'tenant'"),
    ],
    never_changes: [([reader], "select * from statement"), ([reader], "select * from bill")],
  }
}

// As the manager, this would end the other callers' tokens, so accounts.tests and
// ended_tokens.tests cover those routes.
test "each route keeps tenants apart, and readers to their readings" {
  set_time_limit(5m)
  access_test.run(
    with_server,
    set_up_tenant,
    [:untested("/accounts/:id/token")],
    read_rows: test_db.rows,
  )
}

test "no sequence of requests gets a 500" (seed: request_search.Seed) {
  set_time_limit(5m)
  request_search.run(with_server, seed, set_up_tenant, requests: 200)
}
