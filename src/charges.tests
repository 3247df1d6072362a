import keys { KeyChecks }
import server/scenarios { TestClient }
import ./scenes { added, manager, post_statement, sign_in, with_server }

with scenarios
with Keys, KeyChecks = scenes.secrets()

fn totals(tenant: TestClient) -> List<Int> {
  listed = tenant.get("/my/charges")
  List.filled_by(listed.int_at("items.size"), at => listed.int_at("items.{at}.total_cents"))
}

test "a tenant sees their own charge, and not that of the apartment's other tenant" {
  with_server(() => {
    bill = scenes.set_up_elm()
    (bo, cy) = (sign_in(3), sign_in(4))
    expect totals(bo).is_empty()

    statement = added(post_statement(bill))
    expect totals(bo) == [12_722] and totals(cy) == [38_167] and totals(manager()).is_empty()

    own = bo.get("/my/charges")
    expect own.text_at("items.0.building") == "Elm" and own.int_at("items.0.year") == 2026
    expect own.int_at("items.0.days") == 73
    expect own.int_at("items.0.fixed_cents") == 3000
      and own.int_at("items.0.variable_cents") == 9722
    expect own.json_at("items.0.apartment")
      == `{"label":"B","area":100.00,"units":1000.00,"is_estimated":false,"fixed_cents":15000,"variable_cents":38889}`
    expect own.json_at("items.0.summary")
      == manager().get("/statements/{statement}").json_at("summary")
    expect bo.get("/statements/{statement}").status() == 403
  })
}

test "a tenant sees only the statement in force, and why it went by area" {
  with_server(() => {
    bill = scenes.set_up_elm()
    ann = sign_in(2)
    scenes.withdraw(added(post_statement(bill)))
    expect totals(ann).is_empty()

    expect manager().delete("/apartments/1/readings/2026").status() == 204
    _ = added(post_statement(bill))
    expect totals(ann) == [25_000]
    expect ann.get("/my/charges").text_at("items.0.summary.explanation").contains("cap of 25.00%")
  })
}
