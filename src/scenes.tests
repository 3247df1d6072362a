// Helpers for the tests that run the real server beside an empty database, on a simulated network
// and clock.
import json { Json }
import keys { FakeKeys }
import server/db { Schema }
import server/scenarios { Reply, TestClient, as_user }
import server/test_db
import ./database
import ./main
import ./measures { Reading }
import ./sheet { Sheet }

const admin_token: Str = "the admin's token for tests"

// The test database accepts any client, so its password is empty.
pub fn secrets() -> FakeKeys {
  FakeKeys.with_keys([("DATABASE_URL", "".bytes), ("ADMIN_TOKEN", admin_token.bytes)])
}

pub fn with_server(scene: fn()) { test_db.run(main.main, database.Migrations.steps, scene) }

// Returns the id of the row that a request has added.
pub fn added(reply: Reply) -> Int {
  expect reply.status() == 201
  reply.int_at("id")
}

// ## Accounts

pub fn with_token(name: Str, token: Str) -> TestClient {
  as_user(name).with_header("authorization", "Bearer {token}")
}

pub fn manager() -> TestClient { with_token("admin", admin_token) }

pub fn post_account(client: TestClient, name: Str, role: Str) -> Reply {
  client.post("/accounts", json.object().put("name", name).put("role", role).finish())
}

pub fn add_account(name: Str, role: Str) -> Int { added(post_account(manager(), name, role)) }

// Returns a client who has a new token for this account.
pub fn sign_in(account: Int) -> TestClient {
  with_token("account {account}", manager().post("/accounts/{account}/token", "").text_at("token"))
}

// ## Property

fn named(name: Str) -> Text { json.object().put("name", name).finish() }

pub fn add_owner(name: Str) -> Int { added(manager().post("/owners", named(name))) }
pub fn add_building(name: Str) -> Int { added(manager().post("/buildings", named(name))) }

pub fn apartment_json(owner: Int, label: Str, area: Str) -> Text {
  "\{\"owner_id\":{owner},\"label\":{json.quote(label)},\"area\":{area}\}"
}

pub fn post_apartment(building: Int, owner: Int, label: Str, area: Str) -> Reply {
  manager().post("/buildings/{building}/apartments", apartment_json(owner, label, area))
}

// The first owner, building and apartment each have the id 1.
pub fn add_first_apartment() {
  _ = added(post_apartment(add_building("Elm"), add_owner("Olga"), "A", "50"))
}

// ## Tenancies

pub fn tenancy_json(tenant: Int, first_day: Str, last_day: Str? = none) -> Text {
  body = json.object().put("tenant_id", tenant).put("first_day", first_day)
  if last_day is some(day) { body.put("last_day", day).finish() } else { body.finish() }
}

pub fn post_tenancy(apartment: Int, tenant: Int, first_day: Str, last_day: Str? = none) -> Reply {
  manager().post("/apartments/{apartment}/tenancies", tenancy_json(tenant, first_day, last_day))
}

// ## Readings

pub fn put_reading(client: TestClient, apartment: Int, units: Str, year: Int = 2026) -> Reply {
  client.put("/apartments/{apartment}/readings/{year}", "\{\"units\":{units}\}")
}

pub fn put_interim(
  client: TestClient,
  apartment: Int,
  day: Str,
  units: Str,
  year: Int = 2026,
) -> Reply {
  client.put("/apartments/{apartment}/readings/{year}/{day}", "\{\"units\":{units}\}")
}

// The first apartment's interim readings in a list, as JSON with just their days and units.
pub fn first_interim(listed: Reply) -> Text {
  json.encode(json.decode<List<DayAndUnits>>(listed.json_at("items.0.interim")))
}

data DayAndUnits is Json { day: Text, units: Reading }

// ## Bills

pub data TestBill is Json {
  first_day: Text = "2026-01-01",
  last_day: Text = "2026-12-31",
  total_cents: Int = 100_000,
  fixed_percent: Int = 30,
  estimate_cap_percent: Int = 25,
  month_weights: List<Int>? = none,
}

pub const month_weights: List<Int> = [170, 150, 130, 80, 40, 14, 13, 13, 30, 80, 120, 160]

pub fn post_bill(building: Int, bill: TestBill = TestBill {}) -> Reply {
  manager().post("/buildings/{building}/bills", json.encode(bill))
}

// Sets up the first building, and returns its bill for 2026.
//
// | Apartment | Owner    | Area | Reading | Tenants' accounts                                  |
// | 1, A      | 1, Olga  | 50   | 300     | 2 (Ann) all year                                   |
// | 2, B      | 2, Otto  | 100  | 1,000   | 3 (Bo) for 73 days, none for 73, 4 (Cy) for 219    |
// | 3, C      | 1, Olga  | 50   | none    | 5 (Di) all year                                    |
pub fn set_up_elm() -> Int {
  add_first_apartment()
  _ = added(post_apartment(1, add_owner("Otto"), "B", "100"))
  _ = added(post_apartment(1, 1, "C", "50"))
  _ = added(post_tenancy(1, add_account("Ann", "tenant"), "2020-01-01"))
  _ = added(post_tenancy(2, add_account("Bo", "tenant"), "2020-01-01", "2026-03-14"))
  _ = added(post_tenancy(2, add_account("Cy", "tenant"), "2026-05-27"))
  _ = added(post_tenancy(3, add_account("Di", "tenant"), "2026-01-01", "2026-12-31"))
  expect put_reading(manager(), 1, "300").status() == 204
  expect put_reading(manager(), 2, "1000").status() == 204
  added(post_bill(1))
}

// ## Statements

pub fn post_statement(bill: Int, client: TestClient = manager()) -> Reply {
  client.post("/bills/{bill}/statements", "")
}

pub fn shown(statement: Int) -> Sheet {
  json.decode<Sheet>(manager().get("/statements/{statement}").body)
}

// Issues the bill's statement, which has to say what its preview did.
pub fn issue(bill: Int) -> Sheet {
  previewed = json.decode<Sheet>(manager().get("/bills/{bill}/preview").body)
  expect shown(added(post_statement(bill))) == previewed
  previewed
}

pub fn withdraw(statement: Int) {
  expect manager().post("/statements/{statement}/withdraw", "").status() == 200
}
