// Helpers for the tests that run the real server beside an empty database, on a simulated network
// and clock.
import json
import keys { FakeKeys }
import server/db { Schema }
import server/scenarios { Reply, TestClient, as_user }
import server/test_db
import ./database
import ./main

const admin_token: Str = "the admin's token for tests"

// The test database accepts any client, so its password is empty.
pub fn secrets() -> FakeKeys {
  FakeKeys.with_keys([("DATABASE_URL", "".bytes), ("ADMIN_TOKEN", admin_token.bytes)])
}

pub fn with_server(scene: fn()) { test_db.run(main.main, database.Migrations.steps, scene) }

// Returns the id of the row that a request has added.
pub fn added(reply: Reply) -> Int {
  expect reply.status() == 201
  reply.int_at("id")
}

// ## Accounts

pub fn with_token(name: Str, token: Str) -> TestClient {
  as_user(name).with_header("authorization", "Bearer {token}")
}

pub fn manager() -> TestClient { with_token("admin", admin_token) }

pub fn post_account(client: TestClient, name: Str, role: Str) -> Reply {
  client.post("/accounts", json.object().put("name", name).put("role", role).finish())
}

pub fn add_account(name: Str, role: Str) -> Int { added(post_account(manager(), name, role)) }

// Returns a client who has a new token for this account.
pub fn sign_in(account: Int) -> TestClient {
  with_token("account {account}", manager().post("/accounts/{account}/token", "").text_at("token"))
}
