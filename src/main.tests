// These tests run the real server beside an empty database, on a simulated network and clock.
import json
import keys { FakeKeys }
import server/db { Schema }
import server/scenarios { Reply, TestClient, anonymous, as_user }
import server/test_db

with scenarios

const admin_token: Str = "the admin's token for tests"

// The test database accepts any client, so its password is empty.
with Keys, KeyChecks =
  FakeKeys.with_keys([("DATABASE_URL", "".bytes), ("ADMIN_TOKEN", admin_token.bytes)])

fn with_server(scene: fn()) { test_db.run(main, database.Migrations.steps, scene) }

// ## Accounts

fn with_token(name: Str, token: Str) -> TestClient {
  as_user(name).with_header("authorization", "Bearer {token}")
}

fn manager() -> TestClient { with_token("admin", admin_token) }

fn post_account(client: TestClient, name: Str, role: Str) -> Reply {
  client.post("/accounts", json.object().put("name", name).put("role", role).finish())
}

test "a manager adds accounts" {
  with_server(() => {
    expect post_account(manager(), "Ann", "tenant").body == `{"id":2,"name":"Ann","role":"tenant"}`
    expect post_account(manager(), " ", "tenant").status() == 400
    expect post_account(manager(), "Ann", "king").status() == 400
    expect post_account(anonymous(), "Ann", "tenant").status() == 401
    expect post_account(with_token("stranger", "a guess"), "Ann", "tenant").status() == 401
  })
}
