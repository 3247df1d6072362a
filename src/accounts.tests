import keys { KeyChecks }
import tasks
import server/scenarios { Reply, anonymous }
import ./scenes { manager, post_account, sign_in, with_server, with_token }

with scenarios
with Keys, KeyChecks = scenes.secrets()

test "a manager adds accounts" {
  with_server(() => {
    expect post_account(manager(), "Ann", "tenant").body == `{"id":2,"name":"Ann","role":"tenant"}`
    expect post_account(manager(), " ", "tenant").status() == 400
    expect post_account(manager(), "Ann", "king").status() == 400
    expect post_account(anonymous(), "Ann", "tenant").status() == 401
    expect post_account(with_token("stranger", "a guess"), "Ann", "tenant").status() == 401
    expect manager().get("/accounts").int_at("items.size") == 2
  })
}

test "tenants and meter readers can't manage accounts" {
  with_server(() => {
    for role in ["tenant", "reader"] {
      client = sign_in(scenes.add_account("Ann", role))
      expect post_account(client, "Bo", "manager").status() == 403
      expect client.get("/accounts").status() == 403
      expect client.post("/accounts/1/token", "").status() == 403
      expect client.delete("/accounts/1/token").status() == 403
    }
  })
}

test "a token ends when it's replaced or revoked" {
  with_server(() => {
    id = scenes.add_account("Ann", "manager")
    first = sign_in(id)
    expect first.get("/accounts").status() == 200

    second = sign_in(id)
    expect first.get("/accounts").status() == 401 and second.get("/accounts").status() == 200

    expect manager().delete("/accounts/{id}/token").status() == 204
    expect second.get("/accounts").status() == 401
    expect manager().post("/accounts/99/token", "").status() == 404
  })
}

test "the admin's token can't be revoked or replaced by a route, since it's a setting" {
  with_server(() => {
    expect manager().delete("/accounts/1/token").status() == 409
    expect manager().post("/accounts/1/token", "").text_at("code") == "token_is_a_setting"
  })
}

test "whoever a token belongs to, it stops working exactly when a route says that it has ended" {
  with_server(() => {
    role = each("admin", "manager", "reader", "tenant")
    id = if role == "admin" { 1 } else { scenes.add_account("Ann", role) }
    holder = if role == "admin" { manager() } else { sign_in(id) }

    has_ended = manager().call(each("POST", "DELETE"), "/accounts/{id}/token", "").status() < 300
    expect holder.get("/my/charges").status() == if has_ended { 401 } else { 200 }
  })
}

// Sends a request whose body is still arriving when its account's token is revoked.
fn call_across_revocation(account: Int, method: Str, path: Str) -> Reply {
  holder = sign_in(account).with_slow_body(2s)
  (reply, _) = tasks.all(
    () => holder.call(method, path, "\{  \}"),
    () => {
      _ = tasks.sleep(1s)
      expect manager().delete("/accounts/{account}/token").status() == 204
    },
  )

  reply
}

test "a manager who is being shut out can't give themselves a new token" {
  with_server(() => {
    id = scenes.add_account("Max", "manager")
    expect call_across_revocation(id, "POST", "/accounts/{id}/token").status() == 401
  })
}

test "no route serves a request whose token was revoked while it was arriving" {
  with_server(() => {
    _ = scenes.set_up_elm()
    id = scenes.add_account("Max", "manager")
    for (method, pattern) in scenarios.served_routes() {
      if pattern == "/healthz" { continue }
      for path in scenarios.fill_in_path(pattern, ["1"]) {
        status = call_across_revocation(id, method, path).status()
        expect (method, path, status) == (method, path, 401)
      }
    }
  })
}
