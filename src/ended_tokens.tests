// Rule 13 in NOTES.md: a token that has ended is shut out, whatever its requests were doing.
import keys { KeyChecks }
import sql
import tasks
import server/scenarios { Reply }
import server/test_db
import ./pauses { Stage, hold_pause, one_after_another, pause_first_bill, save_slowly }
import ./scenes { TestBill, added, manager, post_bill, post_statement, with_server }

with scenarios
with Keys, KeyChecks = scenes.secrets()

// A request to each route that takes a token, including any that's added later. Even a 404
// tells the caller something, so they name either rows that exist or ones that don't.
fn requests_with_token() -> List<(Text, Text)> {
  id: Text = each("1", "99")
  scenarios.served_routes()
    .filter(((_, pattern)) => pattern != "/healthz")
    .map(((method, pattern)) => (method, scenarios.fill_in_path(pattern, [id])[0]))
}

// ## Requests that are sent afterward

test "a token ends when it's replaced or revoked" {
  with_server(() => {
    id = scenes.add_account("Ann", "manager")
    first = scenes.sign_in(id)
    expect first.get("/accounts").status() == 200

    second = scenes.sign_in(id)
    expect first.get("/accounts").status() == 401 and second.get("/accounts").status() == 200

    expect manager().delete("/accounts/{id}/token").status() == 204
    expect second.get("/accounts").status() == 401
    expect manager().post("/accounts/99/token", "").status() == 404
  })
}

test "whoever a token belongs to, it stops working exactly when a route says that it has ended" {
  with_server(() => {
    role = each("admin", "manager", "reader", "tenant")
    id = if role == "admin" { 1 } else { scenes.add_account("Ann", role) }
    holder = if role == "admin" { manager() } else { scenes.sign_in(id) }

    has_ended = manager().call(each("POST", "DELETE"), "/accounts/{id}/token", "").status() < 300
    expect holder.get("/my/charges").status() == if has_ended { 401 } else { 200 }
  })
}

// ## Requests that are still arriving

// Sends a request whose body is still arriving when its account's token is revoked.
fn call_across_revocation(account: Int, method: Str, path: Str) -> Reply {
  holder = scenes.sign_in(account).with_slow_body(2s)
  (reply, _) = tasks.all(
    () => holder.call(method, path, "\{  \}"),
    () => {
      _ = tasks.sleep(1s)
      expect manager().delete("/accounts/{account}/token").status() == 204
    },
  )

  reply
}

test "a manager who is being shut out can't give themselves a new token" {
  with_server(() => {
    id = scenes.add_account("Max", "manager")
    expect call_across_revocation(id, "POST", "/accounts/{id}/token").status() == 401
  })
}

test "no route serves a request whose token was revoked while it was arriving" {
  with_server(() => {
    _ = scenes.set_up_elm()
    id = scenes.add_account("Max", "manager")
    for (method, path) in requests_with_token() {
      expect (method, path, call_across_revocation(id, method, path).status())
        == (method, path, 401)
    }
  })
}

// ## Requests that overlap with the ending

test "once a token is said to have ended, nothing more is saved with it" {
  with_server(() => {
    (bill, max) = (scenes.set_up_elm(), scenes.add_account("Max", "manager"))
    (holder, method) = (scenes.sign_in(max).with_timeout(5m), each("POST", "DELETE"))
    pause_first_bill(each(Stage.all))
    one_after_another(2, extra_pause: each(0s, 2m), at => if at == 0 {
      _ = post_statement(bill, holder)
    } else {
      expect manager().with_timeout(5m).call(method, "/accounts/{max}/token", "").status() < 300
      statements = test_db.rows("select id from statement")
      _ = tasks.sleep(5s)
      expect test_db.rows("select id from statement") == statements
    })
  })
}

test "a read that's sent while its token's end is waiting for a statement gets 401" {
  with_server(() => {
    (bill, max) = (scenes.set_up_elm(), scenes.add_account("Max", "manager"))
    last_year = added(post_bill(1, TestBill { first_day: "2025-01-01", last_day: "2025-12-31" }))
    reads = ["/statements/{added(post_statement(last_year))}", "/buildings/1/apartments", "/owners"]
    (holder, is_replaced) = (scenes.sign_in(max), each(false, true))
    pause_first_bill(:drawn_up)
    one_after_another(5, at => match at {
      0 => _ = added(post_statement(bill, holder))
      1 => if is_replaced {
        expect scenes.sign_in(max).get("/owners").status() == 200
      } else {
        expect manager().delete("/accounts/{max}/token").status() == 204
      }
      else => expect holder.get(reads[at - 2]).status() == 401
    })
  })
}

test "no route serves a request that was sent after its token began to end" {
  set_time_limit(120s)
  with_server(() => {
    _ = added(post_statement(scenes.set_up_elm()))
    (max, ending) = (scenes.add_account("Max", "manager"), each("POST", "DELETE"))
    for (method, path) in requests_with_token() {
      holder = scenes.sign_in(max)
      one_after_another(3, at => match at {
        0 => save_slowly("update account set name = name where id = {max}")
        1 => expect manager().call(ending, "/accounts/{max}/token", "").status() < 300
        else => expect (method, path, holder.call(method, path, "").status()) == (method, path, 401)
      })
    }
  })
}

// ## Requests that are held up in the database

// Ends the account's token while a request that has it is held up in the database for two seconds.
// Either the request gets 401, or the admin isn't answered until it has been worked out.
fn end_token_during(request: (Text, Text), account: Int, ending: Str, hold_up: sql.Statement) {
  (method, path) = request
  holder = scenes.sign_in(account)
  (_, _, (status, answered_at), ended_at) = tasks.all(
    () => hold_pause(2400ms),
    () => {
      _ = tasks.sleep(200ms)
      save_slowly(hold_up)
    },
    () => {
      _ = tasks.sleep(400ms)
      (holder.call(method, path, "").status(), Clock.monotonic())
    },
    () => {
      _ = tasks.sleep(600ms)
      expect manager().call(ending, "/accounts/{account}/token", "").status() < 300
      Clock.monotonic()
    },
  )

  // A reply may still be on its way.
  if answered_at > ended_at + 100ms { expect (method, path, status) == (method, path, 401) }
}

test "a read that's held up in the database gets 401, unless its token's end waits for it" {
  with_server(() => {
    _ = added(post_statement(scenes.set_up_elm()))
    (max, ann, ending) = (scenes.add_account("Max", "manager"), 2, each("POST", "DELETE"))
    end_token_during(("GET", "/owners"), max, ending, "lock table owner")
    end_token_during(("GET", "/accounts"), max, ending, "lock table account")
    end_token_during(("GET", "/buildings"), max, ending, "lock table building")
    end_token_during(("GET", "/vacancy-charges/2026"), max, ending, "lock table charge")
    end_token_during(("GET", "/my/charges"), ann, ending, "lock table charge")
  })
}

test "no route that's held up in the database answers once its token is said to have ended" {
  set_time_limit(120s)
  with_server(() => {
    _ = added(post_statement(scenes.set_up_elm()))
    (max, ending) = (scenes.add_account("Max", "manager"), each("POST", "DELETE"))

    // Locking the accounts would hold up the admin too.
    hold_up: sql.Statement = """
      lock table owner, building, apartment, tenancy, reading, interim_reading, bill, statement,
        statement_line, charge
      """
    for request in requests_with_token() { end_token_during(request, max, ending, hold_up) }
  })
}

test "a preview that takes minutes is answered if its token is still in force" {
  with_server(() => {
    (bill, max) = (scenes.set_up_elm(), scenes.add_account("Max", "manager"))
    holder = scenes.sign_in(max).with_timeout(5m)
    one_after_another(2, extra_pause: 2m, at => match at {
      0 => save_slowly("lock table tenancy")
      else => expect holder.get("/bills/{bill}/preview").status() == 200
    })
  })
}
