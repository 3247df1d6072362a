import keys { KeyChecks }
import server/scenarios { anonymous }
import ./scenes { manager, post_account, sign_in, with_server, with_token }

with scenarios
with Keys, KeyChecks = scenes.secrets()

test "a manager adds accounts" {
  with_server(() => {
    expect post_account(manager(), "Ann", "tenant").body == `{"id":2,"name":"Ann","role":"tenant"}`
    expect post_account(manager(), " ", "tenant").status() == 400
    expect post_account(manager(), "Ann", "king").status() == 400
    expect post_account(anonymous(), "Ann", "tenant").status() == 401
    expect post_account(with_token("stranger", "a guess"), "Ann", "tenant").status() == 401
    expect manager().get("/accounts").int_at("items.size") == 2
  })
}

test "tenants and meter readers can't manage accounts" {
  with_server(() => {
    for role in ["tenant", "reader"] {
      client = sign_in(scenes.add_account("Ann", role))
      expect post_account(client, "Bo", "manager").status() == 403
      expect client.get("/accounts").status() == 403
      expect client.post("/accounts/1/token", "").status() == 403
      expect client.delete("/accounts/1/token").status() == 403
    }
  })
}

test "the admin's token can't be revoked or replaced by a route, since it's a setting" {
  with_server(() => {
    expect manager().delete("/accounts/1/token").status() == 409
    expect manager().post("/accounts/1/token", "").text_at("code") == "token_is_a_setting"
  })
}
