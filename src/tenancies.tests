import keys { KeyChecks }
import tasks
import server/scenarios
import ./scenes { added, manager, post_tenancy, tenancy_json, with_server }

with scenarios
with Keys, KeyChecks = scenes.secrets()

test "an apartment is let to one tenant at a time" {
  with_server(() => {
    scenes.add_first_apartment()
    (ann, bo) = (scenes.add_account("Ann", "tenant"), scenes.add_account("Bo", "tenant"))
    first = added(post_tenancy(1, ann, "2020-01-01"))
    expect post_tenancy(1, bo, "2026-04-01").text_at("code") == "tenancy_overlaps"

    ended = tenancy_json(ann, "2020-01-01", "2026-03-31")
    expect manager().put("/tenancies/{first}", ended).status() == 200
    expect post_tenancy(1, bo, "2026-03-31").status() == 409
    second = added(post_tenancy(1, bo, "2026-04-01"))
    expect manager().put("/tenancies/{first}", tenancy_json(ann, "2020-01-01")).status() == 409

    expect manager().delete("/tenancies/{second}").status() == 204
    expect manager().get("/apartments/1/tenancies").json_at("items")
      == `[{"id":1,"apartment_id":1,"tenant_id":2,"first_day":"2020-01-01","last_day":"2026-03-31"}]`
    expect manager().delete("/apartments/1").status() == 409
  })
}

test "a tenancy needs an apartment, a tenant and possible dates" {
  with_server(() => {
    scenes.add_first_apartment()
    (ann, reader) = (scenes.add_account("Ann", "tenant"), scenes.add_account("Rex", "reader"))
    expect post_tenancy(2, ann, "2026-01-01").status() == 404
    expect post_tenancy(1, reader, "2026-01-01").text_at("field") == "tenant_id"
    expect post_tenancy(1, 99, "2026-01-01").text_at("field") == "tenant_id"
    expect post_tenancy(1, ann, "0000-01-01").text_at("field") == "first_day"
    expect post_tenancy(1, ann, "2026-01-02", "2026-01-01").text_at("field") == "last_day"
    expect post_tenancy(1, ann, "0001-01-01", "9999-12-31").text_at("first_day") == "0001-01-01"
  })
}

test "a tenancy's correction needs a tenant too" {
  with_server(() => {
    scenes.add_first_apartment()
    (ann, reader) = (scenes.add_account("Ann", "tenant"), scenes.add_account("Rex", "reader"))
    id = added(post_tenancy(1, ann, "2026-01-01"))
    before = manager().get("/apartments/1/tenancies").body

    refusal = manager().put("/tenancies/{id}", tenancy_json(reader, "2026-01-01"))
    expect refusal.status() == 400 and refusal.text_at("field") == "tenant_id"
    expect manager().get("/apartments/1/tenancies").body == before
  })
}

test "when an apartment is let twice at once, only one tenancy is saved" {
  with_server(() => {
    scenes.add_first_apartment()
    tenants = [scenes.add_account("Ann", "tenant"), scenes.add_account("Bo", "tenant")]
    statuses = tasks.map_index(2, at => post_tenancy(1, tenants[at], "2026-01-01").status())
    expect statuses.sorted() == [201, 409]
  })
}
