import keys { KeyChecks }
import server/scenarios
import ./scenes { apartment_json, manager, post_apartment, with_server }

with scenarios
with Keys, KeyChecks = scenes.secrets()

test "a manager keeps owners, buildings and apartments" {
  with_server(() => {
    scenes.add_first_apartment()
    buyer = scenes.add_owner("Otto")
    expect manager().put("/apartments/1", apartment_json(buyer, "A1", "50.25")).status() == 200

    expect manager().get("/owners").json_at("items.1") == `{"id":2,"name":"Otto"}`
    expect manager().get("/buildings").json_at("items") == `[{"id":1,"name":"Elm"}]`
    expect manager().get("/buildings/1/apartments").json_at("items")
      == `[{"id":1,"building_id":1,"owner_id":2,"label":"A1","area":50.25}]`

    expect manager().delete("/apartments/1").status() == 204
    expect manager().get("/buildings/1/apartments").int_at("items.size") == 0
    expect manager().put("/apartments/1", apartment_json(buyer, "A1", "50")).status() == 404
  })
}

test "an apartment needs a building, an owner, a label of its own and a possible area" {
  with_server(() => {
    scenes.add_first_apartment()
    expect post_apartment(2, 1, "B", "50").status() == 404
    expect post_apartment(1, 2, "B", "50").text_at("field") == "owner_id"
    expect post_apartment(1, 1, "A", "50").text_at("code") == "label_taken"
    for area in ["0", "-5", "10000.01", "50.001"] {
      expect post_apartment(1, 1, "B", area).text_at("field") == "area"
    }
  })
}

test "an apartment's correction is checked as a new one is" {
  with_server(() => {
    scenes.add_first_apartment()
    _ = scenes.added(post_apartment(1, 1, "B", "50"))
    before = manager().get("/buildings/1/apartments").body

    taken = manager().put("/apartments/1", apartment_json(1, "B", "50"))
    expect taken.status() == 409 and taken.text_at("code") == "label_taken"
    unowned = manager().put("/apartments/1", apartment_json(99, "A", "50"))
    expect unowned.status() == 400 and unowned.text_at("field") == "owner_id"
    expect manager().get("/buildings/1/apartments").body == before
  })
}

test "a name or a label has up to 200 characters, however many bytes they take" {
  with_server(() => {
    (longest, too_long) = ("é".repeat(200), "é".repeat(201))
    _ = scenes.added(
      post_apartment(scenes.add_building("Elm"), scenes.add_owner(longest), longest, "50")
    )

    owner = manager().post("/owners", json.object().put("name", too_long).finish())
    expect owner.status() == 400 and owner.text_at("field") == "name"
    apartment = post_apartment(1, 1, too_long, "50")
    expect apartment.status() == 400 and apartment.text_at("field") == "label"
  })
}
