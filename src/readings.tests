import keys { KeyChecks }
import server/scenarios
import ./scenes { put_reading, sign_in, with_server }

with scenarios
with Keys, KeyChecks = scenes.secrets()

test "a reader submits, corrects and removes a reading, and sees which are missing" {
  with_server(() => {
    scenes.add_first_apartment()
    _ = scenes.added(scenes.post_apartment(1, 1, "B", "70"))
    reader = sign_in(scenes.add_account("Rex", "reader"))
    expect put_reading(scenes.manager(), 1, "999").status() == 204
    expect put_reading(reader, 1, "120.5").status() == 204
    expect put_reading(reader, 2, "7", year: 2025).status() == 204

    listed = reader.get("/buildings/1/readings/2026")
    expect listed.json_at("items.0.units") == "120.50" and not listed.contains("read_by")
    expect listed.json_at("items.1")
      == `{"apartment_id":2,"label":"B","units":null,"submitted_at":null}`

    audited = scenes.manager().get("/buildings/1/readings/2026")
    expect audited.int_at("items.0.read_by") == 2
    expect audited.json_at("items.1")
      == `{"apartment_id":2,"label":"B","units":null,"read_by":null,"submitted_at":null}`

    expect reader.delete("/apartments/1/readings/2026").status() == 204
    expect reader.get("/buildings/1/readings/2026").json_at("items.0.units") == "null"
    expect reader.delete("/apartments/2/readings/2026").status() == 404
  })
}

test "a reading needs a reader, an apartment, a year and a possible amount" {
  with_server(() => {
    scenes.add_first_apartment()
    expect put_reading(sign_in(scenes.add_account("Ann", "tenant")), 1, "5").status() == 403

    reader = sign_in(scenes.add_account("Rex", "reader"))
    expect put_reading(reader, 2, "5").status() == 404
    expect put_reading(reader, 1, "5", year: 10_000).status() == 404
    for units in ["-1", "10000000.01", "0.001", "null"] {
      expect put_reading(reader, 1, units).text_at("field") == "units"
    }
  })
}
